# Builds the text of puzzles that have too many pegs to write out.


def numbered(count, prefix="P"):
    return [f"{prefix}{peg + 1}" for peg in range(count)]


# Links each peg to the next.
def chain(pegs, arrow):
    return "link " + f" {arrow} ".join(pegs)


# Also links the last to the first.
def ring(pegs, arrow):
    return chain(pegs + pegs[:1], arrow)


def puzzle_text(pegs, disks, *lines):
    return "\n".join([f"pegs {' '.join(pegs)}", f"disks {disks}", *lines]) + "\n"


def ring_puzzle(pegs, disks, arrow, *lines):
    return puzzle_text(pegs, disks, ring(pegs, arrow), *lines)
