# A one-way ring with a small siding, and every kind of size rule.
pegs A B C siding
disks 9
link A -> B -> C -> A
link C <-> siding
overhang 1
gaps 1..3 5
peg siding holds 1..4
start A 9..5
start B 3 4 2 1
