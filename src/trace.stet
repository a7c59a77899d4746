// Works out a shortest route, from its last move back to its first.
//
// Any move into a position from the layer before its own can end a shortest route to it. So taking
// the preferred one each time gives the route that README.md promises, whatever the search's plan.
import io
import ./folder_files { path_in, trail_name }
import ./journal { Mark }
import ./layout { Cell }
import ./move_table { MoveTable }
import ./puzzle { Link }
import ./rules { Lane }
import ./trail

// How far back a route is known. The unread trail has just the layers before that of `word`, and
// may end partway through one. `best` is the preferred move from what's been read of that one.
pub data Trace { word: u64, best: Link? = none }

// A move that leads to the trace's position, the position that it leaves, and what stands for that.
type Way { link: Link, word: u64, origin: Cell }

pub type Tracer {
  pub readonly trace: Trace,
  pub readonly unread: Mark,
  table: read MoveTable,
  file: io.File,
  ways: List<Way> = [],  // in the order of their keys
}

pub fn Tracer.new(folder: Path, table: MoveTable, trace: Trace, unread: Mark) -> Tracer {
  from table

  var tracer = Tracer { trace, unread, table, file: io.open(path_in(folder, trail_name)) }
  tracer.find_ways()
  tracer
}

// Reads one more block of the trail, and returns the moves that it settles, from the last back.
pub fn Tracer.go_back(edit self) -> List<Link> {
  var moves = List<Link>()
  for cell in reverse trail.read_back(@file, @table.layout, edit @unread) {
    if cell.members == 0 { moves.push(@take_back_best()) } else { @consider(cell) }
  }

  moves
}

inline fn Tracer.consider(edit self, cell: Cell) {
  for way in @ways[@ways.partition_point(way => way.origin.key < cell.key)..] {
    if way.origin.key != cell.key { break }
    if way.origin.members & cell.members != 0 {
      @trace.best = preferred(way.link, @trace.best else way.link)
    }
  }
}

fn preferred(one: Link, other: Link) -> Link {
  if (one.from, one.to) <= (other.from, other.to) { one } else { other }
}

fn Tracer.take_back_best(edit self) -> Link {
  link = @trace.best else panic("each position is one move from the layer before it")
  taken = @ways.first_where(way => way.link == link) else panic("it was one of the ways")
  @trace = Trace { word: taken.word }
  @find_ways()
  link
}

fn Tracer.find_ways(edit self) {
  @ways.clear()
  for link in @table.rules.links {
    word = origin(@table, @trace.word, link) else continue
    @ways.push(Way { link: link.link(), word, origin: @table.cell_for(word) })
  }

  @ways.sort_by(way => way.origin.key)
}

// Returns the legal position from which a move along the link leads to `word`, if there is one.
// Only the link has a direction, since the size rules are about positions.
fn origin(table: MoveTable, word: u64, link: Lane) -> u64? {
  rules = table.rules
  move = try rules.follow(word, Lane { ..link, from: link.to, to: link.from }, rules.all)
  if rules.has_gaps and not rules.is_legal(move.word, link.from) { return none }
  move.word
}
