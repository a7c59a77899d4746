// What a census saves so that it can be resumed. Nothing in it depends on the memory limit.
import bytes { Bytes }
import crc
import io
import ./folder_files { trail_name }
import ./journal { Mark }
import ./layers { Layers }
import ./layout { Shape }
import ./puzzle { Puzzle }
import ./trace { Trace }

// `counts` covers the layers before the frontier, or all of them and the route's known moves once
// the search has ended. `wants_route` and `trail_to_read` say what `trail` means.
pub data Checkpoint {
  puzzle: Puzzle,
  counts: Mark,
  stage: Stage,
  goal_distance: Size? = none,  // once one of those layers has had the goal
  trail: Mark? = none,
}

pub type Stage =
  | starting
  | in_words(Layers)  // the first version's search, which is only read in order to refuse it
  | in_cells(Shape, Layers)
  | tracing(Shape, farthest: u64, Trace)  // the search has ended, but the route isn't whole yet
  | finished(farthest: u64)               // packed by covers

pub Stage is Bytes { in_words as "searching" }
pub Checkpoint is Bytes { is_saved = true }

// Change this if the packing, the layout or the pages change and the Stage doesn't say so, so that
// old files aren't misread.
const heading = "census checkpoint 1\n"

// A checksum comes between the heading and the body.
const body_at = heading.size + 4

pub fn Checkpoint.beginning(take puzzle: Puzzle, wants_route: Bool) -> Checkpoint {
  trail: Mark? = if wants_route { Mark {} } else { none }
  Checkpoint { puzzle, counts: Mark {}, stage: :starting, trail }
}

// Whether the census was begun with --route. That never changes.
pub fn Checkpoint.wants_route(self) -> Bool { @trail is not none }

// Returns the mark of the layers that are kept for a route, or none if there aren't any. The trail
// has a file just while there are some.
pub fn Checkpoint.trail_to_read(self) -> Mark? {
  if @trail is some(mark) and mark.size > 0 { mark } else { none }
}

// A finished census needs no layers, not even the trail's.
pub fn Checkpoint.finish(edit self, farthest: u64) {
  claim @wants_route() == (old self).wants_route() and @trail_to_read() is none

  @stage = :finished(farthest)
  if @wants_route() { @trail = Mark {} }
}

spec fn Stage.is_in(self, names: [Text]) -> Bool {
  if self is :in_words(layers) | :in_cells(_, layers) { layers.are_in(names) } else { true }
}

fn Stage.file_names(self) -> List<Text> {
  claim @is_in(result)

  match self {
    :in_words(layers) | :in_cells(_, layers) => layers.file_names()
    :starting | :tracing(_, _, _) | :finished(_) => []
  }
}

// Whether these names include every file of layers that it needs.
pub spec fn Checkpoint.is_in(self, names: [Text]) -> Bool {
  @stage.is_in(names) and if @trail is some(mark) and mark.size > 0 { names.has(trail_name) }
}

pub fn Checkpoint.file_names(self) -> List<Text> {
  claim @is_in(result)

  var names = @stage.file_names()
  if @trail_to_read() is not none { names.push(trail_name) }
  names
}

// Returns the shape of its cells, or none if it has no layers to read.
pub fn Stage.shape(self) -> Shape? {
  match self {
    :in_words(_) => panic("the first version's folders are refused as they're opened")
    :in_cells(shape, _) | :tracing(shape, _, _) => shape
    :starting | :finished(_) => none
  }
}

// Whether an earlier version left it in a state that can't safely be resumed.
pub fn Stage.is_too_old(self) -> Bool {
  match self {
    :in_words(_) => true
    :in_cells(_, layers) => layers.has_unstamped_file()
    :starting | :tracing(_, _, _) | :finished(_) => false
  }
}

pub fn Checkpoint.encode(self) -> List<u8> {
  body = bytes.encode(self)
  concat([heading, crc.crc32(0, body).le_bytes(), body])
}

// Returns none unless these bytes came from `encode`.
pub fn Checkpoint.decode(saved: [u8]) -> Checkpoint? {
  rest = try saved.strip_prefix(heading)
  checksum = try rest.le32(0)
  if checksum != crc.crc32(0, rest[4..]) { return none }
  bytes.try_decode<Checkpoint>(rest[4..])
}

// Returns how many bytes a saved checkpoint has for its puzzle and a few numbers, or none if it's
// damaged. It holds little more than the stage, so it's safe on a puzzle of any size.
pub fn size_after_stage(file: io.File) -> Int? {
  var start = try file.read_exact(0, body_at), checksum: u32 = 0
  file.read_with(body_at, f: chunk => { checksum = crc.crc32(checksum, chunk) })
  if start != concat([heading, checksum.le_bytes()]) { return none }

  while file.read_more(start.size, edit start) {
    if end_of_stage(start) is some(end) { return file.size() - end }
  }

  none
}

// The format orders a record's fields by a hash of their names, which puts the stage first.
fn end_of_stage(start: [u8]) -> Int? {
  var body = try bytes.In.of(start, body_at), at = body_at
  _ = try body.names()
  body.moved(edit at)
  _ = try bytes.try_decode_at<Stage>(start, edit at)
  at
}
