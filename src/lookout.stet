// Watches the search's layers go by, to find the one that has the goal. If a route is wanted, it
// keeps the layers before that one, or before the last if there's no goal.
import ./journal { Mark }
import ./layout { Cell }
import ./move_table { MoveTable }
import ./puzzle { Position }
import ./run_cursor { Cursor }
import ./runs { Run }
import ./trail { Trail }

pub type Lookout {
  pub readonly sought: Cell? = none,  // what stands for the goal, until it's found
  pub readonly goal_distance: Size? = none,
  trail: Trail?,
}

// A resumed census may know the goal's distance already.
pub fn Lookout.new(
  table: MoveTable,
  goal: Position?,
  goal_distance: Size?,
  take trail: Trail? = none,
) -> Lookout {
  if goal is some(position) and goal_distance is none {
    Lookout { sought: table.cell_for(table.rules.packing.pack(position)), trail }
  } else {
    Lookout { goal_distance, trail }
  }
}

pub fn Lookout.look_in(edit self, folder: Path, layer: Run, distance: Size) {
  goal = @sought else return
  var cursor = Cursor.new(folder, layer, goal.key, 1), members: u64 = 0
  cursor.visit_through(goal.key, cell => { members = cell.members })
  if members & goal.members != 0 { @find_goal_at(distance) }
}

pub fn Lookout.find_goal_at(edit self, distance: Size) {
  @sought = none
  @goal_distance = distance
}

pub fn Lookout.keeps_layers(self) -> Bool { @trail is not none and @goal_distance is none }

// Takes a layer that isn't the last, once it has been looked in. `write` adds its cells.
pub fn Lookout.leave<E>(edit self, write: fn(edit Trail) fails E) {
  if @keeps_layers() and edit @trail is some(trail) {
    trail.begin_layer()
    write(edit trail)
  }
}

// Returns the mark that covers the layers that it has kept, or none if no route is wanted.
pub fn Lookout.flush(edit self) -> Mark? {
  edit trail = @trail else return none
  trail.flush()
}
