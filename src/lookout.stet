// Watches the search's layers go by, to find the one that has the goal.
import ./layout { Cell }
import ./move_table { MoveTable }
import ./puzzle { Position }
import ./run_cursor { Cursor }
import ./runs { Run }

pub type Lookout {
  pub readonly sought: Cell? = none,  // what stands for the goal, until it's found
  pub readonly goal_distance: Size? = none,
}

// A resumed census may know the goal's distance already.
pub fn Lookout.new(table: MoveTable, goal: Position?, goal_distance: Size?) -> Lookout {
  if goal is some(position) and goal_distance is none {
    Lookout { sought: table.cell_for(table.rules.packing.pack(position)) }
  } else {
    Lookout { goal_distance }
  }
}

pub fn Lookout.look_in(edit self, folder: Path, layer: Run, distance: Size) {
  goal = @sought else return
  var cursor = Cursor.new(folder, layer, goal.key, 1), members: u64 = 0
  cursor.visit_through(goal.key, cell => { members = cell.members })
  if members & goal.members != 0 { @find_goal_at(distance) }
}

pub fn Lookout.find_goal_at(edit self, distance: Size) {
  @sought = none
  @goal_distance = distance
}
