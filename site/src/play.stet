// The state of play, and everything that the player can do to it.
import extra/undo
import ./rules/game { Game }
import ./rules/grid { Spot }
import ./rules/tools { Refusal, Tool }

pub var game = Game(:behind_the_pot)
pub var tool: Tool = @game.tools()[0]

// The pointer and the arrow keys share one cursor.
pub var cursor: Spot? = none
pub var refusal: Refusal? = none

var has_worked_here = false
var history = undo.History<Game>.new()

pub live can_undo = @history.can_undo()

// This is the game as it would be if the tool put something down at the cursor.
pub live preview: Game? = try_tool()

fn try_tool() -> Game? {
  spot = try @cursor
  if @has_worked_here { return none }
  var trial = @game
  trial.work(@tool, spot) catch _ { return none }
  if trial.yard.garden[spot] == :lawn { none } else { trial }
}

pub fn pick(chosen: Tool) {
  @tool = chosen
  @refusal = none
}

pub fn point_at(spot: Spot?) {
  if spot == @cursor { return }
  @cursor = spot
  @refusal = none
  @has_worked_here = false
}

pub fn move_cursor(across: Int, down: Int) {
  from = @cursor else @game.yard.home
  point_at(grid.spot_at(grid.column_of(from) + across, grid.row_of(from) + down) else from)
}

pub fn use_tool() {
  spot = @cursor else return
  @has_worked_here = true
  @refusal = none
  before = copy @game
  @game.work(@tool, spot) catch why {
    @refusal = why
    return
  }

  @history.record(before)
}

pub fn step_back() {
  @refusal = none
  @history.undo(edit @game)
}
