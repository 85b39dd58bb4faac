// The state of play, and everything that the player can do to it.
import storage
import extra/undo
import widgets/dialog
import ./picture/acting
import ./playback
import ./rules/game { Game }
import ./rules/grid { Spot }
import ./rules/lawful
import ./rules/plots { PlotName }
import ./rules/progress { Progress }
import ./rules/tools { Refusal, Tool }

const save_key = "terrier"

// Only Move uses the hand. It's `pressing` from when the mouse goes down on a spot, which may start
// a drag. A thing that it's `holding` stands on its spot until it's put down.
type Hand = empty | pressing(Spot) | holding(Spot)

type Effect = changes(Game) | picks_up | lets_go

live saved = storage.slot(
  save_key,
  Progress {},
  from_text: Progress.read,
  on.outside_change: follow_other_tab(),
)

pub live progress = @saved.value
pub var game: Game = @progress.game_in(@progress.last_played)
pub var has_lost_progress = is_save_damaged()

// The pointer and the arrow keys share one cursor.
pub var cursor: Spot? = none
pub var refusal: Refusal? = none
pub var shows_matches = true

var picked_tool: Tool? = none
var hand = Hand.empty
var shows_preview = true
var game_with_no_challenge: Game? = none
var history = undo.History<Game>.new()

pub live can_undo = @history.can_undo()
pub live is_untouched = @game == Game(@game.name)
pub live found_no_challenge = @game_with_no_challenge == @game
pub live tool = @picked_tool else likeliest_tool()
pub live in_hand: Spot? = if @hand is :holding(spot) { spot } else { none }

// This is what's on show, which lags behind the game while an outing is acted out.
pub live beat = playback.beat else acting.waiting_in(@game.yard)

// This is the game as it would be if the tool put something down at the cursor.
pub live preview: Game? = preview_at_cursor()

// The page's tests check these after every event.
tested claim @game.tools().has(@tool)
tested claim @saved.has_failed or @progress.game_in(@game.name) == @game
tested claim not playback.is_playing or is_morning_after_outing()

tested claim if @in_hand is some(spot) {
  is_movable = (@game.movable_at(spot) != :lawn) catch _ { false }
  is_movable and @tool == :move and not playback.is_playing
}

fn is_morning_after_outing() -> Bool {
  day = playback.latest else return false
  evening = day.stops.last()?.after else day.before
  @game.yard.bones == evening.bones
    and @game.yard.garden == evening.garden.map(tile => tile.a_night_older())
}

fn likeliest_tool() -> Tool {
  is_planting_time = @game.flags_with_holes() > 0 and not playback.is_playing
  if is_planting_time and @game.terms() is some(terms) {
    :on_spot(:sapling(terms.species else :apple))
  } else {
    @game.tools()[0]
  }
}

pub fn pick_tool(chosen: Tool) {
  if chosen != @tool { let_go() }
  @picked_tool = chosen
  @refusal = none
}

pub fn pick_next_tool() {
  choices = @game.tools()
  place = choices.find(@tool) else panic("the picked tool is one of this garden's")
  pick_tool(choices[(place + 1) % choices.size])
}

pub fn show_matches(is_on: Bool) { @shows_matches = is_on }

pub fn show_preview(is_on: Bool) { @shows_preview = is_on }

pub fn point_at(spot: Spot?) {
  if spot == @cursor { return }
  @cursor = spot
  @refusal = none
  @shows_preview = true
}

pub fn move_cursor(across: Int, down: Int) {
  from = @cursor else @game.yard.home
  point_at(grid.spot_at(grid.column_of(from) + across, grid.row_of(from) + down) else from)
}

// This is all that choosing a spot can do. It fails with the reason if the choice is refused.
fn effect_of_choosing(spot: Spot) -> Effect {
  var next = @game
  match (@tool, @in_hand) {
    (:on_spot(tool), _) => next.work(tool, spot)
    (:move, none) => {
      _ = next.movable_at(spot)
      return :picks_up
    }
    (:move, some(from)) if from == spot => return :lets_go
    (:move, some(from)) => next.move(from, spot)
  }

  :changes(next)
}

fn choose(spot: Spot) {
  @refusal = none
  effect = effect_of_choosing(spot) catch why {
    @refusal = why
    return
  }

  match effect {
    :changes(next) => change_to(next)
    :picks_up => @hand = :holding(spot)
    :lets_go => let_go()
  }
}

fn preview_at_cursor() -> Game? {
  spot = try @cursor
  if not @shows_preview or playback.is_playing { return none }
  effect = effect_of_choosing(spot) catch _ { return none }
  if effect is :changes(next) and next.yard.garden[spot] != :lawn { next } else { none }
}

pub fn choose_at_cursor() {
  spot = @cursor else return
  if playback.is_playing { return }
  @shows_preview = false
  choose(spot)
}

pub fn start_press(spot: Spot?) {
  if can_drag() {
    @hand = if spot is some(from) { :pressing(from) } else { :empty }
  }
}

// A drag chooses both of its spots, and any other press chooses the spot where it ends.
pub fn end_press() {
  if not can_drag() { return choose_at_cursor() }

  // The hand is empty already if the press began outside the garden, or was called off.
  :pressing(from) = replace(edit @hand, :empty) else return
  if from == @cursor { choose_at_cursor() } else { drag_to_cursor(from) }
}

fn can_drag() -> Bool { @tool == :move and @in_hand is none }

fn drag_to_cursor(from: Spot) {
  if @cursor is none or playback.is_playing { return }
  choose(from)
  if @in_hand is not none { choose_at_cursor() }
}

// Leaves what's in hand where it was, calls off any drag, and forgets any refusal.
pub fn let_go() {
  @hand = :empty
  @refusal = none
}

pub fn let_out() {
  if playback.is_playing { return }
  var next = @game
  day = next.let_out() else return
  change_to(next)
  playback.start(day)
  if @game.terms() is not none { @picked_tool = none }
}

pub fn set_challenge() {
  if playback.is_playing { return }
  var next = @game
  if not next.set_challenge() {
    @game_with_no_challenge = @game
    return
  }

  change_to(next)
  @picked_tool = none
}

pub fn give_up() {
  if playback.is_playing { return }
  var next = @game
  if next.give_up() { change_to(next) }
}

// A job takes minutes to do again, but your own garden may have taken weeks.
pub action start_over() {
  skip if running

  if @game.name == :own_garden and not await agrees_to_clear() { return }
  change_to(Game(@game.name))
  forget_the_day()
}

fn agrees_to_clear() -> Bool {
  await dialog.confirm(
    "Start your garden over?",
    detail: "All that you've planted and built will go, with any challenge and your tally. Undo can bring it back, but only until you reload or leave this garden.",
    accept: "Clear my garden",
    is_destructive: true,
  )
}

pub fn step_back() {
  days_gone = @game.days_gone
  if not @history.undo(edit @game) { return }
  if @game.days_gone != days_gone { forget_the_day() }

  // Stepping back into a challenge takes some tools off offer.
  if not @game.tools().has(@tool) { @picked_tool = none }
  let_go()
  save()
}

pub fn open(name: PlotName) {
  if name == @game.name { return }
  take_up(@progress.game_in(name))
  save()
}

pub fn dismiss_loss() { @has_lost_progress = false }

fn is_save_damaged() -> Bool {
  Storage.get(:local, save_key) is some(text) and Progress.is_damaged(text)
}

fn follow_other_tab() {
  if is_save_damaged() { @has_lost_progress = true }
  latest = @progress.game_in(@game.name)
  if latest != @game { take_up(latest) }
}

// Makes one change that Undo can take back.
fn change_to(take next: Game) {
  proved require lawful.is_one_change(@game, next)

  @history.record(@game)
  @game = next
  let_go()
  save()
}

// Changes to a game that this tab's history knows nothing about.
fn take_up(other: Game) {
  @game = other
  @history.clear()
  let_go()
  forget_the_day()
}

fn forget_the_day() {
  playback.clear()
  @picked_tool = none
}

fn save() {
  latest = copy @game
  @saved.change(it => it.keep(latest))
}
