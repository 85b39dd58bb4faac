// These play each job as a reader of its hint would.
import ./rules/grid
import ./rules/helpers { gold_answer, jobs, placings, play }

test "every job has a hint, and your own garden has none" {
  name = each(PlotName.all)
  expect (story_of(name).hint is none) == (name.plot().job is none)
}

fn hint_of(name: PlotName) -> Text { story_of(name).hint else panic("it's a job") }

test "where a hedge wins on one spot and loses on a likely other, the hint names the spot" {
  (name, pieces, wins, loses) = each(
    (PlotName.long_way_round, "birdbath I5", "E3", "E7"),
    (PlotName.old_orchard, "gnome D3, gnome J5, rose J4", "F5", "G5"),
  )
  expect play(name, "{pieces}, hedge {wins}").rosette() == :gold
  expect play(name, "{pieces}, hedge {loses}").standing() == :out_of_days
  expect hint_of(name).contains(wins)
}

// These are the words by which a hint points to some spots for a piece, without naming them.
const pointers = [
  ("Finish the row", "pot", "C4 J4"),
  ("the six look-alikes", "path", "D3 E3 F3 G3 H3 I3"),
  ("its two open sides", "hedge", "G4 H5"),
]

// Gives how many clues each flag matched on the last day, from the least to the most.
fn likeness(name: PlotName, answer: Str) -> List<Int>? {
  game = play(name, answer) catch _ { return none }
  game.appeals.map(appeal => appeal.matches).sorted()
}

// A reader puts a piece where the hint says. If it doesn't say, they go by the badges, and may take
// any spot that makes the flags match as well as `answer` does.
fn spots_read(name: PlotName, answer: Str, piece: Str, spot: Str) -> List<Text> {
  if hint_of(name).contains(spot) { return [spot] }
  all = List.filled_by(grid.spot_count, other => grid.name_of(other))
  for (words, kind, spots) in pointers {
    if kind == piece and hint_of(name).contains(words) {
      return all.filter(other => spots.contains(other))
    }
  }

  wanted = likeness(name, answer)
  all.filter(other => likeness(name, answer.replace("{piece} {spot}", "{piece} {other}")) == wanted)
}

// Gives each way of reading the hint for the last day of `answer`.
fn layouts_read(name: PlotName, answer: Str) -> List<Text> {
  var layouts: List<Text> = [""]
  for placing in placings(answer.cut('/').1 else answer) {
    (piece, spot) = (placing.piece.name, grid.name_of(placing.spot))
    spots = spots_read(name, answer, piece, spot)
    layouts = layouts.flat_map(layout => {
      spots.filter(other => not layout.contains(other)).map(other => "{layout}{piece} {other}, ")
    })
  }

  layouts
}

test "however a hint is read, following it wins gold" {
  set_time_limit(120s)
  var losers = List<Text>()
  for name in jobs {
    (first_day, second_day) = gold_answer(name).cut('/')
    var answers = layouts_read(name, first_day)
    if second_day is not none {
      later = layouts_read(name, gold_answer(name))
      answers = answers.flat_map(first => later.map(second => "{first}/ {second}"))
    }

    expect not answers.is_empty()
    loser = answers.first_where(answer => play(name, answer).rosette() != :gold) else continue
    losers.push("{name.name}: {loser}")
  }

  expect losers == []
}
