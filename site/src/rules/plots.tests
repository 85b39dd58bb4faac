import ./game { Game }
import ./helpers { placings }
import ./grid

// Each day's pieces are written as in "pot E4, rose C2", with a slash between days.
table gold_answer(name: PlotName) -> Str {
  :behind_the_pot   => "pot E4"
  :gnome_from_gnome => "gnome H3, gnome F5, lavender F4"
  :long_way_round   => "birdbath I5, hedge E3"
  :too_many_pots    => "pot J4, path D3, path E3, path F3"
  :one_of_a_kind    => "gnome G4, gnome E6, hedge H5"
  :parterre         => "pot G4, lavender F4, rose I4"
  :two_bones        => "rose D5, gnome E3, gnome F6 / lavender G4, pot G3, pot F6"
  :new_tricks       => "pot C5, pot B6 / pot I6, pot K6"
  :old_orchard      => "gnome D3, gnome J5, rose J4, hedge F5"
  :own_garden       => ""
}

const jobs = PlotName.all.filter(name => name != :own_garden)

// Lays out each day's pieces, lets the dog out, and plants at any flag that has a hole.
fn play(name: PlotName, answer: Str) -> Game {
  var game = Game(name)
  for day in answer.split('/') {
    for spot in 0..grid.spot_count {
      if game.yard.garden[spot] is :piece(_) and name.plot().plan.garden[spot] == :lawn {
        game.work(:rake, spot)
      }
    }

    for placing in placings(day) { game.work(:piece(placing.piece), placing.spot) }
    _ = game.let_out()
  }

  if game.standing() == :ready_to_plant {
    for flag in name.plot().plan.flags { game.work(:sapling(:apple), flag) }
  }

  game
}

test "every job can be finished for a gold rosette" {
  name = each(jobs)
  expect play(name, gold_answer(name)).rosette() == :gold
}

test "no job finishes itself" { expect play(each(jobs), "/").standing() == :out_of_days }

test "a piece over par on either day earns silver" {
  expect play(:new_tricks, "pot C5, pot B6 / pot G6, pot I6, pot K6").rosette() == :silver
  expect play(:new_tricks, "pot C5, pot B6, pot A1 / pot I6, pot K6").rosette() == :silver
}

test "gold allows no more pieces than its answer takes, and the tools on offer are enough" {
  name = each(jobs)
  job = name.plot().job else panic("it's a job")
  game = play(name, gold_answer(name))
  expect game.pieces_used == job.par and game.days_gone == job.days
  for piece in Piece.all {
    expect game.tools().has(:on_spot(:piece(piece))) == job.barrow.has(piece)
  }

  expect game.tools().filter(tool => tool is not :on_spot(:piece(_)))
    == [:on_spot(:sapling(job.species)), :on_spot(:rake), :move]
}

fn hint_of(name: PlotName) -> Text { name.plot().job?.hint else panic("it's a job") }

test "where a hedge wins on one spot and loses on a likely other, the hint names the spot" {
  (name, pieces, wins, loses) = each(
    (PlotName.long_way_round, "birdbath I5", "E3", "E7"),
    (PlotName.old_orchard, "gnome D3, gnome J5, rose J4", "F5", "G5"),
  )
  expect play(name, "{pieces}, hedge {wins}").rosette() == :gold
  expect play(name, "{pieces}, hedge {loses}").standing() == :out_of_days
  expect hint_of(name).contains(wins)
}

// These are the words by which a hint points to some spots for a piece, without naming them.
const pointers = [
  ("Finish the row", "pot", "C4 J4"),
  ("the six look-alikes", "path", "D3 E3 F3 G3 H3 I3"),
  ("its two open sides", "hedge", "G4 H5"),
]

// Gives how many clues each flag matched on the last day, from the least to the most.
fn likeness(name: PlotName, answer: Str) -> List<Int>? {
  game = play(name, answer) catch _ { return none }
  game.appeals.map(appeal => appeal.matches).sorted()
}

// A reader puts a piece where the hint says. If it doesn't say, they go by the badges, and may take
// any spot that makes the flags match as well as `answer` does.
fn spots_read(name: PlotName, answer: Str, piece: Str, spot: Str) -> List<Text> {
  if hint_of(name).contains(spot) { return [spot] }
  all = List.filled_by(grid.spot_count, other => grid.name_of(other))
  for (words, kind, spots) in pointers {
    if kind == piece and hint_of(name).contains(words) {
      return all.filter(other => spots.contains(other))
    }
  }

  wanted = likeness(name, answer)
  all.filter(other => likeness(name, answer.replace("{piece} {spot}", "{piece} {other}")) == wanted)
}

// Gives each way of reading the hint for the last day of `answer`.
fn layouts_read(name: PlotName, answer: Str) -> List<Text> {
  var layouts: List<Text> = [""]
  for placing in placings(answer.cut('/').1 else answer) {
    (piece, spot) = (placing.piece.name, grid.name_of(placing.spot))
    spots = spots_read(name, answer, piece, spot)
    layouts = layouts.flat_map(layout => {
      spots.filter(other => not layout.contains(other)).map(other => "{layout}{piece} {other}, ")
    })
  }

  layouts
}

test "however a hint is read, following it wins gold" {
  set_time_limit(120s)
  var losers = List<Text>()
  for name in jobs {
    (first_day, second_day) = gold_answer(name).cut('/')
    var answers = layouts_read(name, first_day)
    if second_day is not none {
      later = layouts_read(name, gold_answer(name))
      answers = answers.flat_map(first => later.map(second => "{first}/ {second}"))
    }

    expect not answers.is_empty()
    loser = answers.first_where(answer => play(name, answer).rosette() != :gold) else continue
    losers.push("{name.name}: {loser}")
  }

  expect losers == []
}
