import ./game { Game }
import ./helpers { at }
import ./grid

// Each day's pieces are written as in "pot E4, rose C2", with a slash between days.
table gold_answer(name: PlotName) -> Str {
  :behind_the_pot   => "pot E4"
  :gnome_from_gnome => "gnome H3, gnome F5, lavender F4"
  :long_way_round   => "birdbath I5, hedge E3"
  :too_many_pots    => "pot J4, path D3, path E3, path F3"
  :one_of_a_kind    => "gnome G4, gnome E6, hedge H5"
  :parterre         => "pot G4, lavender F4, rose I4"
  :two_bones        => "rose D5, gnome E3, gnome F6 / lavender G4, pot G3, pot F6"
  :new_tricks       => "pot C5, pot B6 / pot I6, pot K6"
  :old_orchard      => "gnome D3, gnome J5, rose J4, hedge F5"
  :own_garden       => ""
}

const jobs = PlotName.all.filter(name => name != :own_garden)

// Lays out each day's pieces, lets the dog out, and plants at any flag that has a hole.
fn play(name: PlotName, answer: Str) -> Game {
  var game = Game(name)
  for day in answer.split('/') {
    for spot in 0..grid.spot_count {
      if game.yard.garden[spot] is :piece(_) and name.plot().plan.garden[spot] == :lawn {
        game.work(:rake, spot)
      }
    }

    for placing in day.split(',') {
      [piece, spot] = placing.words().list() else continue
      game.work(:piece(Piece.from_name(piece) else panic("no such piece")), at(spot))
    }

    _ = game.let_out()
  }

  if game.standing() == :ready_to_plant {
    for flag in name.plot().plan.flags { game.work(:sapling(:apple), flag) }
  }

  game
}

test "every job can be finished for a gold rosette" {
  name = each(jobs)
  expect play(name, gold_answer(name)).rosette() == :gold
}

test "no job finishes itself" { expect play(each(jobs), "/").standing() == :out_of_days }

test "a piece over par on either day earns silver" {
  expect play(:new_tricks, "pot C5, pot B6 / pot G6, pot I6, pot K6").rosette() == :silver
  expect play(:new_tricks, "pot C5, pot B6, pot A1 / pot I6, pot K6").rosette() == :silver
}

test "gold allows no more pieces than its answer takes, and the tools on offer are enough" {
  name = each(jobs)
  job = name.plot().job else panic("it's a job")
  game = play(name, gold_answer(name))
  expect game.pieces_used == job.par and game.days_gone == job.days
  for piece in Piece.all {
    expect game.tools().has(:piece(piece)) == job.barrow.has(piece)
  }

  expect game.tools().filter(tool => tool is not :piece(_)) == [:sapling(job.species), :rake, :move]
}

fn hint_of(name: PlotName) -> Text { name.plot().job?.hint else panic("it's a job") }

test "where a hedge wins on one spot and loses on a likely other, the hint names the spot" {
  (name, pieces, wins, loses) = each(
    (PlotName.long_way_round, "birdbath I5", "E3", "E7"),
    (PlotName.old_orchard, "gnome D3, gnome J5, rose J4", "F5", "G5"),
  )
  expect play(name, "{pieces}, hedge {wins}").rosette() == :gold
  expect play(name, "{pieces}, hedge {loses}").standing() == :out_of_days
  expect hint_of(name).contains(wins)
}
