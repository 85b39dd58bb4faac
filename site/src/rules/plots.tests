import ./helpers { gold_answer, jobs, play }

test "every job can be finished for a gold rosette" {
  name = each(jobs)
  expect play(name, gold_answer(name)).rosette() == :gold
}

test "no job finishes itself" { expect play(each(jobs), "/").standing() == :out_of_days }

test "a piece over par on either day earns silver" {
  expect play(:new_tricks, "pot C5, pot B6 / pot G6, pot I6, pot K6").rosette() == :silver
  expect play(:new_tricks, "pot C5, pot B6, pot A1 / pot I6, pot K6").rosette() == :silver
}

test "gold allows no more pieces than its answer takes, and the tools on offer are enough" {
  name = each(jobs)
  job = name.plot().job else panic("it's a job")
  game = play(name, gold_answer(name))
  expect game.pieces_used == job.par and game.days_gone == job.days
  for piece in Piece.all {
    expect game.tools().has(:on_spot(:piece(piece))) == job.barrow.has(piece)
  }

  expect game.tools().filter(tool => tool is not :on_spot(:piece(_)))
    == [:on_spot(:sapling(job.species)), :on_spot(:rake), :move]
}
