import ./helpers { at }

const pot = SpotTool.piece(:pot)

test "a job goes from laying out to planting to finished, and then its trees are grown" {
  var game = Game(:behind_the_pot)
  game.work(pot, at("E4"))
  expect game.standing() == :laying_out
  _ = game.let_out()
  expect game.standing() == :ready_to_plant and game.rosette() is none
  expect game.let_out() is none
  game.work(:sapling(:apple), at("E3"))
  expect game.standing() == :finished and game.rosette() == :gold
  expect game.yard.garden[at("E3")].is_grown_tree()
  expect game.work(:rake, at("E4")) fails Refusal.job_finished
}

test "a job that runs out of days can't go on" {
  var game = Game(:two_bones)
  _ = game.let_out()
  expect game.standing() == :laying_out
  _ = game.let_out()
  expect game.standing() == :out_of_days
  expect game.let_out() is none
  expect game.work(pot, at("A2")) fails Refusal.out_of_days
}

test "the barrow runs out, and a piece that's picked up goes back in it" {
  var game = Game(:behind_the_pot)
  expect game.tools() == [:on_spot(pot), :on_spot(:sapling(:apple)), :on_spot(:rake), :move]
  expect game.work(:piece(:gnome), at("D2")) fails Refusal.none_left
  game.work(pot, at("D2"))
  expect game.work(pot, at("E4")) fails Refusal.none_left
  game.work(pot, at("D2"))
  expect game.left_in_barrow(:pot) == 1
}

test "a neighbor's own pieces and flags are left alone" {
  var game = Game(:behind_the_pot)
  expect game.work(each(pot, SpotTool.rake), at("I6")) fails Refusal.not_yours
  expect game.work(pot, at("E3")) fails Refusal.kept_for_tree
}

test "your own garden has every tool, and no limits" {
  var game = Game(:own_garden)
  expect game.tools().size == 13 and game.left_in_barrow(:pot) is none
  game.work(:rake, at("A1"))
  for _ in 0..40 { expect game.let_out() is not none }
  expect game.yard.bones.size == 3
}

fn challenged(take game: Game) -> Game {
  expect game.set_challenge()
  game
}

fn answer_of(game: Game) -> List<puzzle.Placing> {
  game.challenge?.puzzle.answer else panic("none is open")
}

fn lay_answer(edit game: Game) {
  for placing in answer_of(game) { game.work(:piece(placing.piece), placing.spot) }
}

fn play_and_plant(edit game: Game, species: Species = :cherry) {
  _ = game.let_out()
  for flag in game.flags() { game.work(:sapling(species), flag) }
}

test "eight challenges in a row are won for gold by their answers, whatever is planted" {
  species = each(Species.all)
  var game = Game(:own_garden), flags = List<Int>()
  for _ in 0..8 {
    expect game.set_challenge()
    flags.push(game.flags().size)
    lay_answer(edit game)
    play_and_plant(edit game, species: species)
    expect game.challenge is none and game.prize == :gold and game.rosette() is none
  }

  expect game.tally == Tally { wins: 8, golds: 8 }
  expect flags[..4] == [1, 1, 2, 2] and flags[4..].has(3)
}

test "a challenge's barrow has its answer and two more pieces, and any species is on offer" {
  game = challenged(Game(:own_garden))
  expect Piece.all.sum(piece => game.left_in_barrow(piece) else 99) == answer_of(game).size + 2
  expect game.tools().count(tool => tool is :on_spot(:sapling(_))) == 3
}

test "a spare piece that's out on the day earns silver, even if it's picked up again" {
  var game = challenged(Game(:own_garden))
  lay_answer(edit game)
  spare = Piece.all.first_where(piece => game.left_in_barrow(piece) != 0) else panic("two are left")
  game.work(:piece(spare), at("A7"))
  _ = game.let_out()
  game.work(:rake, at("A7"))
  game.work(:sapling(:apple), game.flags()[0])
  expect game.prize == :silver and game.tally == Tally { wins: 1, golds: 0 }
  _ = game.let_out()
  expect game.prize is none
}

test "what was there stays put through a challenge, and a young tree goes on growing" {
  var game = Game(:own_garden)
  _ = game.let_out()
  _ = game.let_out()
  game.work(:sapling(:maple), at("J3"))
  game.work(pot, at("A7"))
  expect game.set_challenge()
  expect game.work(each(pot, SpotTool.rake), at(each("A7", "J3"))) fails Refusal.was_there
  expect game.work(
    each(pot, SpotTool.rake, SpotTool.sapling(:apple)),
    at("C4"),
  ) fails Refusal.old_hole
  flag = game.flags()[0]
  answer = answer_of(game)
  lay_answer(edit game)
  play_and_plant(edit game)
  expect ["A7", "J3", "C4"].map(name => game.yard.garden[at(name)])
    == [:piece(:pot), :tree(:maple, 1), :hole]
  expect game.yard.garden[flag] == :tree(:cherry, 0) and game.prize == :gold
  expect answer.all(placing => game.yard.garden[placing.spot] == :lawn)
}

test "a challenge has one day, and giving up keeps that day's holes and bones" {
  var game = challenged(Game(:own_garden)), free = Game(:own_garden)
  _ = game.let_out()
  _ = free.let_out()
  expect game.standing() == :out_of_days and game.let_out() is none
  expect game.give_up()
  expect game.yard == free.yard and game.days_gone == 1 and game.tally == Tally {}
  expect game.flags().is_empty() and game.tools().size == 13
}

test "a job has no challenge to set or give up, and one challenge can't replace another" {
  var job = Game(:behind_the_pot), own = challenged(Game(:own_garden))
  expect not job.set_challenge() and not job.give_up() and not own.set_challenge()
}

test "in a job, only your own pieces move, never to a flag, and the barrow has no say" {
  var game = Game(:behind_the_pot)
  game.work(pot, at("G6"))
  expect game.move(at("I6"), at("E4")) fails Refusal.not_yours
  expect game.move(at("G6"), at("E3")) fails Refusal.kept_for_tree
  expect game.move(at("G6"), at("G3")) fails Refusal.is_occupied
  game.move(at("G6"), at("E4"))
  expect game.left_in_barrow(:pot) == 0 and game.yard.garden[at("G6")] == :lawn
}

test "nothing moves in a job that's finished or out of days" {
  var won = Game(:behind_the_pot), lost = Game(:behind_the_pot)
  won.work(pot, at("E4"))
  play_and_plant(edit won, species: :apple)
  expect won.move(at("E4"), at("A1")) fails Refusal.job_finished
  lost.work(pot, at("G6"))
  _ = lost.let_out()
  expect lost.move(at("G6"), at("A1")) fails Refusal.out_of_days
}

test "a tree may be moved to a flag's hole and then stays, but the last flag needs a new one" {
  var game = Game(:gnome_from_gnome)
  for name in ["H3", "F5"] { game.work(:piece(:gnome), at(name)) }
  game.work(:piece(:lavender), at("F4"))
  _ = game.let_out()
  game.work(:sapling(:cherry), at("B6"))
  if each(false, true) {
    game.move(at("B6"), at("G3"))
    expect game.flags_planted() == 1 and game.yard.garden[at("G3")] == :tree(:cherry, 0)
    expect game.move(at("G3"), at("E5")) fails Refusal.kept_for_tree
  } else {
    game.work(:sapling(:cherry), at("G3"))
    expect game.move(at("B6"), at("E5")) fails Refusal.needs_new_tree
  }
}

test "in a challenge, what was there can't be moved, and a move can't fill an old hole or win" {
  var game = Game(:own_garden)
  _ = game.let_out()
  expect game.set_challenge()
  expect game.move(at(each("C5", "K1")), at("A7")) fails Refusal.was_there
  lay_answer(edit game)
  _ = game.let_out()
  game.work(:sapling(:maple), at("J3"))
  expect game.move(at("J3"), at("C4")) fails Refusal.old_hole
  expect game.move(at("J3"), game.flags()[0]) fails Refusal.needs_new_tree
}

test "a barrow's piece that has been moved still goes when the challenge ends" {
  var game = challenged(Game(:own_garden))
  lay_answer(edit game)
  game.move(answer_of(game)[0].spot, at("A7"))
  expect game.give_up()
  expect game.yard == Game(:own_garden).yard
}
