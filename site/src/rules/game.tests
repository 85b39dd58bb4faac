import ./helpers { at }

const pot = Tool.piece(:pot)

test "a job goes from laying out to planting to finished, and then its trees are grown" {
  var game = Game(:behind_the_pot)
  game.work(pot, at("E4"))
  expect game.standing() == :laying_out
  _ = game.let_out()
  expect game.standing() == :ready_to_plant and game.rosette() is none
  expect game.let_out() is none
  game.work(:sapling(:apple), at("E3"))
  expect game.standing() == :finished and game.rosette() == :gold
  expect game.yard.garden[at("E3")].is_grown_tree()
  expect game.work(:rake, at("E4")) fails Refusal.job_finished
}

test "a job that runs out of days can't go on" {
  var game = Game(:two_bones)
  _ = game.let_out()
  expect game.standing() == :laying_out
  _ = game.let_out()
  expect game.standing() == :out_of_days
  expect game.let_out() is none
  expect game.work(pot, at("A2")) fails Refusal.out_of_days
}

test "the barrow runs out, and a piece that's picked up goes back in it" {
  var game = Game(:behind_the_pot)
  expect game.tools() == [pot, :sapling(:apple), :rake]
  expect game.work(:piece(:gnome), at("D2")) fails Refusal.none_left
  game.work(pot, at("D2"))
  expect game.work(pot, at("E4")) fails Refusal.none_left
  game.work(pot, at("D2"))
  expect game.left_in_barrow(:pot) == 1
}

test "a neighbor's own pieces and flags are left alone" {
  var game = Game(:behind_the_pot)
  expect game.work(each(pot, Tool.rake), at("I6")) fails Refusal.not_yours
  expect game.work(pot, at("E3")) fails Refusal.kept_for_tree
}

test "your own garden has every tool, and no limits" {
  var game = Game(:own_garden)
  expect game.tools().size == 12 and game.left_in_barrow(:pot) is none
  game.work(:rake, at("A1"))
  for _ in 0..40 { expect game.let_out() is not none }
  expect game.yard.bones.size == 3
}
