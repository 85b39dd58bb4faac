import ./helpers { at }

test "a plan gives its tiles, its flags, and its bones in the order of their numbers" {
  plan = Plan("""
    K . . . . . . . . . A
    @ . 2 . . . . . . . .
    . . . . . x . . . . .
    . . . . . . . . . . .
    . . . . R . . . . . .
    . . . . . . . . 1 . .
    x . . . . . . . . . H
    """)
  expect plan.home == at("A2")
  expect plan.bones == [at("I6"), at("C2")]
  expect plan.flags == [at("F3"), at("A7")]
  expect plan.garden[at("E5")] == :piece(:rose)
  expect plan.garden[at("K1")].is_grown_tree()
  expect plan.garden.count(tile => tile == :lawn) == 72
}
