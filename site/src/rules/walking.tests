import ./helpers { at }
import ./plan { Plan }

fn from_the_mat() -> Distances {
  plan = Plan("""
    K H . . . . . . . R .
    @ H . . . . . . . . P
    = H . . . . . . . . .
    . o . . . . . . . . .
    H H H . . . . . . . .
    . . . ~ . . . . . . .
    . . . A . . . . . . .
    """)
  Distances(plan.garden, plan.home)
}

test "he walks round a hedge, along a path and over a hole" {
  walk = from_the_mat().walk_to(at("C2"))
  expect walk.map(grid.name_of) == ["A2", "A3", "A4", "B4", "C4", "C3", "C2"]
  expect from_the_mat().steps[at("C2")] == 6
}

test "he can't squeeze between two corners" {
  expect from_the_mat().steps[at("K1")] is none
  expect from_the_mat().steps[at("C6")] is none
}

test "he can't stand on a hedge, a bed, a pot, a pond, a tree or his kennel" {
  expect from_the_mat().steps[at(each("B2", "J1", "K2", "D6", "D7", "A1"))] is none
}
