import ./helpers { at }
import ./memory { Clue }
import ./plan { Plan }

const behind_a_pot = Clue { bearing: :behind, landmark: :piece(:pot) }
const near_a_rose = Clue { bearing: :two_steps, landmark: :piece(:rose) }

// Only the back four rows are given, and the rest is lawn.
fn goal_in(back_rows: Str, taken: [Spot] = []) -> Text? {
  plan = Plan(back_rows + " .".repeat(33))
  search = Search {
    garden: plan.garden,
    from: plan.home,
    clues: [behind_a_pot, near_a_rose],
    taken,
  }

  search.choose().map(choice => grid.name_of(choice.goal))
}

const twin_corners = """
  K . . . . . . . . . .
  @ . . . . R . . . . .
  . . . P . . . . . R .
  . . . . . . . P . . .
  """

test "of two spots that match equally, he takes the nearer" {
  expect goal_in(twin_corners) == "D2"
  expect goal_in(twin_corners, taken: [at("D2")]) == "H3"
}

test "a better match beats a nearer one" {
  expect goal_in("""
    K . . . . . . . . . .
    @ . . . . . . . . . .
    . P . . . . . . . R .
    . . . . . . . P . . .
    """)
    == "H3"
}

test "nearest means on foot, and not as the crow flies" {
  expect goal_in("""
    K H . . . . . . . . .
    @ H . H R . . . . . .
    . H P . . . . . . . .
    . . . . . P . . . . .
    """)
    == "F3"
}

test "he settles for half a match when the whole one is shut in" {
  expect goal_in("""
    K . . . . . . H . . .
    @ . . . . . H . H R .
    . . . . . . . P . . .
    . . . . P . . . . . .
    """)
    == "E3"
}

test "with nothing to match he digs beside himself, and the back one wins a dead heat" {
  expect goal_in("K . . . . . . . . . . @" + " .".repeat(32)) == "B2"
}

test "shut in with no lawn, he digs nowhere" {
  expect goal_in("""
    K H . . . . . . . . .
    @ = H . . . . . . . .
    o H . . . . . . . . .
    H . . . . . . . . . .
    """)
    is none
}
