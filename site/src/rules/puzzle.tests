import ./helpers { at, placings, yard_of }

fn puzzle(flags: Str, answer: Str) -> Puzzle {
  Puzzle { flags: flags.words().list().map(at), answer: placings(answer) }
}

// His bone is just behind a pot. He digs at D2 first, which is too.
fn two_pots() -> Yard {
  yard_of("""
    K . . . . . . . . . .
    @ . . . . . . . . 1 .
    . . . P . . . . . P .
    """)
}

expect puzzle("F2", "pot F3").is_fair(two_pots())
expect puzzle("F2 H2", "pot F3, pot H3").is_fair(two_pots())

test "a puzzle needs a flag and a piece, each on its own lawn with no bone" {
  (flags, answer) = each(
    ("", "pot F3"),
    ("F2", ""),
    ("F2 F2", "pot F3"),
    ("F2 J2", "pot F3"),
    ("F2", "pot F3, pot F3"),
    ("F2", "pot F3, path F2"),
    ("F2", "pot F3, pot D3"),
    ("F2", "pot F3, hedge J2"),
  )
  expect not puzzle(flags, answer).is_fair(two_pots())
}

test "it's unfair if the answer misses a flag" {
  expect not puzzle("F2 H2", "pot F3").is_fair(two_pots())
}

test "it's unfair if he'd dig at any flag with no piece down" {
  expect not puzzle("D2 F2", "pot F3").is_fair(two_pots())
}

test "it's unfair if a piece could be left out" {
  expect not puzzle("F2", "pot F3, pot H3").is_fair(two_pots())
}

test "it's unfair if a flag matches none of his clues, though he digs there" {
  yard = yard_of("""
    K . H . . . . . . . .
    @ . . . . . . . . 1 .
    H H H . . . . . . P .
    """)
  shut_in = puzzle("B2", "hedge C2")
  expect shut_in.holes_dug(yard, shut_in.answer) == 1 and shut_in.holes_dug(yard, []) == 0
  expect not shut_in.is_fair(yard)
}

test "it's unfair if its trees would cut off lawn, alone or together" {
  yard = yard_of("""
    K . . . H . H . . . .
    @ . . . . . . . . 1 .
    . . . . . . . . . P .
    """)
  expect not puzzle("F2", "pot F3").is_fair(yard)
  expect puzzle("E2", "pot E3").is_fair(yard)
  expect not would_cut_off(yard, [at(each("J1", "K2"))])
  expect would_cut_off(yard, [at("J1"), at("K2")])
}

test "lawn that's out of his reach already isn't cut off, and nor is a hole" {
  yard = yard_of("""
    K . . . H o H . H . H
    @ . . . . . . . . H .
    . . . . . . . . . 1 .
    """)
  expect not would_cut_off(yard, [at("F2")])
}
