import ../rules/helpers { at, yard_of }

// He digs in vain at H2, turns back for his bone at B2, and hides it at B1.
fn a_day() -> List<Beat> {
  var yard = yard_of("""
    . . . . . K . . . . .
    . 1 . . . @ . . . . .
    . P . . . . . P . . .
    """)
  script(outing.let_out(edit yard))
}

test "he reacts to each dig, and its hole appears only once he has dug" {
  beats = a_day()
  expect [3, 7, 11, 13].map(i => beats[i].pose) == [:puzzled, :delighted, :smug, :asleep]
  expect beats.find_where(beat => beat.yard.garden[at("H2")] == :hole) == 3
  expect beats.find_where(beat => beat.yard.is_carrying()) == 7
}

test "he never jumps from one beat to the next" {
  beats = a_day()
  for i in 1..beats.size {
    expect beats[i].stance(0.0).position == beats[i - 1].stance(99.0).position
  }
}

test "he faces the way he runs, and goes on facing it as he digs" {
  beats = a_day()
  expect [0, 2, 4, 6].map(i => beats[i].stance(0.1).faces_left) == [false, false, true, true]
  expect beats[0].stance(0.19).position == center_of(at("G2"))
}
