import ./helpers { at, yard_of }
import ./tools { SpotTool }

fn story(outing: Outing) -> Text {
  outing.stops
    .map(stop => "{grid.name_of(stop.dig.choice.goal)} {stop.dig.outcome.name}")
    .join(", ")
}

const row_of_pots = """
  K . . . . . . . . . .
  @ . . . . . . . . 1 .
  . P . P . P . P . P .
  """

test "he gives up after four empty holes, and carries on the next day" {
  var yard = yard_of(row_of_pots)
  expect story(let_out(edit yard)) == "B2 nothing, D2 nothing, F2 nothing, H2 nothing"
  expect yard.dog == at("A2")
  expect story(let_out(edit yard)) == "J2 found, J1 reburied"
}

test "a bone that's found at the fourth dig is still reburied" {
  var yard = yard_of(row_of_pots)
  yard.work(:piece(:path), at("D2"))
  expect story(let_out(edit yard)) == "B2 nothing, F2 nothing, H2 nothing, J2 found, J1 reburied"
}

test "each dig is the nearest to the last, and not to the kennel" {
  var yard = yard_of("""
    . . . K . . . . . . .
    . . . @ . . . . . . 1
    P . . . . P . . P . P
    """)
  expect story(let_out(edit yard)) == "F2 nothing, I2 nothing, K2 found, A2 reburied"
}

test "a sapling is grown after three nights" {
  var yard = yard_of(row_of_pots), is_grown = List<Bool>()
  _ = let_out(edit yard)
  yard.work(:sapling(:cherry), at("B2"))
  for _ in 0..4 {
    _ = let_out(edit yard)
    is_grown.push(yard.garden[at("B2")].is_grown_tree())
  }

  expect is_grown == [false, false, true, true]
}

test "whatever the gardener does, each day ends with the dog at home" (
  days: List<List<(SpotTool, Spot)>>,
) {
  var yard = yard_of(row_of_pots)
  for jobs in days {
    for (tool, spot) in jobs {
      yard.work(tool, spot) catch _ { continue }
    }

    expect let_out(edit yard).stops.size <= 5
    expect yard.dog == at("A2") and yard.bones.size == 1
  }
}

test "the diary counts the clues that he had when he chose each spot, and the steps from the last" {
  var yard = yard_of("""
    K . . . . . . . . . .
    @ . . . . . . . . 1 R
    . . . P . . . . . P .
    """)

  // Once it's buried at D2, he remembers only the pot.
  expect let_out(edit yard).diary() == [
    Entry { spot: at("J2"), outcome: :found, matches: 2, clues: 2, steps: 9 },
    Entry { spot: at("D2"), outcome: :reburied, matches: 1, clues: 2, steps: 6 },
  ]
  expect yard.clues().size == 1
}
