import ./helpers { at }
import ./plan { Plan }

fn corner() -> Garden {
  Plan("""
    K . . . . . . . . . .
    @ . . . . . . . . . .
    . . . . . R . . . . .
    . G . . . . R . . . .
    . . . . P . . . . . .
    . . . . . H . . . . .
    . . . . B . . . . . .
    """).garden
}

fn spots_that_fit(bearing: Bearing) -> Text {
  clue = Clue { bearing, landmark: :piece(:pot) }
  var names = List<Text>()
  for spot in 0..spot_count {
    if clue.fits(corner(), spot) { names.push(grid.name_of(spot)) }
  }

  names.join(" ")
}

fn remembered(garden: Garden, name: Str) -> List<Text> {
  memorize(garden, at(name)).map(clue => clue.words())
}

test "each bearing from the pot at E5 fits the spots that its words say" {
  expect spots_that_fit(:behind) == "E4"
  expect spots_that_fit(:in_front) == "E6"
  expect spots_that_fit(:left) == "D5"
  expect spots_that_fit(:right) == "F5"
  expect spots_that_fit(:two_steps) == "E3 D4 F4 C5 G5 D6 F6 E7"
  expect spots_that_fit(:three_steps) == "E2 D3 F3 C4 G4 B5 H5 C6 G6 D7 F7"
}

test "in a young garden he remembers the two closest kinds of landmark" {
  expect remembered(corner(), "E4") == ["just behind a pot", "two steps from a rose"]
}

test "he remembers a third clue with two grown trees, and a fourth with five" {
  var garden = corner(), sizes = List<Int>()
  for spot in 5..11 {
    garden[spot] = :tree(:apple, 3)
    sizes.push(remembered(garden, "E4").size)
  }

  expect sizes == [2, 3, 3, 3, 4, 4]
  expect remembered(garden, "E4")[2..] == ["three steps from a gnome", "three steps from a hedge"]
}

test "a tree is a landmark only once it's grown" {
  var garden = corner()
  garden[at("K7")] = :tree(:maple, 2)
  expect remembered(garden, "J7").is_empty()
  garden[at("K7")] = garden[at("K7")].a_night_older()
  expect remembered(garden, "J7") == ["just left of a tree"]
}

test "with a landmark on every side, he remembers the ones that he's behind and in front of" {
  var garden = corner()
  garden[at("E3")] = :piece(:lavender)
  garden[at("D4")] = :piece(:pond)
  garden[at("F4")] = :piece(:path)
  expect remembered(garden, "E4") == ["just behind a pot", "just in front of lavender"]
}
