import ./helpers { at }

// The first job has been won with gold, and the second has been lost.
fn two_gardens() -> Progress {
  var progress = Progress {}, won = Game(:behind_the_pot), lost = Game(:gnome_from_gnome)
  won.work(:piece(:pot), at("E4"))
  _ = won.let_out()
  won.work(:sapling(:apple), at("E3"))
  progress.keep(won)
  _ = lost.let_out()
  progress.keep(lost)
  progress
}

fn read_edited(from: Str, to: Str) -> Progress? {
  saved = json.encode(two_gardens())
  expect saved.contains(from)
  Progress.read(saved.replace(from, to))
}

expect Progress.read(json.encode(two_gardens())) == two_gardens()
expect Progress.read(each("", "[]", `{"games":[`)) is none

test "a damaged game is all that's lost" {
  (from, to) = each(
    (`"wanted":0,"dog":20`, `"wanted":4,"dog":20`),
    (`"dog":20`, `"dog":77`),
    (`"dog":20,`, ""),
    (`"dog":20`, `"dog":19`),
    (`"home":20`, `"home":0`),
    (`"dog":20,"home":20`, `"dog":19,"home":19`),
    (`"name":"gnome_from_gnome"`, `"name":"gnome_alone"`),
  )
  whole = two_gardens()
  expect read_edited(from, to) == Progress { ..whole, games: whole.games[..1] }
}

test "a game that's outside its job's limits is refused" {
  roses = `"garden":[{"piece":"rose"},{"piece":"rose"},`
  (from, to) = each(
    (`"days_gone":1,"pieces_used":0`, `"days_gone":2,"pieces_used":0`),
    (`"pieces_used":0`, `"pieces_used":-1`),
    (roses, `"garden":["lawn",{"piece":"rose"},`),
    (roses + `"lawn",`.repeat(3), roses + `{"piece":"gnome"},`.repeat(3)),
  )
  expect read_edited(from, to)?.games.size == 1
  expect read_edited(
    roses + `"lawn",`.repeat(2),
    roses + `{"piece":"gnome"},`.repeat(2),
  )?.games.size == 2
}

test "a name that this version doesn't know costs nothing else" {
  expect read_edited(`"rosettes":[`, `"rosettes":[["maze","gold"],["parterre","tin"],`)
    == two_gardens()
  expect read_edited(`"last_played":"gnome_from_gnome"`, `"last_played":"maze"`)
    == Progress { ..two_gardens(), last_played: :behind_the_pot }
}
