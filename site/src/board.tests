// These read back the parts of the picture that a player plans by.
import test_tabs { BrowserTab, wait }
import ./helpers {
  at_spot, color_of, first_clue, glows, hover_spot, open_garden, open_own_garden, open_page,
  play_a_day, second_clue, shows_flag, use_tool,
}

with test_tabs

const bone_white = "#fffaf0"
const dark_lawn = "#91c261"
const gnome_hat = "#dc3b34"
const move_yellow = "#f7c843"
const tick_green = "#2f8a3c"
const cross_red = "#c9362c"

test "the flags are drawn, and today's bone is brighter than tomorrow's" {
  tab = open_page()
  open_garden(tab, "Two Bones")
  for flag in ["D3", "H3", "E6", "G6"] { expect shows_flag(tab, flag) }

  expect color_of(tab, "B6", across: 6.0, down: -5.0) == bone_white
  expect color_of(tab, "J6", across: 6.0, down: -5.0) != bone_white
}

// A ring in the second clue's color goes round the landmark that makes that clue true.
fn has_second_ring(tab: BrowserTab, name: Str) -> Bool {
  color_of(tab, name, across: 18.0, down: -33.0) == second_clue
}

test "the ring goes round the rose that matches the spot at the cursor" {
  tab = open_page()
  expect has_second_ring(tab, "K5")
  hover_spot(tab, "E3")
  expect not has_second_ring(tab, "K5")
  expect has_second_ring(tab, "G3")
}

test "a bone that's shut in stops glowing, and his bubble crosses off the clue that he does without" {
  tab = open_page()
  tab.set_reduced_motion(true)
  open_garden(tab, "One of a Kind")

  // For "just left of a gnome", the bubble has the gnome on the right.
  expect color_of(tab, "D1", down: -137.0) == gnome_hat
  expect glows(tab, "H4")
  use_tool(tab, "Gnome", "G4")
  use_tool(tab, "Hedge", "H5")
  expect not glows(tab, "H4")

  tab.click("Let Mungo out")
  wait(1500ms)
  expect color_of(tab, "F1", across: -17.0, down: -149.0) == cross_red
  expect color_of(tab, "H1", across: -3.0, down: -145.0) == tick_green
}

test "he's seen crossing the lawn on the way to his bone" {
  tab = open_page()
  tab.set_frame_rate(30)
  empty_lawn = color_of(tab, "E2")
  tab.click("Let Mungo out")

  // His third step ends 570 ms in, and reading a color waits for 200 of those.
  wait(400ms)
  expect color_of(tab, "E2") != empty_lawn
  wait(400ms)
  expect color_of(tab, "E2") == empty_lawn
}

test "the whole of a gnome shows behind a grown tree, down to his boots" {
  set_time_limit(120s)
  tab = open_page()
  open_garden(tab, "The Old Orchard")
  tab.set_reduced_motion(true)

  // The gnome at J3 has nothing in front of him.
  for (across, down) in [(0.0, -22.0), (0.0, 5.0), (-9.0, 18.0), (-7.0, 24.0), (7.0, 24.0)] {
    expect color_of(tab, "E6", across: across, down: down)
      == color_of(tab, "J3", across: across, down: down)
  }
}

// A hole, a bone and a flag's ring all end within 26 of the middle of their spot.
test "no crown reaches as far as a hole would on the spot behind it" {
  set_time_limit(120s)
  tab = open_page()
  open_garden(tab, "The Old Orchard")
  tab.set_reduced_motion(true)
  for spot in ["B1", "J1", "B5", "J5"] {
    for across in [-12.0, 12.0] {
      expect color_of(tab, spot, across: across, down: 26.0) == dark_lawn
    }
  }
}

test "on a phone, four badges fill the front of their spot and leave its bone in view" {
  set_time_limit(120s)
  tab = open_page()
  tab.resize(390, 800)
  open_garden(tab, "The Old Orchard")
  tab.set_reduced_motion(true)

  // This is just above the numbers, where the badges don't reach on a large screen.
  expect [-30.0, -10.0, 10.0, 30.0].map(across => color_of(tab, "D6", across: across, down: 5.0))
    == [first_clue, second_clue, "#8a3fa8", "#11705f"]
  expect color_of(tab, "D6", across: -10.0, down: -13.5) == bone_white
}

test "on a phone, the grid's letters are enlarged" {
  tab = open_page()
  tab.resize(390, 800)

  // These are near the two ends of the I, and further apart than its ends are on a large screen.
  for down in [42.0, 56.0] { expect color_of(tab, "I7", down: down).starts_with("#f") }
}

test "the bubble draws two steps and three steps round a corner" {
  set_time_limit(120s)
  tab = open_page()
  tab.set_reduced_motion(true)
  open_garden(tab, "The Old Orchard")

  // The bubble is centered at 560 by 82, and A1 at 80 by 205. Each bone is a row behind its
  // landmark.
  for (bone, landmark) in [(412.0, 372.0), (784.0, 704.0)] {
    expect color_of(tab, "A1", across: bone, down: -144.5) == bone_white
    expect color_of(tab, "A1", across: bone + 15.0, down: -97.0) == "#b5d98a"
    expect color_of(tab, "A1", across: landmark, down: -109.5) != bone_white
  }
}

// These are just above the numbers of two badges side by side, and of one by itself.
fn badges_at(tab: BrowserTab, name: Str) -> List<Int> {
  colors = [-8.5, 0.0, 8.5].map(across => color_of(tab, name, across: across, down: 17.0))
  [1, 2].filter(number => colors.has([first_clue, second_clue][number - 1]))
}

test "a pot in hand is framed, and shown at the cursor with its badges, until Escape" {
  set_time_limit(120s)
  tab = open_own_garden()
  tab.set_reduced_motion(true)
  empty_lawn = color_of(tab, "D4", down: 10.0)
  use_tool(tab, "Move", "C5")
  expect color_of(tab, "C5", across: -37.0) == move_yellow and badges_at(tab, "C4") == [1, 2]
  hover_spot(tab, "D4")
  expect color_of(tab, "D4", down: 10.0) != empty_lawn
  expect badges_at(tab, "D3") == [1, 2] and badges_at(tab, "C4") == [2]

  tab.press("escape")
  expect color_of(tab, "C5", across: -37.0) != move_yellow
  expect color_of(tab, "D4", down: 10.0) == empty_lawn
  expect badges_at(tab, "D3") == [2] and badges_at(tab, "C4") == [1, 2]
  expect at_spot(tab, "C5") == "C5: a pot" and tab.is_disabled("Undo")
}

test "a tree in hand is shown over a hole, and not over lawn" {
  set_time_limit(120s)
  tab = open_own_garden()
  tab.set_reduced_motion(true)
  play_a_day(tab)
  use_tool(tab, "Move", "K1")
  for (name, can_go) in [("C4", true), ("E6", false)] {
    before = color_of(tab, name, down: -15.0)
    hover_spot(tab, name)
    expect (color_of(tab, name, down: -15.0) != before) == can_go
  }
}

test "the ring round a landmark goes with it to where it would be moved" {
  set_time_limit(120s)
  tab = open_own_garden()
  use_tool(tab, "Move", "B3")
  expect not has_second_ring(tab, "E4")
  hover_spot(tab, "E4")
  expect has_second_ring(tab, "E4")
}
