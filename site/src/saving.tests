// These reload the page, with a save that's whole, damaged or from an older version.
import test_tabs { BrowserTab, css }
import ./helpers {
  caption, click_spot, hover_spot, open_garden, open_own_garden, open_page, play_a_day, saved_text,
  store_save,
}

with test_tabs

test "a reload in the middle of an outing comes back to the next morning" {
  tab = open_own_garden()
  tab.click("Let Mungo out")
  tab.reload()
  expect tab.texts(css(".facts li")) == ["Day 2", "1 tree", "3 bones"]
  expect tab.is_visible("He's thinking of the bone at J3.")
  expect tab.texts(css(".later")) == [
    "Then the bone at H6: just right of lavender, two steps from a pond.",
    "Then the bone at C2: just in front of a hedge, two steps from a rose.",
  ]
}

fn reload_with_edited_save(tab: BrowserTab, from: Str, to: Str) {
  saved = saved_text(tab)
  expect saved.contains(from)
  store_save(tab, saved.replace(from, to))
  tab.reload()
}

test "a save that has been given an extra bone is refused" {
  tab = open_page()
  click_spot(tab, "E4")
  reload_with_edited_save(tab, `"bones":[`, `"bones":[{"place":{"buried":2},"memory":[]},`)
  expect tab.is_visible("He's thinking of the bone at I5.")
  expect tab.texts(css(".tool small")) == ["1 left"]
}

test "a garden whose save is refused starts afresh, and the others keep their rosettes and trees" {
  set_time_limit(120s)
  tab = open_page()
  click_spot(tab, "E4")
  play_a_day(tab)
  click_spot(tab, "E3")
  tab.click("Next garden")
  click_spot(tab, "H3")
  reload_with_edited_save(tab, `"wanted":0,"dog":20`, `"wanted":4,"dog":20`)
  expect tab.is_visible("Gnome from Gnome")
  expect tab.texts(css(".tool small")) == ["2 left", "2 left"]

  // This saves over the damaged text, of which a copy is kept.
  open_garden(tab, "Behind the Pot")
  tab.reload()
  expect (tab.stored(:local, "terrier.replaced") else "").contains(`"wanted":4`)
  expect tab.is_visible("1 of 1 planted")
  tab.click("Gardens")
  expect tab.texts(css(".choice"))[..2] == ["Behind the Pot gold", "Gnome from Gnome"]
}

const damage_notice = "Some of your saved progress couldn't be read, so a garden may have started afresh, or a rosette may be missing."

test "the player is told when a garden's save is refused" {
  tab = open_page()
  click_spot(tab, "E4")
  reload_with_edited_save(tab, `"wanted":0`, `"wanted":4`)
  expect tab.is_visible(damage_notice)
  tab.click("Dismiss")
  expect not tab.is_visible(damage_notice)
}

type Damage = nothing | part | whole

test "the notice shows just if something is lost, wherever the damage is and however it arrives" {
  set_time_limit(120s)
  tab = open_page()
  open_garden(tab, "Two Bones")
  open_garden(tab, "Your Own Garden")
  saved = saved_text(tab)
  (text, damage) = each(
    (saved.replace(`"days_gone":0`, `"days_gone":1`), Damage.nothing),
    (saved.replace(`"name":"own_garden"`, `"name":"maze"`), Damage.part),
    (saved.replace(`"name":"two_bones"`, `"name":"maze"`), Damage.part),
    (saved.replace(`"rosettes":[]`, `"rosettes":[["parterre","tin"]]`), Damage.part),
    (saved.replace(`"rosettes":[]`, `"rosettes":7`), Damage.whole),
    (saved.first_bytes(100), Damage.whole),
  )
  expect text != saved and not tab.is_visible(damage_notice)

  // A tab that's open keeps its own copy if it can read none of the text, and so loses nothing.
  store_save(tab, text)
  expect tab.is_visible(damage_notice) == (damage == :part)
  tab.reload()
  expect tab.is_visible(damage_notice) == (damage != :nothing)

  // It outlasts the change that saves over the damage, but isn't given again on the next visit.
  click_spot(tab, "A2")
  expect tab.is_visible(damage_notice) == (damage != :nothing)
  tab.reload()
  expect not tab.is_visible(damage_notice)
}

test "a save that has moved his home off the mat is refused, and he can still be let out" {
  tab = open_page()
  open_garden(tab, "Gnome from Gnome")
  click_spot(tab, "H3")
  reload_with_edited_save(tab, `"home":20`, `"home":0`)
  expect tab.texts(css(".tool small")) == ["2 left", "2 left"]
  play_a_day(tab)
  expect tab.is_visible("B6: found a bone (2 of 2 clues, 12 steps)")
}

test "a job can be finished while storage is full, and is saved once there's room" {
  tab = open_page()
  tab.set_storage_full(true)
  click_spot(tab, "E4")
  play_a_day(tab)
  click_spot(tab, "E3")
  expect tab.is_visible("1 of 1 planted")
  tab.set_storage_full(false)
  tab.click("Next garden")
  tab.reload()
  tab.click("Gardens")
  expect tab.texts(css(".choice"))[..2] == ["Behind the Pot gold", "Gnome from Gnome"]
}

// The page wrote this before it had challenges, or said why he missed.
const older_save: Str = embed "save_before_challenges.json"

test "an older save opens as it was, and its lost job just names the flags" {
  set_time_limit(120s)
  tab = open_page()
  store_save(tab, older_save)
  tab.reload()
  expect not tab.is_visible(damage_notice)
  expect tab.texts(css(".facts li")) == ["Day 5", "2 trees", "3 bones"]
  expect tab.is_visible("He's thinking of the bone at I2.")
  expect tab.is_visible("Set me a challenge") and tab.is_visible("Challenges: 0 wins, 0 golds")
  for (spot, words) in [("A7", "a gnome"), ("C4", "a young cherry tree"), ("H6", "a hole")] {
    hover_spot(tab, spot)
    expect caption(tab) == "{spot}: {words}."
  }

  open_garden(tab, "Gnome from Gnome")
  expect tab.texts(css(".verdict p")) == ["Time's up, and there's no hole at G3 or E5."]
  tab.click("Gardens")
  expect tab.texts(css(".choice"))[..2] == ["Behind the Pot gold", "Gnome from Gnome"]
}
