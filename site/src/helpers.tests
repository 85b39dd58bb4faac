// What the page tests share: opening it, playing it, and reading it back.
import test_tabs { BrowserTab, css, open_blank_tab, wait }
import ./rules/helpers { at }

pub const first_clue = "#b8480f"
pub const second_clue = "#2563b0"
pub const terracotta = "#d2703f"

const deep_hole = "#38251a"
const flag_orange = "#ff7a33"
const glow = "#f3e47e"
const save_key = "terrier"

// A low frame rate keeps the tests quick.
pub fn open_page() -> BrowserTab {
  tab = open_blank_tab()
  tab.visit("/")
  tab.set_frame_rate(10)
  tab
}

// Gives the pixel that's `across` and `down` from the middle of a spot, in the picture's units. The
// sizes are written out, so that a slip in stage.stet isn't repeated here.
pub fn pixel_of(tab: BrowserTab, name: Str, across: F64 = 0.0, down: F64 = 0.0) -> (F64, F64) {
  scale = tab.bounding_box(css("#garden")).width / 960.0
  x = 80.0 + F64(at(name) % 11) * 80.0 + across
  y = 205.0 + F64(at(name) / 11) * 70.0 + down
  (x * scale, y * scale)
}

pub fn hover_spot(tab: BrowserTab, name: Str) {
  (x, y) = pixel_of(tab, name)
  tab.point_at(css("#garden"), x, y)
}

pub fn click_spot(tab: BrowserTab, name: Str) {
  hover_spot(tab, name)
  tab.pointer_down()
  tab.pointer_up()
}

pub fn use_tool(tab: BrowserTab, tool: Str, names: Str) {
  tab.click(css(".tool", showing: tool))
  for name in names.words() { click_spot(tab, name) }
}

pub fn color_of(tab: BrowserTab, name: Str, across: F64 = 0.0, down: F64 = 0.0) -> Text {
  wait(200ms)
  (x, y) = pixel_of(tab, name, across: across, down: down)
  color = tab.color_at(css("#garden"), x, y)
  "#{color.r.hex(2)}{color.g.hex(2)}{color.b.hex(2)}"
}

// This looks at the spot's back left corner, clear of any bone, flag or badge.
pub fn glows(tab: BrowserTab, name: Str) -> Bool {
  color_of(tab, name, across: -25.0, down: -22.0) == glow
}

// This is the color of a spot's only badge, beside its number.
pub fn badge_color(tab: BrowserTab, name: Str) -> Text {
  color_of(tab, name, across: 6.0, down: 22.0)
}

pub fn shows_flag(tab: BrowserTab, name: Str) -> Bool {
  color_of(tab, name, across: 7.0, down: -27.0) == flag_orange
}

pub fn shows_hole(tab: BrowserTab, name: Str) -> Bool {
  color_of(tab, name, down: 12.0) == deep_hole
}

pub fn caption(tab: BrowserTab) -> Text { tab.texts(css(".caption")).join("") }

pub fn play_a_day(tab: BrowserTab) {
  tab.click("Let Mungo out")
  tab.click("Skip to morning")
}

pub fn open_garden(tab: BrowserTab, title: Str) {
  tab.click("Gardens")
  tab.click(css(".choice", showing: title))
}

pub fn open_own_garden() -> BrowserTab {
  tab = open_page()
  open_garden(tab, "Your Own Garden")
  tab
}

pub fn at_spot(tab: BrowserTab, name: Str) -> Text {
  tab.hover(css("h1"))
  hover_spot(tab, name)
  caption(tab).cut('.').0
}

pub fn at_spots(tab: BrowserTab, names: Str) -> List<Text> {
  names.words().list().map(name => at_spot(tab, name))
}

pub fn saved_text(tab: BrowserTab) -> Text {
  tab.stored(:local, save_key) else panic("nothing was saved")
}

// The page hears this as another tab's write.
pub fn store_save(tab: BrowserTab, text: Str) { tab.store(:local, save_key, text) }

// Your own garden starts with the first of its thirteen tools picked. T picks the next, and Move is
// the last.
pub fn pick_move_by_key(tab: BrowserTab) {
  for _ in 0..12 { tab.press("t") }
  expect tab.texts(css(".tool[aria-pressed=true]")) == ["Move"]
}

// This is the pot that your own garden starts with.
pub fn is_pot_in_hand(tab: BrowserTab) -> Bool {
  caption(tab).starts_with("In hand: a pot from C5.")
}
