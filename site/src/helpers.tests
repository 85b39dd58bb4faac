import test_tabs { BrowserTab, TestColor, css, open_blank_tab, role, wait }
import ./rules/helpers { at }

// A low frame rate keeps the tests quick.
pub fn open_page() -> BrowserTab {
  tab = open_blank_tab()
  tab.visit("/")
  tab.set_frame_rate(10)
  tab
}

// Gives the pixel that's `across` and `down` from the middle of a spot, in the picture's units.
pub fn pixel_of(tab: BrowserTab, name: Str, across: F64 = 0.0, down: F64 = 0.0) -> (F64, F64) {
  scale = tab.bounding_box(css("#garden")).width / 960.0
  x = 80.0 + F64(at(name) % 11) * 80.0 + across
  y = 205.0 + F64(at(name) / 11) * 70.0 + down
  (x * scale, y * scale)
}

pub fn hover_spot(tab: BrowserTab, name: Str) {
  (x, y) = pixel_of(tab, name)
  tab.point_at(css("#garden"), x, y)
}

pub fn click_spot(tab: BrowserTab, name: Str) {
  hover_spot(tab, name)
  tab.pointer_down()
  tab.pointer_up()
}

pub fn use_tool(tab: BrowserTab, tool: Str, names: Str) {
  tab.click(css(".tool", showing: tool))
  for name in names.words() { click_spot(tab, name) }
}

pub fn color_of(tab: BrowserTab, name: Str, across: F64 = 0.0, down: F64 = 0.0) -> Text {
  wait(200ms)
  (x, y) = pixel_of(tab, name, across: across, down: down)
  color = tab.color_at(css("#garden"), x, y)
  "#{color.r.hex(2)}{color.g.hex(2)}{color.b.hex(2)}"
}

pub fn caption(tab: BrowserTab) -> Text { tab.texts(css(".caption")).join("") }

pub fn play_a_day(tab: BrowserTab) {
  tab.click("Let Mungo out")
  tab.click("Skip to morning")
}

pub fn open_garden(tab: BrowserTab, title: Str) {
  tab.click("Gardens")
  tab.click(css(".choice", showing: title))
}

pub fn open_own_garden() -> BrowserTab {
  tab = open_page()
  open_garden(tab, "Your Own Garden")
  tab
}

pub fn at_spot(tab: BrowserTab, name: Str) -> Text {
  tab.hover(css("h1"))
  hover_spot(tab, name)
  caption(tab).cut('.').0
}
