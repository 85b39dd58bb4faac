// These measure the row of tools.
import test_tabs { css }
import ./helpers { open_garden, open_own_garden, open_page }

with test_tabs

test "at 1280 pixels wide the tools fit on one row, in a short window or a tall one" {
  set_time_limit(120s)
  tab = open_own_garden()
  for height in [560, 720, 800, 1024] {
    tab.resize(1280, height)
    boxes = tab.bounding_boxes(css(".tool"))
    expect boxes.size == 13 and boxes.all(box => box.y == boxes[0].y)
    expect not tab.overflows_horizontally(css("html, .tool"))
  }
}

test "on a phone the tools are all the same size" {
  set_time_limit(120s)
  tab = open_page()
  for title in ["Two Bones", "Your Own Garden"] {
    open_garden(tab, title)
    for width in [320, 360, 390, 430] {
      tab.resize(width, 800)
      boxes = tab.bounding_boxes(css(".tool"))

      // The browser shares out a row in 64ths of a pixel.
      expect boxes.all(box => (box.width - boxes[0].width).abs() < 0.1)
      expect boxes.all(box => box.height == boxes[0].height)
      expect not tab.overflows_horizontally(css("html, .tool"))
    }
  }
}
