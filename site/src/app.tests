import test_tabs { css, open_tab, wait }

with test_tabs

test "the first garden is drawn from its plan" {
  tab = open_tab("/")
  wait(100ms)
  scale = tab.bounding_box(css("#garden")).width / 960.0
  pond = tab.color_at(css("#garden"), 360.0 * scale, 625.0 * scale)
  lawn = tab.color_at(css("#garden"), 560.0 * scale, 625.0 * scale)
  expect pond.b > pond.g and lawn.g > lawn.b
}
