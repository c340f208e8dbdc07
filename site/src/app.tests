import test_tabs { css, open_tab }
import ./helpers { are_views_half_turn_apart, drag, ink, passes, point, stroke_count }

with test_tabs

test "the second pen writes the same stroke upside down, while it's being drawn" {
  tab = open_tab("/")
  point(tab, :upright, -1900, -400)
  tab.pointer_down()
  point(tab, :upright, -1500, 300)
  expect passes(ink(tab, :upright)[0], -1900, -400) and passes(ink(tab, :turned)[0], 1500, -300)
  expect are_views_half_turn_apart(tab) and tab.count(css(".pen")) == 2

  tab.pointer_up()
  expect stroke_count(tab) == 1 and are_views_half_turn_apart(tab)
}

test "the turned view can be drawn on too" {
  tab = open_tab("/")
  drag(tab, :turned, [(3000, 900), (3500, 900)])
  expect passes(ink(tab, :turned)[0], 3000, 900) and passes(ink(tab, :upright)[0], -3500, -900)
}

test "a click leaves a dot, and a pointer that's only passing leaves nothing" {
  tab = open_tab("/")
  drag(tab, :upright, [(0, -900)])
  point(tab, :upright, 700, 0)
  expect stroke_count(tab) == 1 and not passes(ink(tab, :upright)[0], 700, 0)
}
