import test_tabs { css, open_blank_tab, open_tab, wait }
import ./helpers { are_views_half_turn_apart, point, stroke_count, wait_for_replay }

fn at(x: i8) -> ink.Point { ink.Point { x, y: 0 } }

test "the ink is written a point at a time" {
  strokes: List<Stroke> = [[at(0), at(1)], [at(2), at(3)]]
  expect written_so_far(strokes, 0.0) == []
  expect written_so_far(strokes, 0.7) == [[at(0), at(1)], [at(2)]]
  expect written_so_far(strokes, 1.0) == strokes
}

test "both pens write the example, and the views agree all the way" with test_tabs {
  tab = open_tab("/")
  wait(1s)
  partway = stroke_count(tab)
  expect partway > 0 and tab.count(css(".pen")) == 2 and are_views_half_turn_apart(tab)
  wait_for_replay()
  finished = helpers.ink(tab, :upright)
  expect finished.size > partway and tab.count(css(".pen")) == 0

  tab.click("Replay")
  wait(1s)
  expect stroke_count(tab) < finished.size
  wait_for_replay()
  expect helpers.ink(tab, :upright) == finished
}

test "putting the pen down ends a replay, and loses none of the ink" with test_tabs {
  tab = open_tab("/")
  wait_for_replay()
  all = stroke_count(tab)
  tab.click("Replay")
  point(tab, :upright, 3000, 0)
  tab.pointer_down()
  expect stroke_count(tab) == all + 1
}

test "someone who asks for less motion sees the ink at once" with test_tabs {
  tab = open_blank_tab()
  tab.set_reduced_motion(true)
  tab.visit("/")
  expect stroke_count(tab) >= 4 and tab.count(css(".pen")) == 0
}
