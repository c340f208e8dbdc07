// The five tools, with a mouse and with fingers, as the page shows them.
import test_tabs { BrowserTab, css, open_tab }
import ./helpers {
  are_views_half_turn_apart, begin_drag, drag, edges, held, ink, is_near, lines_of,
  open_blank_sheet, open_words, paths, percents, point, scores, set_pull, stroke_count, trace_guide,
  wait_for_replay,
}
import ./opening { opening_design }

with test_tabs

test "the second pen writes the same stroke upside down, while it's being drawn" {
  tab = open_blank_sheet()
  point(tab, :upright, -1900, -400)
  tab.pointer_down()
  point(tab, :upright, -1500, 300)
  expect ink(tab, :upright)[0].passes(-1900, -400) and ink(tab, :turned)[0].passes(1500, -300)
  expect are_views_half_turn_apart(tab) and tab.count(css(".pen")) == 2

  tab.pointer_up()
  expect stroke_count(tab) == 1 and are_views_half_turn_apart(tab)
}

test "the turned view can be drawn on too" {
  tab = open_blank_sheet()
  drag(tab, :turned, [(3000, 900), (3500, 900)])
  expect ink(tab, :turned)[0].passes(3000, 900) and ink(tab, :upright)[0].passes(-3500, -900)
}

test "a click leaves a dot, and a pointer that's only passing leaves nothing" {
  tab = open_blank_sheet()
  drag(tab, :upright, [(0, -900)])
  point(tab, :upright, 700, 0)
  expect stroke_count(tab) == 1 and not ink(tab, :upright)[0].passes(700, 0)
}

test "one sweep of the eraser takes the strokes that it crosses, as one step" {
  tab = open_blank_sheet()
  for x in [2800, 3200, 3800] { drag(tab, :upright, [(x, -300), (x, 300)]) }
  tab.press("e")
  drag(tab, :turned, [(-2600, 0), (-3400, 0)])
  expect stroke_count(tab) == 1 and ink(tab, :upright)[0].passes(3800, 0)

  // A sweep that touches nothing isn't a step.
  drag(tab, :upright, [(0, 0), (500, 0)])
  tab.click("Undo")
  expect stroke_count(tab) == 3
}

test "Escape drops a stroke that's under way, and other keys wait for it" {
  tab = open_blank_sheet()
  drag(tab, :upright, [(3000, 0)])
  before = ink(tab, :upright)
  point(tab, :upright, 0, 0)
  tab.pointer_down()
  point(tab, :upright, 300, 300)
  tab.press("ctrl+z")
  expect stroke_count(tab) == 2
  tab.press("escape")
  point(tab, :upright, 600, 300)
  tab.pointer_up()
  expect ink(tab, :upright) == before
}

test "a second finger doesn't disturb a stroke, and a canceled touch leaves nothing" {
  tab = open_blank_sheet()
  paper = css(".upright .paper")
  tab.finger_down(paper, 3000.0, -400.0)
  tab.finger_down(paper, -3000.0, 0.0, finger: 2)
  tab.finger_move(paper, -3000.0, 400.0, finger: 2)
  tab.finger_up(finger: 2)
  tab.finger_move(paper, 3000.0, 400.0)
  tab.finger_up()
  [stroke] = ink(tab, :upright) else panic("there's one stroke")
  expect stroke.passes(3000, 400) and stroke.corners().all(corner => corner.0 > 2800)

  tab.finger_down(paper, 0.0, 0.0)
  tab.finger_move(paper, 0.0, 400.0)
  tab.cancel_touch()
  expect stroke_count(tab) == 1
}

test "a mouse takes over from a resting finger, and only its line is added" {
  tab = open_blank_sheet()
  paper = css(".upright .paper")
  tab.finger_down(paper, -3000.0, -400.0)
  tab.finger_move(paper, -3000.0, 400.0)
  drag(tab, :upright, [(3000, -400), (3000, 400)])
  tab.finger_up()
  expect stroke_count(tab) == 1 and ink(tab, :upright)[0].passes(3000, 400)
  expect ink(tab, :upright)[0].corners().all(corner => corner.0 > 2800)

  tab.click("Undo")
  expect stroke_count(tab) == 0
}

// A finger comes down before the mouse or after it, and leaves during the mouse's stroke or after
// it.
table Rest        | comes_first: Bool | leaves_first: Bool {
  around          | true              | false
  before_and_into | true              | true
  inside          | false             | true
  into_and_after  | false             | false
}

test "with either tool, the mouse does just what it would alone, whatever a finger does" {
  set_time_limit(120s)
  tab = open_blank_sheet()
  for x in [-3000, 3000] { drag(tab, :upright, [(x, 0)]) }
  dots = ink(tab, :upright)
  tab.click(each("Pen", "Eraser"))
  drag(tab, :upright, [(3000, -400), (3000, 0), (3000, 400)])
  alone = ink(tab, :upright)
  tab.click("Undo")
  expect alone != dots

  // The finger goes over the first dot, and the mouse over the second.
  paper = css(".turned .paper")
  for rest in Rest.all {
    if rest.comes_first {
      tab.finger_down(paper, 3000.0, -400.0)
      tab.finger_move(paper, 3000.0, 100.0)
    }

    point(tab, :upright, 3000, -400)
    tab.pointer_down()
    if not rest.comes_first { tab.finger_down(paper, 3000.0, -400.0) }
    point(tab, :upright, 3000, 0)
    tab.finger_move(paper, 3000.0, 400.0)
    if rest.leaves_first { tab.finger_up() }
    point(tab, :upright, 3000, 400)
    tab.pointer_up()
    if not rest.leaves_first {
      tab.finger_move(paper, 3000.0, -400.0)
      tab.finger_up()
    }

    expect ink(tab, :upright) == alone
    tab.click("Undo")
    expect ink(tab, :upright) == dots
  }
}

test "a mouse that presses a button also drops a finger's stroke" {
  tab = open_blank_sheet()
  tab.finger_down(css(".upright .paper"), -3000.0, -400.0)
  tab.finger_move(css(".upright .paper"), -3000.0, 400.0)
  expect stroke_count(tab) == 1
  tab.click("Eraser")
  tab.finger_up()
  expect stroke_count(tab) == 0
}

// An l against an l, with a line down its middle.
fn open_stem() -> BrowserTab {
  tab = open_words("l", "l")
  drag(tab, :upright, [(0, -1000), (0, 1000)])
  tab
}

test "a z that's moved onto its guide scores in full, and no notch changes it" {
  set_time_limit(120s)
  tab = open_words("z", "z")
  tab.click(css(".letter.upright [aria-label=\"plain z\"]"))
  _ = trace_guide(tab, down: -400)
  too_high = ink(tab, :upright)
  expect percents(tab).all(score => score < 20)

  tab.press("m")
  begin_drag(tab, :upright, [(0, -900), (0, -500)])
  shown = ink(tab, :upright)
  expect percents(tab) == [100, 100] and are_views_half_turn_apart(tab)
  tab.pointer_up()
  for notch in reverse 0..=10 {
    set_pull(tab, notch)
    expect ink(tab, :upright) == shown and percents(tab) == [100, 100]
  }

  expect held(tab) == [0] and tab.count(css(".drafts li")) == 1
  tab.click("Undo")
  expect ink(tab, :upright) == too_high and held(tab) == []
  set_pull(tab, 9)
  expect percents(tab).all(score => score > 80)
}

test "a line that's bent in the turned view bends the other way in the upright one" {
  set_time_limit(120s)
  tab = open_stem()
  stem = paths(tab)[0]
  tab.press("b")
  begin_drag(tab, :turned, [(0, 0), (300, 0)])
  shown = ink(tab, :upright)
  expect are_views_half_turn_apart(tab)
  tab.pointer_up()
  curve = paths(tab)[0]
  tip = curve.min_by(place => place.0) else panic("it has points")
  expect (tip.0 + 300).abs() <= 10 and curve.any(place => is_near(place, -300, 0))
  expect curve.filter(place => place.1.abs() >= 520) == stem.filter(place => place.1.abs() >= 520)
  expect curve.all(place => place.1.abs() < 500 or place.0 == stem[0].0)
  expect ink(tab, :upright) == shown and held(tab) == [0]

  tab.click("Undo")
  drag(tab, :turned, [(0, 0), (2000, 0)])
  stretched = paths(tab)[0]
  tab.press("e")
  for x in [-300, -1000, -1500, -1990] {
    on_it = stretched.min_by(place => (place.0 - x).abs()) else panic("it has points")
    drag(tab, :upright, [(x, on_it.1)])
    expect stroke_count(tab) == 0
    tab.click("Undo")
  }
}

test "a traced o that's bent where its ends meet stays closed" {
  set_time_limit(120s)
  tab = open_words("o", "o")
  _ = trace_guide(tab)
  tab.click("Bend")
  drag(tab, :upright, [(0, -500), (100, -800)])
  [ring] = paths(tab) else panic("there's one stroke")
  expect ring.first() == ring.last() and is_near(ring[0], 100, -800)
}

test "moving the bowl of the example's a leaves every other stroke as it was shown" {
  set_time_limit(120s)
  tab = open_tab("/")
  wait_for_replay()
  (before, grip) = (ink(tab, :upright), opening_design().strokes(9)[1][20])
  tab.click("Move")
  drag(tab, :upright, [(grip.x, grip.y), (grip.x, grip.y - 200)])
  after = ink(tab, :upright)
  expect after[0] == before[0] and after[2..] == before[2..] and held(tab) == [0]
  expect after[1].corners().size == before[1].corners().size
  for i, (x, y) in before[1].corners() { expect is_near(after[1].corners()[i], x, y - 200) }

  set_pull(tab, 0)
  expect ink(tab, :upright)[..2] == after[..2] and percents(tab)[1..7] == [75, 91, 56, 57, 86, 67]
  tab.click("Undo")
  expect percents(tab) == [86, 75, 91, 56, 57, 86, 67, 83]
}

test "a stem that's too tall is trimmed to size, and a press lower down splits it" {
  set_time_limit(120s)
  tab = open_words("n", "u")
  tab.click("small n")
  [stem, arch] = lines_of(tab, ".upright .guide.of-upright") else panic("an n has two strokes")
  x = stem[0].0
  drag(tab, :upright, [(x, -1050), (x, 500)])
  drag(tab, :upright, arch)
  drawn = ink(tab, :upright)
  expect tab.count(css(".score.is-weak")) == 2

  tab.press("t")
  begin_drag(tab, :upright, [(x, -1050), (x, -800), (x, -610)])
  shown = ink(tab, :upright)
  expect tab.has_text(css("#gain"), "{percents(tab).min() else 0}%, and the slider leaves it alone")
  expect tab.has_text(css("#corrected"), "1 pairing is held.")
  expect percents(tab).all(score => score >= 95) and are_views_half_turn_apart(tab)
  tab.pointer_up()
  expect ink(tab, :upright) == shown and shown[1] == drawn[1] and held(tab) == [0]
  expect is_near(paths(tab)[0][0], x, -500)

  drag(tab, :upright, [(x, 200)])
  expect stroke_count(tab) == 3
  for _ in 0..2 { tab.click("Undo") }
  expect ink(tab, :upright) == drawn and held(tab) == []
}

test "a line through two pairings rises unbroken, and a dot that changes pairing takes the hold" {
  set_time_limit(120s)
  tab = open_words("oo", "oo")
  middle = edges(tab)[2] / 2
  drag(tab, :upright, [(-800, 0), (800, 0)])
  tab.click("Move")
  drag(tab, :upright, [(-middle, 0), (-middle, -300)])
  [left, right] = paths(tab) else panic("there are two pieces")
  expect left.last() == right.first() and held(tab) == [0, 1]
  expect is_near(left[0], -800, -300) and is_near(right[right.size - 1], 800, -300)
  expect (left + right).all(place => place.1 == left[0].1)

  tab.click("Clear the ink")
  tab.click("Pen")
  drag(tab, :upright, [(-middle, 0)])
  tab.click("Move")
  drag(tab, :upright, [(-middle, 0), (middle, 0)])
  expect scores(tab, :upright).map(score => score.ends_with("%")) == [false, true]
  expect held(tab) == [1] and is_near(paths(tab)[0][0], middle, 0)
}

test "a move stops at the top, and a dropped or empty drag leaves it to be redone" {
  set_time_limit(120s)
  tab = open_stem()
  (drawn, stem) = (ink(tab, :upright), paths(tab)[0])
  tab.click("Move")
  drag(tab, :upright, [(0, 0), (0, -500)])
  rise = stem[0].1 + 1200
  expect (rise - 200).abs() <= 10 and paths(tab) == [stem.map(((x, y)) => (x, y - rise))]
  risen = ink(tab, :upright)
  tab.click("Undo")

  for tool in ["Move", "Bend", "Trim"] {
    tab.click(tool)
    begin_drag(tab, :upright, [(0, 0), (300, 100)])
    expect ink(tab, :upright) != drawn and are_views_half_turn_apart(tab)
    tab.press("escape")
    point(tab, :upright, 0, 400)
    tab.pointer_up()
    drag(tab, :upright, [(2000, 0), (2500, 300)])
    expect ink(tab, :upright) == drawn and held(tab) == []
  }

  tab.click("Redo")
  expect ink(tab, :upright) == risen
}

test "hovering shows, in both views, the whole stroke that would be grabbed" {
  set_time_limit(120s)
  tab = open_words("oo", "oo")
  drag(tab, :upright, [(-800, 0), (800, 0)])
  drag(tab, :upright, [(-500, 150)])
  point(tab, :upright, -500, 50)
  expect tab.count(css(".grabbed")) == 0

  tab.press(each("m", "b"))
  [line] = lines_of(tab, ".upright .grabbed") else panic("one stroke is shown")
  expect is_near(line[0], -800, 0) and is_near(line[line.size - 1], 800, 0)
  expect lines_of(tab, ".turned .grabbed") == [line.map(((x, y)) => (-x, -y))]
  point(tab, :turned, 500, -100)
  expect lines_of(tab, ".upright .grabbed") == [paths(tab)[1]]
  point(tab, :upright, -500, -130)
  expect tab.count(css(".grabbed")) == 0
}

test "a finger can reshape ink, which a second finger doesn't disturb, and a mouse drops" {
  set_time_limit(120s)
  tab = open_stem()
  (drawn, paper) = (ink(tab, :upright), css(".upright .paper"))
  tab.click(each("Move", "Bend", "Trim"))
  tab.finger_down(paper, 0.0, 0.0)
  tab.finger_move(paper, 0.0, 100.0)
  shown = ink(tab, :upright)
  tab.finger_down(paper, 0.0, 700.0, finger: 2)
  tab.finger_move(paper, 600.0, 700.0, finger: 2)
  tab.finger_up(finger: 2)
  tab.finger_up()
  expect shown != drawn and ink(tab, :upright) == shown

  tab.click("Undo")
  tab.finger_down(paper, 0.0, 0.0)
  tab.finger_move(paper, 0.0, 100.0)
  drag(tab, :upright, [(2000, 0)])
  tab.finger_up()
  expect ink(tab, :upright) == drawn and held(tab) == []
}

test "a drag doesn't bring back ink that's cleared while it's under way" {
  tab = open_stem()
  tab.click("Move")
  begin_drag(tab, :upright, [(0, 0), (300, 0)])
  tab.focus("Clear the ink")
  tab.press("enter")
  point(tab, :upright, 400, 0)
  expect stroke_count(tab) == 0
  tab.pointer_up()
  expect stroke_count(tab) == 0
}
