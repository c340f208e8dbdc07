// Steps and questions that the page tests share.
import test_tabs { BrowserTab, css, open_blank_tab, open_tab, wait }
import ./ink { Side }
import ./outlines { Corner, Outline, corners, numbers }

// Opens the page, and clears the example that it starts with.
pub fn open_blank_sheet() -> BrowserTab {
  tab = open_tab("/")
  tab.click("Clear the ink")
  tab
}

// Moves the pointer to a point in a view, in the units of that view's own drawing.
pub fn point(tab: BrowserTab, side: Side, x: Int, y: Int) {
  tab.point_at(css(".{side.name} .paper"), F64(x), F64(y))
}

pub fn drag(tab: BrowserTab, side: Side, path: [(Int, Int)]) {
  begin_drag(tab, side, path)
  tab.pointer_up()
}

pub fn stroke_count(tab: BrowserTab, side: Side = :upright) -> Int {
  tab.count(css(".{side.name} .paper .ink path"))
}

// The outline of each stroke in a picture.
pub fn ink_in(tab: BrowserTab, picture: Str) -> List<Outline> {
  List.filled_by(tab.count(css("{picture} .ink path")), i => {
    Outline(tab.attribute(css("{picture} .ink path:nth-child({i + 1})"), "d") else "")
  })
}

pub fn ink(tab: BrowserTab, side: Side) -> List<Outline> { ink_in(tab, ".{side.name} .paper") }

pub fn are_views_half_turn_apart(tab: BrowserTab) -> Bool {
  (upright, turned) = (ink(tab, :upright), ink(tab, :turned))
  upright.size == turned.size
    and every i in 0..upright.size { turned[i].is_half_turn_of(upright[i]) }
}

// Each letter of a word with its score, as in "a 96%".
pub fn scores(tab: BrowserTab, side: Side) -> List<Text> { tab.texts(css(".{side.name} .score")) }

pub fn percent_of(tab: BrowserTab, side: Side, letter: Int) -> Int {
  scores(tab, side)[letter][2..].replace("%", "").to_int() else panic("that letter has no score")
}

// Where the dotted lines between the pairings are, in the upright view.
pub fn edges(tab: BrowserTab) -> List<Int> {
  List.filled_by(tab.count(css(".upright .edge")), i => {
    path = tab.attribute(css(".upright .edge:nth-child({i + 3})"), "d") else ""
    numbers(path.cut(' ').0)[0]
  })
}

// Draws in a pairing, from points that are measured from its middle.
pub fn draw_in(tab: BrowserTab, pairing: Int, path: [(Int, Int)]) {
  lines = edges(tab)
  center = (lines[pairing] + lines[pairing + 1]) / 2
  drag(tab, :upright, path.map(((x, y)) => (center + x, y)))
}

// A w that's too short and too angular, and floats above the baseline.
pub const clumsy_w = [
  (-480, -430), (-430, 250), (-230, 330), (0, 120), (0, -400), (10, 200), (250, 330), (480, 200),
  (500, -400),
]

// The corners of a plain z, just as its guide has them.
pub fn z_corners(center: Int = 0) -> List<Corner> {
  [(center - 320, -500), (center + 320, -500), (center - 320, 500), (center + 320, 500)]
}

pub fn pair(tab: BrowserTab, first: Str, second: Str) {
  tab.type("First word", first)
  tab.type("Second word", second)
  tab.click("Pair the letters")
}

// The two words, as the letters under the views spell them.
pub fn words_shown(tab: BrowserTab) -> Text {
  Side.all.map(side => tab.texts(css(".{side.name} .score b")).join("")).join("/")
}

pub fn set_pull(tab: BrowserTab, notch: Int) { tab.type("Pull toward a compromise", "{notch}") }

// The nib and the slider's notch.
pub fn settings(tab: BrowserTab) -> (Text, Text) {
  (tab.value("Nib"), tab.value("Pull toward a compromise"))
}

// A blank sheet for two words, with the slider at nothing.
pub fn open_words(first: Str, second: Str) -> BrowserTab {
  tab = open_blank_sheet()
  pair(tab, first, second)
  set_pull(tab, 0)
  tab
}

// Draws over the upright word's guide, so far below it, and returns the guide's strokes.
pub fn trace_guide(tab: BrowserTab, down: Int = 0) -> List<List<Corner>> {
  guide = lines_of(tab, ".upright .guide.of-upright")
  for stroke in guide { drag(tab, :upright, stroke.map(((x, y)) => (x, y + down))) }
  guide
}

// The strokes of a centerline, which repeats the first point of each.
pub fn lines_of(tab: BrowserTab, selector: Str) -> List<List<Corner>> {
  path = tab.attribute(css(selector), "d") else panic("that isn't a path")
  path.split('M').list()[1..].map(stroke => copy corners(stroke)[1..])
}

// The scores of the upright word's letters, and then those of the turned one's.
pub fn percents(tab: BrowserTab) -> List<Int> {
  tab.texts(css(".score span")).map(score => {
    score.replace("%", "").to_int() else panic("that letter has no score")
  })
}

// The pairings that both views mark as held, counting from 0.
pub fn held(tab: BrowserTab) -> List<Int> {
  lines = edges(tab)
  marked = Side.all.map(side => range_of(lines.size - 1).filter(i => {
    left = if side == :upright { lines[i] } else { -lines[i + 1] }
    tab.count(css(".{side.name} .paper .held rect[x=\"{left + 20}\"]")) == 1
  }))

  if marked[0] != marked[1] or tab.count(css(".held")) != 2 * marked[0].size {
    panic("the views' marks aren't on the same pairings")
  }

  marked[0]
}

fn range_of(size: Int) -> List<Int> { List.filled_by(size, i => i) }

// The path of each stroke's pen in a view, before any correction. A held one is shown just so.
pub fn paths(tab: BrowserTab, side: Side = :upright) -> List<List<Corner>> {
  lines_of(tab, ".{side.name} .as-drawn")
}

// This is to within a pixel, which is about nine units wide.
pub fn is_near(place: Corner, x: Int, y: Int) -> Bool {
  (place.0 - x).abs() <= 10 and (place.1 - y).abs() <= 10
}

// Presses and drags the pointer, and leaves it pressed.
pub fn begin_drag(tab: BrowserTab, side: Side, path: [(Int, Int)]) {
  for i, (x, y) in path {
    point(tab, side, x, y)
    if i == 0 { tab.pointer_down() }
  }
}

// Pairs love with hate, with a nib and a notch that a first visit doesn't have.
pub fn start_love_hate(tab: BrowserTab) {
  pair(tab, "love", "hate")
  tab.type("Nib", "Brush")
  set_pull(tab, 2)
}

// This gives 10 strokes, of which "Clear this one" leaves 7.
pub fn sketch_love_hate(tab: BrowserTab) {
  pair(tab, "love", "hate")
  tab.click("Sketch the rest")
}

// The page replays the ink as it opens, and after an example or "Sketch the rest".
pub fn wait_for_replay() { wait(3s) }

// A toast, such as the one after a save, goes by itself.
pub fn wait_for_toast() { wait(6s) }

// Saves the sheet's design in the gallery. Name the button to check the review's verdict too.
pub fn save(tab: BrowserTab, button: Str = css(".review .primary")) {
  tab.click("Check and save")
  tab.click(button)
}

// An o that's only a dot, as the gallery has always written it. Its card shows another dot.
pub const dot_record = `{"design":{"upright":"o","turned":"o","tiles":[{"shape":"one_to_one","upright_forms":[0],"turned_forms":[0],"drawn":[[0,0]]}],"pull":0,"nib":"fine"},"finished":[[70,70]],"saved_at":"2027-01-01T09:00:00Z"}`

// The words on the sheet and how many strokes it has, as in "love/hate: 10".
pub fn sheet(tab: BrowserTab) -> Text {
  wait_for_replay()
  "{words_shown(tab)}: {stroke_count(tab)}"
}

// The title of each card in a list, which is ".gallery" or ".drafts".
pub fn titles(tab: BrowserTab, list: Str) -> List<Text> { tab.texts(css("{list} h3")) }

// Each card's title and how many strokes it has, as in "love / hate: 10".
pub fn cards(tab: BrowserTab, list: Str) -> List<Text> {
  names = titles(tab, list)
  List.filled_by(names.size, i => {
    "{names[i]}: {tab.count(css("{list} li:nth-child({i + 1}) .ink path"))}"
  })
}

// A browser's Duplicate opens the page with a copy of the tab's session storage.
pub fn duplicate(tab: BrowserTab) -> BrowserTab {
  twin = unloaded_copy(tab)
  twin.visit("/")
  twin
}

pub fn unloaded_copy(tab: BrowserTab) -> BrowserTab {
  twin = open_blank_tab()
  for key in tab.stored_keys(:session) { twin.store(:session, key, tab.stored(:session, key)) }
  twin
}

pub type Change = ink | pull | nib

// Each call leaves the work different from how it was.
pub fn make(tab: BrowserTab, change: Change) {
  match change {
    :ink => tab.click(css(".actions button:enabled"))
    :pull => tab.press_in("Pull toward a compromise", "left")
    :nib => tab.type("Nib", if tab.value("Nib") == "brush" { "Fine liner" } else { "Brush" })
  }
}

pub fn scores_and_settings(tab: BrowserTab) -> (List<Text>, Text, Text) {
  (scores(tab, :upright), tab.value("Pull toward a compromise"), tab.value("Nib"))
}
