// Lines up every letter of a word with its place on the sheet and its score.
import ./design { Design }
import ./ink { Side }
import ./reading { LetterReading, Reading, percent }

pub type Verdict = blank | weak | clear

// `left` and `right` are as seen from the side that the letter is read from.
pub data Mark { tile: Int, left: Int, right: Int, reading: LetterReading, verdict: Verdict }

// `readings` has one for each tile. The marks are in the order in which the word is read.
pub fn marks(design: Design, readings: [Reading], side: Side) -> List<Mark> {
  tiles = List.filled_by(design.tiles.size, i => i)
  (if side == :upright { tiles } else { tiles.reversed() }).flat_map(tile => {
    center = if side == :upright { design.center(tile) } else { -design.center(tile) }
    letters = readings[tile].letters(side)
    List.filled_by(letters.size, position => {
      (left, right) = design.tiles[tile].layout().share(side, position)
      reading = letters[position]
      Mark { tile, left: center + left, right: center + right, reading, verdict: verdict(reading) }
    })
  })
}

fn verdict(reading: LetterReading) -> Verdict {
  if not reading.has_ink { return :blank }
  if reading.is_weak() { :weak } else { :clear }
}

pub fn Mark.score_text(self) -> Text {
  if @verdict == :blank { "–" } else { "{percent(@reading.score)}%" }
}

pub fn Mark.remark(self) -> Text {
  match (@verdict, @reading.rival) {
    (:blank, _) => "isn't drawn yet"
    (:weak, some(rival)) => "looks more like “{rival.name}”"
    (:weak, none) => "is hard to read"
    (:clear, some(rival)) => "could pass for “{rival.name}”"
    (:clear, none) => "reads well"
  }
}
