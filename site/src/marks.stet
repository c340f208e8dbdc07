// Lines up every letter of a word with its place on the sheet and its score.
import ./correction { Pull }
import ./design { Design }
import ./ink { Side, x_seen_from }
import ./pairing { turned_letters, upright_letters }
import ./reading { LetterReading, Reading, percent }

pub type Verdict = blank | weak | clear

// `left` and `right` are as seen from the side that the letter is read from.
pub data Mark {
  tile: Int,
  left: Int,
  right: Int,
  reading: LetterReading,
  verdict: Verdict,
  is_out_of_place: Bool,
}

// `readings` has one for each tile. The marks are in the order in which the word is read.
pub fn marks(design: Design, readings: [Reading], side: Side) -> List<Mark> {
  require readings.size == design.tiles.size

  // Each letter of the word is marked once, in order, with the score that its own tile gave it.
  claim if design.is_read_by(readings) {
    result.map(mark => mark.reading.letter) == design.words.read_from(side)
  }

  claim every tile, reading in readings {
    result.filter(mark => mark.tile == tile).map(mark => mark.reading) == reading.letters(side)
  }

  claim every mark in result { 0 <= mark.tile < readings.size and mark.has_fair_verdict() }
  claim every mark in result {
    mark.is_out_of_place == not design.lies_between_neighbors(mark.tile)
  }

  spec pairings = design.tiles.map(tile => tile.pairing)
  var found = List<Mark>()
  for tile, reading in readings {
    invariant every mark in found { 0 <= mark.tile < tile and mark.has_fair_verdict() }
    invariant every done in 0..tile {
      found.filter(mark => mark.tile == done).map(mark => mark.reading)
        == readings[done].letters(side)
    }

    invariant if design.is_read_by(readings) {
      found.map(mark => mark.reading.letter)
        == if side == :upright {
          upright_letters(pairings[..tile])
        } else {
          turned_letters(pairings[..tile])
        }
    }

    own = marks_in(design, tile, reading, side)
    found = if side == :upright { found + own } else { own + found }
  }

  found
}

spec fn Mark.has_fair_verdict(self) -> Bool {
  (@verdict == :blank) == not @reading.has_ink
    and (@verdict == :clear) == (@reading.has_ink and @reading.score >= 750)
}

fn marks_in(design: Design, tile: Int, reading: Reading, side: Side) -> List<Mark> {
  claim result.map(mark => mark.reading) == reading.letters(side)
  claim every mark in result { mark.tile == tile and mark.has_fair_verdict() }
  claim every mark in result {
    mark.is_out_of_place == not design.lies_between_neighbors(tile)
  }

  is_out_of_place = design.is_out_of_place(tile)
  center = x_seen_from(side, design.center(tile))
  letters = reading.letters(side)
  List.filled_by(letters.size, position => {
    (left, right) = design.tiles[tile].layout().share(side, position)
    letter = letters[position]
    Mark {
      tile,
      left: center + left,
      right: center + right,
      reading: letter,
      verdict: verdict(letter),
      is_out_of_place,
    }
  })
}

// The letters of one word that the review lists.
pub fn doubtful(design: Design, pull: Pull, side: Side) -> List<Mark> {
  spec all = marks(design, design.readings(pull), side)
  claim result == all.filter(
    mark => not mark.reading.has_ink
      or mark.reading.score < 750
      or not design.lies_between_neighbors(mark.tile)
  )

  // The review never says that a word reads well while one of its pairings doesn't.
  claim if result.is_empty() {
    every tile in design.tiles { tile.corrections.at(pull).reading.score(side) >= 750 }
  }

  // Nor does it while a pairing's ink reaches the middle of the next.
  claim if result.is_empty() {
    every tile in 0..design.tiles.size { design.lies_between_neighbors(tile) }
  }

  readings = design.readings(pull)
  found = marks(design, readings, side)

  // Each tile has a mark, since it has a letter of each word.
  prove every i in 0..design.tiles.size { readings[i].letters(side).size > 0 }
  prove every tile in 0..design.tiles.size { found.filter(mark => mark.tile == tile).size > 0 }
  prove every tile in 0..design.tiles.size {
    any mark in found { mark.tile == tile }
  }

  found.filter(mark => mark.verdict != :clear or mark.is_out_of_place)
}

fn verdict(reading: LetterReading) -> Verdict {
  if not reading.has_ink { return :blank }
  if reading.is_weak() { :weak } else { :clear }
}

pub fn Mark.score_text(self) -> Text {
  if @verdict == :blank { "–" } else { "{percent(@reading.score)}%" }
}

pub fn Mark.remark(self) -> Text {
  if not @is_out_of_place { return @how_it_reads() }
  if @verdict == :clear { "is out of place" } else { "is out of place, and {@how_it_reads()}" }
}

fn Mark.how_it_reads(self) -> Text {
  match (@verdict, @reading.rival) {
    (:blank, _) => "isn't drawn yet"
    (:weak, some(rival)) => "looks more like “{rival.name}”"
    (:weak, none) => "is hard to read"
    (:clear, some(rival)) => "could pass for “{rival.name}”"
    (:clear, none) => "reads well"
  }
}
