// The design that's being worked on, and the settings that go with it.
import ./correction { Pull }
import ./design { Design }
import ./ink { Point }
import ./nib { Nib }
import ./planner { plans_for }
import ./words { Words }

pub var design = Design(Words { upright: [:a, :w, :a, :y], turned: [:h, :o, :m, :e] }, [])
pub var pull: Pull = 6
pub var nib = Nib.broad
pub var selected = 0

pub fn draw(stroke: [Point]) { @design.draw(stroke) }

pub fn set_words(words: Words) {
  if words == @design.words { return }
  @design = Design(words, plans_for(words)[0], spare: @design.tiles)
  @selected = 0
}

pub fn show_example(words: Words) {
  @design = Design(words, plans_for(words)[0])
  @design.sketch_the_rest()
  @selected = 0
}

pub fn set_pull(pull: Pull) { @pull = pull }
pub fn select(tile: Int) { @selected = tile }
