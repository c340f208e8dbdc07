// The design that's being worked on, and the settings that go with it.
import ./correction { Pull }
import ./design { Design }
import ./ink { Point }
import ./nib { Nib }
import ./words { Words }

pub var design = Design(Words { upright: [:a, :w, :a, :y], turned: [:h, :o, :m, :e] }, [])
pub var pull: Pull = 6
pub var nib = Nib.broad
pub var selected = 0

pub fn draw(stroke: [Point]) { @design.draw(stroke) }
pub fn set_pull(pull: Pull) { @pull = pull }
pub fn select(tile: Int) { @selected = tile }
