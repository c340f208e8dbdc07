// One pairing's place on the sheet, with its guides and its ink.
import ./compromise { compromise }
import ./correction { Corrections, Pull }
import ./ink { Point, Stroke, can_be_saved, map_points, narrowed }
import ./layout { Forms, Layout }
import ./pairing { Pairing }
import ./reading { Reading, read_ink }
import ./sketch { sketch }

pub type Tile {
  pub readonly pairing: Pairing,
  pub readonly corrections: Corrections,
  pub readonly is_held: Bool,
}
  // The ink is judged against this pairing's own letters.
  claim @corrections.layout.is_for(@pairing)
  // The rest of a tile follows from its letters, their forms, what was drawn and its hold.
  claim @corrections.layout == Layout(@pairing, @corrections.layout.forms())
  claim @corrections == corrected(@corrections.layout, @corrections.drawn(), @is_held)
  claim can_be_saved(@corrections.drawn())
  // A held tile has ink, and the slider leaves it alone.
  claim if @is_held {
    not @corrections.drawn().is_empty() and @corrections.change_nothing()
  }

// `drawn` is centered on the origin, as the layout is.
pub fn Tile.new(
  pairing: Pairing,
  forms: Forms,
  drawn: [Stroke] = [],
  is_held: Bool = false,
) -> Tile {
  require can_be_saved(drawn)  // A pen can't reach far enough to break this.
  claim result.pairing == pairing and result.drawn() == drawn
  claim result.layout() == Layout(pairing, forms)
  claim result.is_held == (is_held and not drawn.is_empty())

  layout = Layout(pairing, forms)
  holds_ink = is_held and not drawn.is_empty()
  Tile { pairing, corrections: corrected(layout, drawn, holds_ink), is_held: holds_ink }
}

fn corrected(layout: Layout, drawn: [Stroke], is_held: Bool) -> Corrections {
  if is_held { return Corrections.withheld(layout, drawn) }
  Corrections(layout, drawn, compromise(layout, drawn))
}

pub fn Tile.layout(self) -> read Layout { @corrections.layout }
pub fn Tile.drawn(self) -> [Stroke] { @corrections.drawn() }
pub fn Tile.shown(self, pull: Pull) -> [Stroke] { @corrections.at(pull).strokes }
pub fn Tile.is_blank(self) -> Bool { @drawn().is_empty() }

// How the ink reads at a notch of the slider, with any `wet` strokes added to it.
pub fn Tile.reading(self, pull: Pull, wet: [Stroke]) -> Reading {
  claim result.is_of(@layout())
  claim result == read_ink(@layout(), @corrections.at(pull).strokes + wet)
  claim if wet.is_empty() { result == @corrections.at(pull).reading }

  version = @corrections.at(pull)
  if wet.is_empty() { version.reading } else { read_ink(@layout(), version.strokes + wet) }
}

pub fn Tile.is_corrected(self, pull: Pull) -> Bool { @shown(pull) != @drawn() }

pub fn Tile.with_ink(self, drawn: [Stroke]) -> Tile {
  claim result.pairing == @pairing and result.layout() == @layout() and result.drawn() == drawn
  claim result.is_held == (@is_held and not drawn.is_empty())

  Tile(@pairing, @layout().forms(), drawn, is_held: @is_held)
}

pub fn Tile.holding(self, drawn: [Stroke]) -> Tile {
  claim result.pairing == @pairing and result.layout() == @layout()
  claim result.is_held == not drawn.is_empty()
  claim every pull: Pull { result.shown(pull) == drawn }

  Tile(@pairing, @layout().forms(), drawn, is_held: true)
}

pub fn Tile.released(self) -> Tile {
  claim result.pairing == @pairing and result.layout() == @layout() and result.drawn() == @drawn()
  claim not result.is_held

  Tile(@pairing, @layout().forms(), @drawn())
}

pub fn Tile.sketched(self) -> Tile { @with_ink(sketch(@layout()).strokes) }

// A sketch that hasn't been touched or held is made again for the new forms. Any other ink is
// stretched to the tile's new width, which keeps it joined to its neighbors.
pub fn Tile.with_forms(self, forms: Forms) -> Tile {
  claim result.pairing == @pairing and result.layout() == Layout(@pairing, forms)
  claim result.is_held == @is_held

  // Someone's own drawing keeps every stroke and point, each at its own height.
  claim (not @is_held and @drawn() == sketch(@layout()).strokes)
    or (result.drawn().size == @drawn().size and every s, stroke in @drawn() {
      result.drawn()[s].size == stroke.size
        and every p, point in stroke { result.drawn()[s][p].y == point.y }
    })

  layout = Layout(@pairing, forms)
  if not @is_held and not @is_blank() and @drawn() == sketch(@layout()).strokes {
    return Tile(@pairing, forms, sketch(layout).strokes)
  }

  (from, to) = (@layout().half_width, layout.half_width)
  Tile(
    @pairing,
    forms,
    map_points(@drawn(), point => stretched(point, from, to)),
    is_held: @is_held,
  )
}

// A flourish beyond the tile's edge moves with that edge, and isn't stretched. One from a record
// that was edited by hand may be as far out as can be saved, and then goes no further.
fn stretched(point: Point, from_half_width: Int, to_half_width: Int) -> Point {
  inside = point.x.clamp(-from_half_width, from_half_width)
  Point { x: narrowed(inside * to_half_width / from_half_width + point.x - inside), y: point.y }
}
