// A finished design as a picture of its own.
import markup
import ./correction { Pull }
import ./design { Design }
import ./frame { half_height }
import ./ink { Side, Stroke }
import ./marks { Mark }
import ./nib { Nib, outline }
import ./saved { Saved }

const margin = 300

// All that a review or a download depends on.
pub data Artwork { design: Design, pull: Pull, nib: Nib }

pub data SvgFile { name: Text, text: Text }

// Open and a card's Download both start here. The corrections are worked out again, so the ink can
// differ from the card's picture. This is none if the record is damaged.
pub fn Artwork.from_record(record: Saved) -> Artwork? {
  Artwork { design: try record.design(), pull: record.pull, nib: record.nib }
}

// A design's card gives the file that the design itself does.
pub proof fn a_record_gives_the_same_file(artwork: Artwork) {
  claim if Saved(artwork.design, artwork.pull, artwork.nib) returns record {
    if Artwork.from_record(record) returns found {
      found is some(same) and same.file() == artwork.file()
    }
  }
}

pub fn Artwork.title(self) -> Text { Saved(@design, @pull, @nib).title() }
pub fn Artwork.strokes(self) -> List<Stroke> { @design.strokes(@pull) }
pub fn Artwork.doubtful(self, side: Side) -> List<Mark> { marks.doubtful(@design, @pull, side) }

pub fn Artwork.reads_well(self) -> Bool {
  claim if result { @has_no_doubts() }

  @doubtful(:upright).is_empty() and @doubtful(:turned).is_empty()
}

pub spec fn Artwork.has_no_doubts(self) -> Bool {
  every i, tile in @design.tiles {
    tile.corrections.at(@pull).reading.score(:upright) >= 750
      and tile.corrections.at(@pull).reading.score(:turned) >= 750
      and @design.lies_between_neighbors(i)
  }
}

pub fn Artwork.file(self) -> SvgFile {
  saved = Saved(@design, @pull, @nib)
  SvgFile { name: "{saved.upright}-{saved.turned}.svg", text: svg_file(@title(), @strokes(), @nib) }
}

// The box is centered on the origin, so the picture stays in it when it's turned.
pub fn view_box(strokes: [Stroke], least_half_width: Int = 0) -> Text {
  points = strokes.flatten()
  across = max(points.map(point => point.x.abs()).max() else 0, least_half_width) + margin
  down = max(points.map(point => point.y.abs()).max() else 0, half_height - margin) + margin
  "{-across} {-down} {2 * across} {2 * down}"
}

fn svg_file(title: Str, strokes: [Stroke], nib: Nib) -> Text {
  var paths = List<Html>()
  for stroke in strokes { paths.push("<path d=\"{outline(stroke, nib)}\"/>") }
  file: Html = """
    <svg xmlns="http://www.w3.org/2000/svg" viewBox="{view_box(strokes)}">
    <title>{title}</title>
    <g fill="#1f1b2b" stroke="#1f1b2b" stroke-width="{nib.thickness}" stroke-linejoin="round" stroke-linecap="round">{paths}</g>
    </svg>
    """
  file.text()
}
