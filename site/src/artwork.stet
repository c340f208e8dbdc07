// A design with its slider and its nib, and the picture that they make.
import markup
import ./correction { Pull }
import ./design { Design }
import ./frame { half_height }
import ./ink { Side, Stroke }
import ./marks { Mark }
import ./nib { Nib, outline }
import ./words { spelling }

const margin = 300

// All that a sheet shows, and that's saved, reviewed or downloaded.
pub data Artwork { design: Design, pull: Pull, nib: Nib }

pub data SvgFile { name: Text, text: Text }

pub fn Artwork.title(self) -> Text {
  words.title(spelling(@design.words.upright), spelling(@design.words.turned))
}

pub fn Artwork.strokes(self) -> List<Stroke> { @design.strokes(@pull) }
pub fn Artwork.doubtful(self, side: Side) -> List<Mark> { marks.doubtful(@design, @pull, side) }

pub fn Artwork.reads_well(self) -> Bool {
  claim if result { @has_no_doubts() }

  @doubtful(:upright).is_empty() and @doubtful(:turned).is_empty()
}

pub spec fn Artwork.has_no_doubts(self) -> Bool {
  every i, tile in @design.tiles {
    tile.corrections.at(@pull).reading.score(:upright) >= 750
      and tile.corrections.at(@pull).reading.score(:turned) >= 750
      and @design.lies_between_neighbors(i)
  }
}

pub fn Artwork.file(self) -> SvgFile {
  name = "{spelling(@design.words.upright)}-{spelling(@design.words.turned)}.svg"
  SvgFile { name, text: svg_file(@title(), @strokes(), @nib) }
}

// The box is centered on the origin, so the picture stays in it when it's turned.
pub fn view_box(strokes: [Stroke], least_half_width: Int = 0) -> Text {
  points = strokes.flatten()
  across = max(points.map(point => point.x.abs()).max() else 0, least_half_width) + margin
  down = max(points.map(point => point.y.abs()).max() else 0, half_height - margin) + margin
  "{-across} {-down} {2 * across} {2 * down}"
}

fn svg_file(title: Str, strokes: [Stroke], nib: Nib) -> Text {
  var paths = List<Html>()
  for stroke in strokes { paths.push("<path d=\"{outline(stroke, nib)}\"/>") }
  file: Html = """
    <svg xmlns="http://www.w3.org/2000/svg" viewBox="{view_box(strokes)}">
    <title>{title}</title>
    <g fill="#1f1b2b" stroke="#1f1b2b" stroke-width="{nib.thickness}" stroke-linejoin="round" stroke-linecap="round">{paths}</g>
    </svg>
    """
  file.text()
}
