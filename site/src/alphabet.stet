// The built-in letter skeletons.
//
// Ambigrams mix their cases freely, so most letters have several forms, and the capitals are as
// tall as the small letters. A half turn then takes the letters' band onto itself, and takes each
// ascender to a descender.
import ./ink { Stroke, shifted }
import ./notation { parse_strokes }
import ./words { Letter }

// A skeleton, which is centered on the origin.
pub data Form { letter: Letter, name: Text, width: Int, strokes: List<Stroke> }

const forms_by_letter: List<List<Form>> = Letter.all.map(letter => {
  skeletons.filter(row => row.0 == letter).map(row => make_form(letter, row.1, row.2))
})

// The plainest form comes first.
pub fn forms_of(letter: Letter) -> [Form] { forms_by_letter[Int(letter)] }

fn make_form(letter: Letter, name: Str, notation: Str) -> Form {
  strokes = parse_strokes(notation)
  across = strokes.flatten().map(point => point.x)
  left = across.min() else panic("a skeleton has a point")
  right = across.max() else panic("a skeleton has a point")
  Form { letter, name, width: right - left, strokes: shifted(strokes, -(left + right) / 2) }
}

const left_bowl = "M 68,84 C 44,114 0,100 0,48 C 0,-6 48,-12 68,26"
const right_bowl = "M 0,74 C 20,112 68,106 68,52 C 68,0 24,-14 0,16"
const ring = "M 37,100 C 12,100 0,76 0,50 C 0,24 12,0 37,0 C 62,0 74,24 74,50 C 74,76 62,100 37,100"
const arch = "M 0,66 C 18,110 64,112 64,66 L 64,0"
const cup = "M 0,100 L 0,34 C 0,-12 46,-10 64,34"

const skeletons: List<(Letter, Text, Text)> = [
  (
    :a,
    "two-storey",
    "M 6,84 C 24,110 68,108 68,56 L 68,0 M 68,58 C 30,56 0,50 0,24 C 0,-10 50,-8 68,30",
  ),
  (:a, "round", "{left_bowl} M 68,100 L 68,0"),
  (:a, "capital", "M 0,0 L 40,100 L 80,0 M 14,34 L 66,34"),
  (:a, "arched", "M 0,0 L 0,62 C 0,112 66,112 66,62 L 66,0 M 0,44 L 66,44"),
  (:b, "small", "M 0,155 L 0,0 {right_bowl}"),
  (:b, "curled", "M 56,146 C 20,170 0,130 0,90 L 0,44 C 0,-16 68,-14 68,50 C 68,106 20,112 0,70"),
  (:b, "capital", "M 0,100 L 0,0 M 0,100 L 28,100 C 68,100 68,54 22,53 C 76,54 76,0 30,0 L 0,0"),
  (:c, "small", "M 66,82 C 46,114 0,102 0,50 C 0,-2 46,-14 68,20"),
  (:c, "hooked", "M 58,64 C 80,108 0,122 0,50 C 0,-2 46,-14 68,24"),
  (:d, "small", "{left_bowl} M 68,155 L 68,0"),
  (:d, "uncial", "M 8,142 C 50,128 72,96 72,52 C 72,-16 0,-16 0,46 C 0,90 36,108 62,92"),
  (:d, "capital", "M 0,100 L 0,0 M 0,100 L 22,100 C 88,100 88,0 22,0 L 0,0"),
  (:e, "small", "M 0,44 C 38,44 68,50 68,74 C 68,112 0,112 0,50 C 0,-6 44,-12 66,18"),
  (
    :e,
    "curly",
    "M 62,86 C 42,112 4,100 4,76 C 4,60 20,53 42,53 M 42,53 C 14,53 0,42 0,26 C 0,-4 44,-10 66,18",
  ),
  (:e, "capital", "M 60,100 L 0,100 L 0,0 L 60,0 M 0,52 L 48,52"),
  (:e, "uncial", "M 66,84 C 46,112 0,102 0,50 C 0,-2 46,-12 66,16 M 0,50 L 54,50"),
  (:f, "small", "M 60,146 C 40,166 20,152 20,116 L 20,0 M 0,92 L 52,92"),
  (:f, "italic", "M 66,146 C 48,166 33,152 33,116 L 33,-16 C 33,-52 18,-66 0,-46 M 8,76 L 62,76"),
  (:f, "capital", "M 60,100 L 0,100 L 0,0 M 0,50 L 46,50"),
  (:g, "small", "{left_bowl} M 68,100 L 68,0 C 68,-62 24,-66 4,-40"),
  (:g, "capital", "M 68,84 C 46,112 0,102 0,50 C 0,-12 72,-14 72,44 L 38,44"),
  (:h, "small", "M 0,155 L 0,0 {arch}"),
  (:h, "curled", "M 58,142 C 36,168 0,160 0,100 L 0,0 {arch}"),
  (:h, "capital", "M 0,100 L 0,0 M 66,100 L 66,0 M 0,50 L 66,50"),
  (:i, "dotted", "M 0,100 L 0,0 M 0,136"),
  (:i, "tailed", "M 0,88 L 16,100 L 16,18 C 16,-4 28,-2 38,10 M 16,136"),
  (:i, "capital", "M 20,100 L 20,0 M 0,100 L 40,100 M 0,0 L 40,0"),
  (:j, "dotted", "M 36,100 L 36,-16 C 36,-52 18,-66 0,-46 M 36,136"),
  (:j, "capital", "M 50,100 L 50,34 C 50,-8 8,-10 0,22"),
  (:k, "small", "M 0,155 L 0,0 M 58,100 L 0,44 M 18,60 L 64,0"),
  (:k, "looped", "M 0,155 L 0,0 M 0,68 C 26,120 84,96 50,62 C 38,50 20,48 14,48 L 64,0"),
  (:k, "capital", "M 0,100 L 0,0 M 62,100 L 2,50 L 66,0"),
  (:l, "small", "M 0,155 L 0,0"),
  (:l, "tailed", "M 0,155 L 0,26 C 0,-4 20,-6 36,10"),
  (:l, "looped", "M 0,20 C 50,70 56,155 30,155 C 8,155 10,70 16,30 C 20,-4 42,-6 56,16"),
  (:l, "capital", "M 0,100 L 0,0 L 54,0"),
  (
    :m,
    "small",
    "M 0,100 L 0,0 M 0,68 C 16,110 56,112 56,68 L 56,0 M 56,68 C 72,110 112,112 112,68 L 112,0",
  ),
  (
    :m,
    "uncial",
    "M 16,0 C -14,40 0,100 30,100 C 46,100 56,86 56,66 L 56,0 M 56,66 C 56,86 66,100 82,100 C 112,100 126,40 96,0",
  ),
  (:m, "capital", "M 0,0 L 8,100 L 50,16 L 92,100 L 100,0"),
  (:n, "small", "M 0,100 L 0,0 {arch}"),
  (:n, "arched", "M 0,0 L 0,62 C 0,112 66,112 66,62 L 66,0"),
  (:n, "capital", "M 0,0 L 0,100 L 68,0 L 68,100"),
  (:o, "round", "{ring}"),
  (:o, "looped", "{ring} M 37,100 C 22,76 52,56 88,78"),
  (:p, "small", "M 0,100 L 0,-55 {right_bowl}"),
  (:p, "capital", "M 0,100 L 0,0 M 0,100 L 26,100 C 76,100 76,42 26,42 L 0,42"),
  (:q, "small", "{left_bowl} M 68,100 L 68,-55"),
  (:q, "capital", "{ring} M 38,26 C 54,0 64,-18 84,-20"),
  (:r, "small", "M 0,100 L 0,0 M 0,62 C 14,100 36,108 54,90"),
  (:r, "footed", "M 0,90 L 16,100 L 16,0 M 16,66 C 28,100 48,108 64,90 M 0,0 L 40,0"),
  (:r, "capital", "M 0,100 L 0,0 M 0,100 L 26,100 C 72,100 72,46 26,46 L 0,46 M 26,46 L 66,0"),
  (:s, "small", "M 60,86 C 44,108 2,104 2,76 C 2,48 60,52 60,24 C 60,-4 18,-8 2,14"),
  (:s, "angular", "M 58,84 L 34,100 L 2,72 L 60,28 L 28,0 L 4,16"),
  (:t, "small", "M 18,134 L 18,26 C 18,-4 40,-6 56,10 M 0,94 L 52,94"),
  (:t, "crossed", "M 27,130 L 27,-10 M 0,80 L 54,80"),
  (:t, "capital", "M 0,100 L 72,100 M 36,100 L 36,0"),
  (:t, "uncial", "M 0,100 L 72,100 M 42,100 C 4,74 2,0 40,0 C 52,0 62,6 70,20"),
  (:u, "small", "{cup} M 64,100 L 64,0"),
  (:u, "capital", "M 0,100 L 0,38 C 0,-12 66,-12 66,38 L 66,100"),
  (:v, "pointed", "M 0,100 L 38,0 L 76,100"),
  (:v, "script", "M 0,92 L 12,100 L 14,20 L 32,0 C 62,24 76,64 62,100"),
  (:w, "pointed", "M 0,100 L 24,0 L 54,86 L 84,0 L 108,100"),
  (
    :w,
    "round",
    "M 0,100 L 0,32 C 0,-12 46,-10 56,32 M 56,100 L 56,32 C 56,-12 112,-14 112,44 L 112,100",
  ),
  (:x, "straight", "M 0,100 L 70,0 M 70,100 L 0,0"),
  (:x, "script", "M 0,92 C 48,126 52,-24 0,8 M 76,92 C 28,126 24,-24 76,8"),
  (:y, "pointed", "M 0,100 L 38,2 M 72,100 L 30,-20 C 22,-46 14,-58 0,-52"),
  (:y, "round", "{cup} M 64,100 L 64,0 C 64,-60 28,-68 6,-42"),
  (:y, "capital", "M 0,100 L 35,46 L 70,100 M 35,46 L 35,0"),
  (:z, "plain", "M 0,100 L 64,100 L 0,0 L 64,0"),
  (:z, "barred", "M 0,100 L 64,100 L 0,0 L 64,0 M 10,50 L 54,50"),
]
