// Sets a pairing's letters over each other, as the guides that its ink should follow.
import ./alphabet { Form, forms_of }
import ./ink { Point, Side, Stroke, map_points }
import ./pairing { Pairing }
import ./words { Letter }

// A letter may be squeezed or stretched this much to match what it's set against.
const least_stretch = 0.75
const most_stretch = 1.3

// The space between two letters that stand against one.
const least_gap = 170
const usual_gap = 260
const most_gap = 560

const margin = 160

// Which form each of a pairing's letters takes, as positions among that letter's forms.
pub data Forms { upright: List<Int> = [], turned: List<Int> = [] }

// One letter's place, as seen from the side that it's read from.
pub data Slot { letter: Letter, form: Int, center: Int, width: Int }

// A pairing's ink is centered on the origin, and has `half_width` of the sheet on each side of it.
pub data Layout { upright: List<Slot>, turned: List<Slot>, half_width: Int }

// A letter whose form isn't given, or doesn't exist, takes its plainest.
pub fn Layout.new(pairing: Pairing, forms: Forms) -> Layout {
  claim result.is_for(pairing)

  upright = natural_slots(pairing.upright, forms.upright)
  turned = natural_slots(pairing.turned, forms.turned)
  shared_width = (natural_width(upright) + natural_width(turned)) / 2
  (fitted_upright, fitted_turned) = (fitted(upright, shared_width), fitted(turned, shared_width))
  half_width = max(reach(fitted_upright), reach(fitted_turned)) + margin
  Layout { upright: fitted_upright, turned: fitted_turned, half_width }
}

pub spec fn Layout.is_for(self, pairing: Pairing) -> Bool {
  @upright.map(slot => slot.letter) == pairing.upright
    and @turned.map(slot => slot.letter) == pairing.turned
}

fn natural_slots(letters: [Letter], forms: [Int]) -> List<Slot> {
  List.filled_by(letters.size, i => {
    choices = forms_of(letters[i])
    wanted = forms.get(i) else 0
    form = if 0 <= wanted < choices.size { wanted } else { 0 }
    Slot { letter: letters[i], form, center: 0, width: choices[form].width }
  })
}

fn natural_width(slots: [Slot]) -> Int {
  slots.sum(slot => slot.width) + usual_gap * (slots.size - 1)
}

// Brings one side's letters as near to a width as they'll go, and centers them.
fn fitted(slots: [Slot], width: Int) -> List<Slot> {
  gaps = slots.size - 1
  stretch = stretch_toward(slots.sum(slot => slot.width), F64(width - usual_gap * gaps))
  widths = slots.map(slot => (F64(slot.width) * stretch).to_int_clamped(0, 5000))
  gap = (width - widths.sum()).clamp(least_gap, most_gap)
  left = -(widths.sum() + gap * gaps) / 2
  List.filled_by(slots.size, i => {
    Slot {
      ..slots[i],
      center: left + widths[..i].sum() + gap * i + widths[i] / 2,
      width: widths[i],
    }
  })
}

fn reach(slots: [Slot]) -> Int {
  slots.map(slot => slot.center.abs() + slot.width / 2).max() else 0
}

pub fn stretch_toward(natural_width: Int, width: F64) -> F64 {
  (width / F64(max(natural_width, 1))).clamp(least_stretch, most_stretch)
}

pub fn Layout.slots(self, side: Side) -> [Slot] {
  if side == :upright { @upright } else { @turned }
}

pub fn Layout.forms(self) -> Forms {
  Forms { upright: @upright.map(slot => slot.form), turned: @turned.map(slot => slot.form) }
}

// One side's skeletons, the right way up for that side.
pub fn Layout.guide(self, side: Side) -> List<Stroke> {
  @slots(side).flat_map(slot => slot.skeleton())
}

pub fn Slot.skeleton(self) -> List<Stroke> {
  form = forms_of(@letter)[@form]
  stretch = stretch_toward(form.width, F64(@width))
  map_points(
    form.strokes,
    point => Point.nearest(F64(@center) + F64(point.x) * stretch, F64(point.y)),
  )
}

// Where a letter's share of the pairing begins and ends. Two letters divide it between them.
pub fn Layout.share(self, side: Side, position: Int) -> (Int, Int) {
  [first, second] = @slots(side) else return (-@half_width, @half_width)
  divide = divide_between(first, second)
  if position == 0 { (-@half_width, divide) } else { (divide, @half_width) }
}

pub fn divide_between(first: Slot, second: Slot) -> Int {
  (first.center + first.width / 2 + second.center - second.width / 2) / 2
}
