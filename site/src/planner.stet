// Searches for the pairings and the letter forms that give two words their best chance. It only
// proposes shapes, and pairing.stet makes sure of the rule.
import ./alphabet { forms_of }
import ./ink { seen_from }
import ./layout { Forms, Layout }
import ./likeness { mismatch, samples }
import ./pairing { Pairing, Shape }
import ./sketch { sketch }
import ./words { Letter, Words }

const most_plans = 4

// Sketching is slow, so it's tried on only the forms whose guides lie closest together.
const forms_to_sketch = 4

// Two letters against one are a little harder to read than their outlines suggest.
const uneven_cost = 1.3

// A letter's plainest form is chosen unless another reads better by this much.
const plainness_cost = 30

data Plan { shapes: List<Shape>, cost: F64 }

// The most promising ways to pair the words, with the best first. There's always at least one.
pub fn plans_for(words: Words) -> List<List<Shape>> {
  var known = Map<(Int, Int), List<Plan>>()
  best_plans(words.upright, words.turned, edit known).map(plan => plan.shapes)
}

// `known` has the answers so far, by how many letters of each word are left.
fn best_plans(
  upright: [Letter],
  turned: [Letter],
  edit known: Map<(Int, Int), List<Plan>>,
) -> List<Plan> {
  if upright.is_empty() { return [Plan { shapes: [], cost: 0.0 }] }
  if known.get((upright.size, turned.size)) is some(plans) { return plans }

  var plans = List<Plan>()
  for shape in Shape.all {
    if not shape.fits(upright.size, turned.size) { continue }
    turned_left = turned.size - shape.turned
    cost = cost_of(Pairing {
      upright: copy upright[..shape.upright],
      turned: copy turned[turned_left..],
    })

    for rest in best_plans(upright[shape.upright..], turned[..turned_left], edit known) {
      plans.push(Plan { shapes: [shape] + rest.shapes, cost: cost + rest.cost })
    }
  }

  plans.sort_by(plan => plan.cost)
  plans.truncate(most_plans)
  known[(upright.size, turned.size)] = plans
  plans
}

// Every letter pays, so that a plan gains nothing by having fewer pairings. The square makes one
// hopeless pairing cost more than two awkward ones.
fn cost_of(pairing: Pairing) -> F64 {
  closest = layouts(pairing).map(guides_apart).min() else panic("every letter has a form")
  letters = F64(pairing.upright.size + pairing.turned.size)
  closest * closest * letters * (if pairing.shape() == :one_to_one { 1.0 } else { uneven_cost })
}

pub fn best_layout(pairing: Pairing) -> Layout {
  ranked = layouts(pairing).map(layout => (guides_apart(layout), layout)).sorted_by(it => it.0)
  merits = ranked.first_items(forms_to_sketch)
    .map(it => sketch(it.1).score - plainness_cost * oddness(it.1))
  ranked[merits.find_max_by(merit => merit) else panic("every letter has a form")].1
}

fn oddness(layout: Layout) -> Int {
  (layout.upright + layout.turned).count(slot => slot.form != 0)
}

fn guides_apart(layout: Layout) -> F64 {
  upright = samples(layout.guide(:upright))
  turned = samples(seen_from(:turned, layout.guide(:turned)))
  (mismatch(upright, turned) + mismatch(turned, upright)) / 2.0
}

fn layouts(pairing: Pairing) -> List<Layout> {
  form_choices(pairing.upright).flat_map(upright => {
    form_choices(pairing.turned)
      .map(turned => Layout(pairing, Forms { upright: copy upright, turned }))
  })
}

// Every way to choose one form for each letter.
fn form_choices(letters: [Letter]) -> List<List<Int>> {
  var choices: List<List<Int>> = [[]]
  for letter in letters {
    choices =
      choices.flat_map(chosen => List.filled_by(forms_of(letter).size, form => chosen + [form]))
  }

  choices
}
