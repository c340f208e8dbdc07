// The designs that the page offers, which aren't anyone's work until their ink is changed.
import ./design { Design }
import ./opening { opening_design }
import ./planner { plans_for }
import ./words { Words, spelling }

// Most of these sketch well, and some leave a letter or two to work on.
pub const ideas: List<(Text, Text)> = [
  ("away", "home"), ("storm", "waves"), ("dear", "idea"), ("iris", "star"), ("wild", "mind"),
  ("yeah", "yeah"),
]

pub live first_visit = opening_design()

// Sketching is too slow to do again at each stroke.
var sketched = Map<Words, Design>()

pub fn example(words: Words) -> Design {
  if @sketched.get(words) is some(known) { return known }
  var design = Design(words, plans_for(words)[0])
  design.sketch_the_rest()
  @sketched[words] = design
  design
}

pub fn is_untouched_example(design: Design) -> Bool {
  ideas.has((spelling(design.words.upright), spelling(design.words.turned)))
    and (design == @first_visit or design == example(design.words))
}
