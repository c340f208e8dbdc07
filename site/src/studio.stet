// The design that's being worked on, and the settings that go with it.
import extra/undo
import ./artwork { Artwork }
import ./correction { Pull }
import ./design { Design }
import ./drafts
import ./examples
import ./ink { Point, Side }
import ./nib { Nib }
import ./own_draft
import ./pairing { Shape }
import ./planner { plans_for }
import ./replay
import ./saved { Saved }
import ./sheet_store
import ./words { Words }

pub var design = sheet_store.to_open_with?.design() else examples.first_visit
pub var pull: Pull = sheet_store.to_open_with?.pull else 9
pub var nib = sheet_store.to_open_with?.nib else Nib.broad

// What brought a design about. Replacing or opening one leaves the one before as a draft. Only
// opening one sets the slider and the nib, so only undoing or redoing that does.
type Cause = editing | replacing | opening
data Step { artwork: Artwork, cause: Cause }

var cause = Cause.editing
var history = undo.History<Step>.new(max_steps: 200)
pub live can_undo = @history.can_undo()
pub live can_redo = @history.can_redo()

// Undo can bring back a design that has fewer tiles than the one that was chosen from.
var chosen = 0
pub live selected = min(@chosen, @design.tiles.size - 1)

pub fn artwork() -> Artwork { Artwork { design: @design, pull: @pull, nib: @nib } }
pub fn saved() -> Saved { Saved(artwork()) }

fn current_step() -> Step { Step { artwork: artwork(), cause: @cause } }

fn commit(take design: Design, cause: Cause = :editing) {
  if design == @design { return }
  commit_step(Step { artwork: Artwork { design, pull: @pull, nib: @nib }, cause })
}

// Every change to the design comes through here, as one step for Undo.
fn commit_step(step: Step) {
  @history.record(current_step())
  advance_to(step)
}

fn advance_to(step: Step) {
  if step.cause != :editing { drafts.set_aside(artwork()) }
  go_to(step, across: step.cause)
}

fn go_to(step: Step, across: Cause) {
  if across == :opening { (@pull, @nib) = (step.artwork.pull, step.artwork.nib) }
  (@design, @cause) = (step.artwork.design, step.cause)
  after_change()
}

// A replay would hide what has just been changed.
fn after_change() {
  replay.stop()
  sheet_store.keep_change()
  own_draft.keep_latest()
}

fn change(make_change: fn(edit Design), cause: Cause = :editing) {
  var changed = copy @design
  make_change(edit changed)
  commit(changed, cause: cause)
}

pub fn undo_step() {
  var step = current_step()
  if @history.undo(edit step) { go_to(step, across: @cause) }
}

pub fn redo_step() {
  var step = current_step()
  if @history.redo(edit step) { advance_to(step) }
}

pub fn draw(stroke: [Point]) { change(design => design.draw(stroke)) }

pub fn erase(path: [Point]) { change(design => design.erase(path, @pull)) }

pub fn keep_reshaped(design: Design) { commit(design) }

pub fn clear_all() { change(design => design.clear_all(), cause: :replacing) }
pub fn sketch_the_rest() { change(design => design.sketch_the_rest()) }

pub fn clear_selected() { change(design => design.clear(@selected)) }
pub fn sketch_selected() { change(design => design.sketch(@selected)) }

pub fn set_held(is_held: Bool) {
  change(design => if is_held { design.hold(@selected, @pull) } else { design.release(@selected) })
}

pub fn choose_form(side: Side, position: Int, form: Int) {
  var forms = @design.tiles[@selected].layout().forms()
  edit chosen_forms = if side == :upright { forms.upright } else { forms.turned }
  chosen_forms[position] = form
  change(design => design.choose_forms(@selected, forms))
}

fn pair_anew(words: Words, shapes: [Shape]) {
  changed = @design.paired_anew(words, shapes)
  commit(changed, cause: if changed.has_all_ink_of(@design) { :editing } else { :replacing })
}

pub fn set_shapes(shapes: [Shape]) { pair_anew(@design.words, shapes) }

pub fn set_words(words: Words) {
  if words == @design.words { return }
  shapes = plans_for(words)[0]
  if examples.is_untouched_example(@design) {
    commit(Design(words, shapes))
  } else {
    pair_anew(words, shapes)
  }

  @chosen = 0
}

pub fn show_example(words: Words) {
  commit(examples.example(words), cause: :replacing)
  @chosen = 0
}

// Opening what's already on the sheet leaves nothing to undo, but still makes it the latest work.
pub fn open(opened: Artwork) {
  if opened == artwork() {
    after_change()
  } else {
    commit_step(Step { artwork: opened, cause: :opening })
  }

  @chosen = 0
}

pub fn set_pull(pull: Pull) {
  @pull = pull
  after_change()
}

pub fn set_nib(nib: Nib) {
  @nib = nib
  after_change()
}

pub fn select(tile: Int) { @chosen = tile }
pub fn select_next(step: Int) { @chosen = (@selected + step).floor_mod(@design.tiles.size) }
