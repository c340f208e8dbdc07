// A close look at the selected pairing: how it reads, and which forms of its letters guide it.
import icons { Icon }
import widgets/menus
import ./alphabet { forms_of }
import ./ink { Side }
import ./layout { Slot }
import ./marks { Mark, marks }
import ./nib { centerline }
import ./pairing { Pairing, pair_up }
import ./pens
import ./planner { plans_for }
import ./reading { clear_score, percent }
import ./studio
import ./words { spelling }

pub view PairingPanel() {
  live tile = pens.design.tiles[studio.selected]
  live count = studio.design.tiles.size

  <section class="panel" aria-label="The selected pairing">
    <header>
      <h2>"Pairing {studio.selected + 1} of {@count}"</h2>
      <div>
        <button
          class="ghost icon small"
          aria-label="Previous pairing"
          on.click={studio.select_next(-1)}
        >
          <Icon name={icons.chevron_left}/>
        </button>
        <button class="ghost icon small" aria-label="Next pairing" on.click={studio.select_next(1)}>
          <Icon name={icons.chevron_right}/>
        </button>
      </div>
    </header>
    for side in Side.all {
      letters = marks(pens.design, pens.readings, side).filter(mark => mark.tile == studio.selected)
      for position, slot in @tile.layout().slots(side) key position {
        <LetterCard
          side={side}
          slot={slot}
          mark={letters[position]}
          on.choose={studio.choose_form(side, position, value)}
        />
      }
    }
    <p class="note" id="gain">{gain()}</p>
    <label data-tip="Keep this pairing's ink as it's shown, whatever the slider does">
      <input
        type="checkbox"
        checked={@tile.is_held}
        disabled={@tile.is_blank()}
        on.change={studio.set_held(checked)}
      />
      "Hold"
    </label>
    <div class="actions">
      <button class="small" disabled={not @tile.is_blank()} on.click={studio.sketch_selected()}>
        "Sketch this one"
      </button>
      <button class="small" disabled={@tile.is_blank()} on.click={studio.clear_selected()}>
        "Clear this one"
      </button>
    </div>
    <menus.Select class="small">
      view label() { "Pair them another way" }
      <PlanOptions/>
    </menus.Select>
  </section>
}

// What the slider has done for the selected pairing.
fn gain() -> Text {
  tile = pens.design.tiles[studio.selected]
  if tile.is_blank() {
    return "Follow the wide guide, and lean toward the dotted one."
  }

  before = percent(tile.corrections.at(0).reading.weaker())
  after = percent(tile.corrections.at(studio.pull).reading.weaker())
  if tile.is_held {
    return "Its weaker reading is {before}%, and the slider leaves it alone."
  }

  if studio.pull == 0 { return "Its weaker reading is {before}%, as drawn." }
  if not tile.is_corrected(studio.pull) {
    return "No correction helped, so it's just as it was drawn."
  }

  if after == before { return "The pull lifts its weaker reading by less than 1%." }
  "The pull lifts its weaker reading from {before}% to {after}%."
}

view LetterCard(side: Side, slot: Slot, mark: Mark, on.choose: Int) {
  <div
    class="letter {side.name} is-{mark.verdict.name}"
    class.is-out-of-place={mark.is_out_of_place}
  >
    <p>
      <span><b>{slot.letter.name}</b>" {mark.remark()}"</span> <span class="figure">
        {mark.score_text()}
      </span>
    </p>
    <div class="gauge">
      <div style.width="{percent(mark.reading.score)}%"></div>
      <span style.left="{percent(clear_score)}%"></span>
    </div>
    <div class="forms" role="group" aria-label="Guides for the {side.name} {slot.letter.name}">
      for i, form in forms_of(slot.letter) key i {
        <button
          class="plain"
          aria-label="{form.name} {slot.letter.name}"
          data-tip="Use the {form.name} {slot.letter.name} as the guide"
          aria-pressed={i == slot.form}
          on.click={on.choose(i)}
        >
          <svg viewBox="-1000 -1200 2000 2400" aria-hidden="true">
            <path d={centerline(form.strokes)}/>
          </svg>
        </button>
      }
    </div>
  </div>
}

// This is drawn only while the list is open, so the search runs only then.
view PlanOptions() {
  live words = studio.design.words
  live plans = plans_for(@words)

  for i, shapes in @plans key i {
    <menus.Option selected={shapes == studio.design.shapes()} on.click={studio.set_shapes(shapes)}>
      {describe(pair_up(@words, shapes))}
    </menus.Option>
  }
}

fn describe(pairings: [Pairing]) -> Text {
  pairings.map(pairing => "{spelling(pairing.upright)}/{spelling(pairing.turned)}").join(" · ")
}
