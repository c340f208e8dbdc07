// The slider that pulls the strokes toward a compromise.
import ./correction { full_pull }
import ./pens
import ./presses
import ./studio

pub view PullPanel() {
  var is_press_ignored = false
  live inked = pens.design.tiles.count(tile => not tile.is_blank())
  live corrected = pens.design.tiles.count(tile => tile.is_corrected(studio.pull))
  live held = pens.design.tiles.count(tile => tile.is_held)

  <section class="panel">
    <header>
      <h2><label for="pull">"Pull toward a compromise"</label></h2>
      <output for="pull">"{studio.pull * 100 / full_pull}%"</output>
    </header>
    <input
      id="pull"
      type="range"
      min="0"
      max={full_pull}
      value={studio.pull}
      on.pointerdown={@is_press_ignored = not presses.offer_to(:slider, event)}
      on.input={if not @is_press_ignored { studio.set_pull(value) }}
      on.change={@is_press_ignored = false}
      on.keydown={@is_press_ignored = false}
    />
    <p class="note" id="corrected">
      if studio.pull == 0 {
        "Nothing is corrected. "
      } else if @inked > 0 {
        "Corrected {@corrected} of {@inked.with_noun("pairing", "pairings")}. "
      }
      if @held > 0 { "{@held.with_noun("pairing is", "pairings are")} held. " }
      "A correction is kept only if it helps the weaker reading, and makes no clear letter weak."
    </p>
  </section>
}
