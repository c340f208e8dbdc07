// The slider that pulls the strokes toward a compromise.
import ./correction { full_pull }
import ./pens
import ./presses
import ./studio

pub view PullPanel() {
  // The browser moves the slider even for a press that's ignored, so those moves aren't passed on.
  var is_in_ignored_press = false
  live inked = pens.design.tiles.count(tile => not tile.is_blank())
  live corrected = pens.design.tiles.count(tile => tile.is_corrected(studio.pull))
  live held = pens.design.tiles.count(tile => tile.is_held)

  fn begin_press(event: PointerEvent) {
    presses.note(:slider, event)
    @is_in_ignored_press = presses.is_latest_ignored
  }

  // A press that moves the slider ends with a change. One that doesn't move it gives none, so a key
  // ends it too, or the keys would be ignored after it.
  fn end_press() { @is_in_ignored_press = false }

  <section class="panel">
    <header>
      <h2><label for="pull">"Pull toward a compromise"</label></h2>
      <output for="pull">"{studio.pull * 100 / full_pull}%"</output>
    </header>
    <input
      id="pull"
      type="range"
      min="0"
      max={full_pull}
      value={studio.pull}
      data-notes-presses=""
      on.pointerdown={begin_press(event)}
      on.input={if not @is_in_ignored_press { studio.set_pull(value) }}
      on.change={end_press()}
      on.keydown={end_press()}
    />
    <p class="note" id="corrected">
      if studio.pull == 0 {
        "Nothing is corrected. "
      } else if @inked > 0 {
        "Corrected {@corrected} of {@inked.with_noun("pairing", "pairings")}. "
      }
      if @held > 0 { "{@held.with_noun("pairing is", "pairings are")} held. " }
      "A correction is kept only if it helps the weaker reading, and makes no clear letter weak."
    </p>
  </section>
}
