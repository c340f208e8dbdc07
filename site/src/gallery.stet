// The designs that have been saved in this browser.
import icons { Icon }
import page
import storage
import widgets/toasts
import ./artwork { view_box }
import ./keepsake { Keepsake }
import ./lettering { Lettering }
import ./saved { Saved, unpack }
import ./studio

live keepsakes = storage.records<Keepsake>("gallery")

pub action save_current() {
  restart if running

  // A design whose save failed is still listed, so saving it again has to write it again.
  design = studio.saved()
  listed = id_of(design)
  if listed is not none and @keepsakes.is_saved {
    return toasts.show("That design is already in your gallery.")
  }

  id = listed else page.uuid()
  @keepsakes.set(id, Keepsake(design, studio.design.strokes(studio.pull), Clock.now()))
  await until @keepsakes.is_saved
  if @keepsakes.all.has(id) { toasts.show("Added to your gallery.", kind: :success) }
}

action delete(id: Text) {
  overlap if running

  kept = copy @keepsakes.all.get(id) else return
  @keepsakes.remove(id)
  if await toasts.show_with_button("Deleted {kept.design.title()}.", "Put it back") {
    @keepsakes.set(id_of(kept.design) else id, kept)
  }
}

// A design is listed once, so whatever adds one looks for it first.
fn id_of(design: Saved) -> Text? {
  @keepsakes.all.keys().first_where(id => @keepsakes.all[id].design == design)
}

fn open(design: Saved) {
  if studio.open(design) {
    Window.scroll_to("top")
  } else {
    toasts.show("That design is damaged, and can't be opened.", kind: :error)
  }
}

pub view Gallery() {
  live newest_first = @keepsakes.all.map((id, kept) => (kept.saved_at, copy id)).sorted().reversed()

  <section class="gallery" aria-labelledby="gallery">
    <h2 id="gallery">"Your gallery"</h2>
    if not @newest_first.is_empty() {
      <p class="note">"Press a design to turn it around."</p>
    } else if not @keepsakes.is_loading {
      <p class="note">"Designs that you save are kept here, in this browser."</p>
    }
    <Unreadable count={@keepsakes.unreadable.size}/>
    <ul tabindex="-1">
      for (_, id) in @newest_first key id {
        if @keepsakes.all.get(id) is some(kept) { <Card kept={kept} on.delete={delete(id)}/> }
      }
    </ul>
  </section>
}

view Unreadable(count: Int) {
  if count > 0 {
    <p class="alert warning unreadable" role="status">
      "{count.with_noun("design", "designs")} couldn't be read. "
      "{if count == 1 { "It's" } else { "They're" }} still stored in this browser."
    </p>
  }
}

view Card(kept: Keepsake, on.delete) {
  var is_turned = false
  live strokes = unpack(kept.finished)
  live title = kept.design.title()

  <li>
    <button
      class="plain picture"
      aria-label="Turn {@title} around"
      aria-pressed={@is_turned}
      on.click={@is_turned = not @is_turned}
    >
      <svg viewBox={view_box(@strokes)} aria-hidden="true">
        <Lettering strokes={@strokes} nib={kept.design.nib}/>
      </svg>
    </button>
    <div>
      <h3>{@title}</h3>
      <button class="ghost small" aria-label="Open {@title}" on.click={open(kept.design)}>
        "Open"
      </button>
      <button class="ghost icon small" aria-label="Delete {@title}" on.click={on.delete()}>
        <Icon name={icons.trash_2}/>
      </button>
    </div>
  </li>
}
