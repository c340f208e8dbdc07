// The designs that have been saved in this browser.
import page
import storage
import widgets/toasts
import ./cards { Card, Shelf }
import ./keepsake { Keepsake }
import ./saved { Saved, damage_notice }
import ./studio

live keepsakes = storage.records<Keepsake>("gallery")

pub live designs = @keepsakes.all.values().map(kept => kept.design)
pub live is_loading = @keepsakes.is_loading
pub live is_stored = not @keepsakes.is_loading and @keepsakes.is_saved

pub action save_current() {
  restart if running

  // A design whose save failed is still listed, so saving it again has to write it again.
  design = studio.saved()
  listed = id_of(design)
  if listed is not none and @keepsakes.is_saved {
    return toasts.show("That design is already in your gallery.")
  }

  id = listed else page.uuid()
  @keepsakes.set(id, Keepsake(design, studio.design.strokes(studio.pull), Clock.now()))
  await until @keepsakes.is_saved
  if @keepsakes.all.has(id) { toasts.show("Added to your gallery.", kind: :success) }
}

action delete(id: Text) {
  overlap if running

  kept = copy @keepsakes.all.get(id) else return
  @keepsakes.remove(id)
  if await toasts.show_with_button("Deleted {kept.design.title()}.", "Put it back") {
    @keepsakes.set(id_of(kept.design) else id, kept)
  }
}

// A design is listed once, so whatever adds one looks for it first.
fn id_of(design: Saved) -> Text? {
  @keepsakes.all.keys().first_where(id => @keepsakes.all[id].design == design)
}

pub fn open(design: Saved) {
  if studio.open(design) {
    Window.scroll_to("top")
  } else {
    toasts.show(damage_notice, kind: :error)
  }
}

pub view Gallery() {
  live newest_first = @keepsakes.all.map((id, kept) => (kept.saved_at, copy id)).sorted().reversed()
  live note: Str? = if not @newest_first.is_empty() {
    "Press a design to turn it around."
  } else if not @keepsakes.is_loading {
    "Designs that you save are kept here, in this browser."
  } else {
    none
  }

  <Shelf class="gallery" title="Your gallery" note={@note} unreadable={@keepsakes.unreadable.size}>
    for (_, id) in @newest_first key id {
      if @keepsakes.all.get(id) is some(kept) {
        <Card
          design={kept.design}
          finished={kept.finished}
          name={kept.design.title()}
          on.open={open(kept.design)}
          on.delete={delete(id)}
        />
      }
    }
  </Shelf>
}
