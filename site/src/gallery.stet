// The designs that have been saved in this browser.
import page
import storage
import widgets/toasts
import ./cards { Card, Shelf }
import ./drafts
import ./keepsake { Keepsake }
import ./saved { Saved }
import ./studio

live keepsakes = storage.records<Keepsake>("gallery")

// The records that were added since all were last on disk. `keepsakes.all` has them even if there
// was no room, so only `stored` says what's in the gallery.
var added = Set<Text>()

live stored = {
  var all = copy @keepsakes.all
  if not @keepsakes.is_saved { all.retain((id, _) => not @added.has(id)) }
  all
}

pub live designs = @stored.values().map(kept => kept.design)
pub live is_loading = @keepsakes.is_loading

pub action save_current() {
  restart if running

  design = studio.saved()
  if @designs.has(design) {
    return toasts.show("That design is already in your gallery.")
  }

  id = add(Keepsake(design, studio.design.strokes(studio.pull), Clock.now()), page.uuid())
  await until @keepsakes.is_saved
  if @stored.has(id) { toasts.show("Added to your gallery.", kind: :success) }
}

action delete(id: Text) {
  overlap if running

  kept = copy @stored.get(id) else return
  settle_added()
  @keepsakes.remove(id)
  if await toasts.show_with_button("Deleted {kept.design.title()}.", "Put it back") {
    _ = add(kept, id)

    // It may be on no sheet, so it would be lost if there's no room for it.
    await until @keepsakes.is_saved or @keepsakes.has_failed
    if not @designs.has(kept.design) and kept.design.artwork() is some(artwork) {
      drafts.set_aside(artwork)
    }
  }
}

// Returns the record's id.
fn add(kept: Keepsake, new_id: Text) -> Text {
  settle_added()
  id = id_of(kept.design) else new_id
  if not @keepsakes.all.has(id) { @added.add(id) }
  @keepsakes.set(id, kept)
  id
}

// This comes before each change, which would otherwise store a design whose save had failed.
fn settle_added() {
  if @keepsakes.is_saved {
    @added = Set()
  } else if @keepsakes.has_failed {
    for id in @added { @keepsakes.remove(id) }
    @added = Set()
  }
}

// A design is listed once, so whatever adds one looks for it first.
fn id_of(design: Saved) -> Text? {
  @keepsakes.all.keys().first_where(id => @keepsakes.all[id].design == design)
}

pub view Gallery() {
  live newest_first = @stored.map((id, kept) => (kept.saved_at, copy id)).sorted().reversed()
  live note: Str? = if not @newest_first.is_empty() {
    "Press a design to turn it around."
  } else if not @keepsakes.is_loading {
    "Designs that you save are kept here, in this browser."
  } else {
    none
  }

  <Shelf class="gallery" title="Your gallery" note={@note} unreadable={@keepsakes.unreadable.size}>
    for (_, id) in @newest_first key id {
      if @stored.get(id) is some(kept) {
        <Card
          record={kept.design}
          finished={kept.finished}
          name={kept.design.title()}
          on.delete={delete(id)}
        />
      }
    }
  </Shelf>
}
