// The designs that have been saved in this browser.
import page
import widgets/toasts
import ./cards { Card, Shelf }
import ./drafts
import ./gallery_store as store
import ./keepsake { Keepsake }
import ./studio

pub action save_current() {
  restart if running

  record = studio.saved()
  if store.records.has(record) {
    return toasts.show("That design is already in your gallery.")
  }

  id = store.id_of(record) else page.uuid()
  store.set(id, Keepsake(record, studio.artwork().strokes(), Clock.now()))
  await until store.is_saved
  if store.all.has(id) { toasts.show("Added to your gallery.", kind: :success) }
}

action delete(id: Text) {
  overlap if running

  kept = copy store.all.get(id) else return
  store.remove(id)
  if await toasts.show_with_button("Deleted {kept.record.title()}.", "Put it back") {
    await put_back(id, kept)
  }
}

fn put_back(old_id: Text, kept: Keepsake) {
  store.set(store.id_of(kept.record) else old_id, kept)

  // It may be on no sheet, so it would be lost if there's no room for it.
  await until store.is_saved or store.has_failed
  if not store.records.has(kept.record) and kept.record.artwork() is some(artwork) {
    drafts.set_aside(artwork)
  }
}

pub view Gallery() {
  live newest_first = store.all.map((id, kept) => (kept.saved_at, copy id)).sorted().reversed()
  live note: Str? = if not @newest_first.is_empty() {
    "Press a design to turn it around."
  } else if not store.is_loading {
    "Designs that you save are kept here, in this browser."
  } else {
    none
  }

  <Shelf class="gallery" title="Your gallery" note={@note} unreadable={store.unreadable_count}>
    for (_, id) in @newest_first key id {
      if store.all.get(id) is some(kept) {
        <Card
          record={kept.record}
          finished={kept.finished}
          name={kept.record.title()}
          on.delete={delete(id)}
        />
      }
    }
  </Shelf>
}
