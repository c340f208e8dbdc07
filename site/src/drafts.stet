// Recent drafts: the unsaved designs that all the tabs keep in this browser.
import page
import storage
import ./artwork { Artwork }
import ./cards { Card, Shelf }
import ./examples { is_untouched_example }
import ./gallery_store
import ./own_draft
import ./recent { Draft, max_drafts }
import ./saved { Saved, pack }
import ./sheet_store

// A draft is never changed, but only added or removed, so no tab can overwrite another's work.
live drafts = storage.records<Draft>("drafts")

// The drafts that this tab has added since every change was last on disk, and those that they
// replace. The outdated ones stay until the new ones are stored, in case there's no room.
var new_ids = Set<Text>()
var outdated_ids = Set<Text>()

live listed = {
  var current = copy @drafts.all
  current.retain((id, _) => not @outdated_ids.has(id))
  recent.listed(current, gallery_store.records)
}

// The list depends on the gallery too.
pub live is_loading = @drafts.is_loading or gallery_store.is_loading

pub fn is_storing(id: Text) -> Bool { @new_ids.has(id) }

pub fn is_removed(id: Text) -> Bool {
  not @drafts.is_loading and not @drafts.is_unavailable and not @drafts.all.has(id)
}

pub fn record_of(id: Text) -> Saved? { @drafts.all.get(id)?.record }
pub fn has(record: Saved) -> Bool { not ids_of(record).is_empty() }

fn ids_of(record: Saved) -> List<Text> {
  @drafts.all.keys().filter(id => @drafts.all[id].record == record)
}

// Keeps a design in place of an earlier draft, and returns its id if it's worth one.
pub fn supersede(earlier: Text?, artwork: Artwork) -> Text? {
  if earlier is some(id) {
    if is_storing(id) { @drafts.remove(id) } else { @outdated_ids.add(id) }
  }

  id = add(artwork)
  finish_storing()
  id
}

// Keeps a design that no later change will replace.
pub fn set_aside(artwork: Artwork) {
  for id in ids_of(Saved(artwork)) { @outdated_ids.add(id) }
  _ = add(artwork)
  finish_storing()
  clear_out()
}

fn add(artwork: Artwork) -> Text? {
  if artwork.design.is_blank() or is_untouched_example(artwork.design) { return none }
  id = page.uuid()
  kept_at = recent.next_moment(@drafts.all, Clock.now())
  @drafts.set(id, Draft { record: Saved(artwork), finished: pack(artwork.strokes()), kept_at })
  @new_ids.add(id)
  id
}

action finish_storing() {
  restart if running

  await until @drafts.is_saved
  for id in @outdated_ids { @drafts.remove(id) }
  (@new_ids, @outdated_ids) = (Set(), Set())
}

// Removes the drafts that are in the gallery, or that newer ones have pushed out.
pub action clear_out() {
  restart if running

  // Until then, an outdated draft would count among the newer ones.
  await until not finish_storing.running
  if @is_loading { return }

  // This tab's own draft stays even if its design is in the gallery, since there may be no room for
  // another when that card is deleted.
  for id in recent.spent(@drafts.all, gallery_store.records) {
    if id != own_draft.id { @drafts.remove(id) }
  }
}

fn delete(record: Saved) {
  for id in ids_of(record) { @drafts.remove(id) }
  sheet_store.forget(record)
}

const no_room =
  "There's no room to store your latest drafts, so they may be lost if this tab closes."

pub view RecentDrafts() {
  <Shelf
    class="drafts"
    title="Recent drafts"
    note="Your newest {max_drafts} unsaved designs are kept here, in this browser."
    unreadable={@drafts.unreadable.size}
    warning={if @drafts.has_failed { no_room } else { none }}
  >
    for id in @listed key id {
      if @drafts.all.get(id) is some(draft) {
        <Card
          record={draft.record}
          finished={draft.finished}
          name="the draft {draft.record.title()}"
          on.delete={delete(draft.record)}
        />
      }
    }
  </Shelf>
}
