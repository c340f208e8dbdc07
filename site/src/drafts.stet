// The unsaved designs that are kept in this browser.
import browser
import page
import storage
import ./artwork { Artwork }
import ./cards { Card, Shelf }
import ./examples { is_untouched_example }
import ./gallery_store
import ./recent { Draft, max_drafts }
import ./saved { Saved, pack }
import ./sheet_store
import ./studio

// A record is never changed, but only added or removed, so no tab can overwrite another's work.
live records = storage.records<Draft>("drafts")

// These records have newer ones, but stay until those are stored, in case there's no room.
var outdated = Set<Text>()

live current = {
  var all = copy @records.all
  all.retain((id, _) => not @outdated.has(id))
  all
}

live listed = recent.listed(@current, gallery_store.records)
live on_sheet = studio.saved()
live is_in_gallery = gallery_store.records.has(@on_sheet)

// The record that the next page takes as its own. If that's missing, it was removed on purpose.
// Any tab may clear out the record of a design that's in the gallery, so that one isn't handed on.
live handed_on = storage.slot<Text?>("own-draft-id", none, area: :session, shows_notice: false)

// The record of this tab's latest design, which its next change replaces, and the last of those
// that reached the disk.
var own_id = @handed_on.value
var stored_id = @own_id

live id_to_hand_on: Text? = if @own_id == @stored_id and not @is_in_gallery {
  @own_id
} else {
  none
}

// Duplicating a tab copies that slot, and two tabs mustn't own one record. So a page hands its
// record on only as it goes for good, as in a reload, or once the record itself has gone.
task hand_on_when_leaving {
  window.on_pagehide(event => if not event.persisted { @handed_on.set(@id_to_hand_on) })
}

live removed_id: Text? = if @records.is_loading or @records.is_unavailable {
  none
} else if @id_to_hand_on is some(id) and not @records.all.has(id) {
  id
} else {
  none
}

task hand_on_if_removed {
  restart on @removed_id

  @handed_on.set(@removed_id)
}

// A design may not be listed yet if the tab is new, if there was no room, or if it's from before
// the page had this list.
task list_what_was_found {
  latest = sheet_store.last_changed
  await until not @records.is_loading and not gallery_store.is_loading
  is_own = not sheet_store.is_new_tab and latest == studio.saved()
  if latest is some(found) and not is_own and ids_of(found).is_empty() {
    if found.artwork() is some(artwork) { set_aside(artwork) }
  }

  // A record that has fallen behind the tab may be all that's left of a design that it replaced.
  if is_own_record_behind() { @own_id = none }
  if @own_id is none { keep_latest() }
}

// A missing record speaks only for the design that the tab had, which a new tab doesn't know.
fn is_own_record_behind() -> Bool {
  id = @own_id else return false
  record = @records.all.get(id) else return sheet_store.is_new_tab
  record.record != studio.saved()
}

// Only this tab knows what's on its sheet, whichever one deletes the card. No old draft is cleared
// out for it yet, since the card may be put back.
task list_again_if_deleted {
  restart on @on_sheet

  loop {
    await until @is_in_gallery
    await until not @is_in_gallery
    keep_latest(clears_out: false)
  }
}

// Keeps this tab's latest design, in place of its last.
pub fn keep_latest(clears_out: Bool = true) {
  if @own_id is some(id) {
    if id == @stored_id { @outdated.add(id) } else { @records.remove(id) }
  }

  @own_id = add(studio.artwork())
  tidy(clears_out: clears_out)
}

// Keeps a design that no later change will replace.
pub fn set_aside(artwork: Artwork) {
  for id in ids_of(Saved(artwork)) { @outdated.add(id) }
  _ = add(artwork)
  tidy()
}

fn add(artwork: Artwork) -> Text? {
  if artwork.design.is_blank() or is_untouched_example(artwork.design) { return none }
  id = page.uuid()
  kept_at = recent.next_moment(@records.all, Clock.now())
  @records.set(id, Draft { record: Saved(artwork), finished: pack(artwork.strokes()), kept_at })
  id
}

action tidy(clears_out: Bool = true) {
  restart if running

  await until @records.is_saved
  @stored_id = @own_id
  for id in @outdated { @records.remove(id) }
  @outdated = Set()

  // This tab's record stays even if its design is in the gallery, since there may be no room for
  // another when that card is deleted.
  if not clears_out or @records.is_loading or gallery_store.is_loading { return }
  for id in recent.spent(@records.all, gallery_store.records) {
    if id != @own_id { @records.remove(id) }
  }
}

fn ids_of(record: Saved) -> List<Text> {
  @records.all.keys().filter(id => @records.all[id].record == record)
}

fn delete(record: Saved) {
  for id in ids_of(record) { @records.remove(id) }
  sheet_store.forget(record)
}

const no_room =
  "There's no room to store your latest drafts, so they may be lost if this tab closes."

pub view RecentDrafts() {
  <Shelf
    class="drafts"
    title="Recent drafts"
    note="Your newest {max_drafts} unsaved designs are kept here, in this browser."
    unreadable={@records.unreadable.size}
    warning={if @records.has_failed { no_room } else { none }}
  >
    for id in @listed key id {
      if @records.all.get(id) is some(draft) {
        <Card
          record={draft.record}
          finished={draft.finished}
          name="the draft {draft.record.title()}"
          on.delete={delete(draft.record)}
        />
      }
    }
  </Shelf>
}
