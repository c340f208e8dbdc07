// Which draft this tab owns: the one that has its latest design, and that its next change replaces.
// Two tabs must never own the same draft, or a change in one would lose the other's drawing.
import browser
import storage
import ./drafts
import ./gallery_store
import ./sheet_store
import ./studio

// The draft that the tab's next page will own. A reload finds this, but so does a duplicate.
live handed_on = storage.slot<Text?>("own-draft-id", none, area: :session, shows_notice: false)

pub var id = @handed_on.value

// Every state that a tab can be in. Only the last two hand their draft on, and a page that's handed
// none makes one of its own.
type State =
  // The sheet is blank or an untouched example, or the page has only just opened.
  | without_draft
  // The draft is on its way to the disk, or there's no room for it.
  | storing
  // The design is in the gallery, so any tab may clear its draft out.
  | in_gallery
  // This is handed on only as the page goes for good, so that a duplicate never gets it.
  | stored
  // The draft was deleted or pushed out. This is handed on at once, so that neither a reload nor a
  // duplicate brings it back.
  | removed

live state: State = match @id {
  none => :without_draft
  some(own) if drafts.is_storing(own) => :storing
  some(_) if @is_in_gallery => :in_gallery
  some(own) if drafts.is_removed(own) => :removed
  some(_) => :stored
}

live on_sheet = studio.saved()
live is_in_gallery = gallery_store.records.has(@on_sheet)

task hand_on {
  window.on_pagehide(event => {
    if not event.persisted {
      @handed_on.set(if @state is :stored | :removed { @id } else { none })
    }
  })

  loop {
    @handed_on.set(none)
    await until @state == :removed
    @handed_on.set(@id)
    await until @state != :removed
  }
}

// Keeps this tab's latest design, in place of its last.
pub fn keep_latest() {
  renew()
  drafts.clear_out()
}

fn renew() { @id = drafts.supersede(@id, studio.artwork()) }

// A design may not be listed yet if the tab is new, if there was no room, or if it's from before
// the page had Recent drafts.
task list_what_was_found {
  last_changed = sheet_store.last_changed
  await until not drafts.is_loading
  is_own = not sheet_store.is_new_tab and last_changed == studio.saved()
  if last_changed is some(record) and not is_own and not drafts.has(record) {
    if record.artwork() is some(artwork) { drafts.set_aside(artwork) }
  }

  // A draft that has fallen behind the sheet may be all that's left of an earlier design.
  if is_behind_sheet() { @id = none }
  if @id is none { keep_latest() }
}

// A removed draft speaks only for the design that the tab had, which a new tab doesn't know.
fn is_behind_sheet() -> Bool {
  record = drafts.record_of(@id else return false) else return sheet_store.is_new_tab
  record != studio.saved()
}

// Only this tab knows what's on its sheet, whichever one deletes the card.
task list_again_if_deleted {
  restart on @on_sheet

  loop {
    await until @is_in_gallery
    await until not @is_in_gallery
    renew()

    // The card may be put back, so no old draft is cleared out for this one until the next change.
    drafts.clear_out.stop()
  }
}
