// Keeps the sheet in the browser, so that a page has something to open with. A reload brings back
// the tab's own sheet, and a new tab starts from the one that changed last, in any tab.
//
// The keys say "draft", but Recent drafts lists neither of these.
import json
import storage
import ./saved { Saved }
import ./studio

const tab_key = "own-draft"

live in_tab = storage.slot<Saved?>(tab_key, none, area: :session)
live in_browser = storage.slot<Saved?>("draft", none)

pub var is_new_tab = @in_tab.value is none
pub live last_changed = @in_browser.value

// This is read only as the page opens.
pub live to_open_with: Saved? = if @is_new_tab { @last_changed } else { @in_tab.value }

// If there's no room, the slots say that changes couldn't be saved.
pub fn keep_change() {
  record: Saved? = studio.saved()
  @in_tab.set(record)
  @in_browser.set(record)
}

// A design is the tab's own as soon as it's shown, which Back can do without loading the page. That
// isn't a change, so it has to fail quietly. The slot can't do that even with its notice turned
// off, since it tells of only the first failure in a row, and would then miss a change's.
task keep_what_is_shown {
  loop {
    _ = Storage.set(:session, tab_key, json.encode(studio.saved()))
    await Window.wait_for(["pageshow"])
  }
}

// The next visit mustn't start from a draft that has been deleted, or it would be listed again.
pub fn forget(record: Saved) {
  if @last_changed == record { @in_browser.set(none) }
}
