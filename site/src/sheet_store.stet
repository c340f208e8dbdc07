// Keeps the sheet in the browser, so that a page has something to open with. A reload brings back
// the tab's own sheet, and a new tab starts from the one that changed last, in any tab.
//
// The keys say "draft", but Recent drafts lists neither of these.
import storage
import widgets/toasts
import ./saved { Saved }
import ./studio

live in_tab = storage.slot<Saved?>("own-draft", none, area: :session, shows_notice: false)
live in_browser = storage.slot<Saved?>("draft", none)

pub var is_new_tab = @in_tab.value is none
pub live last_changed = @in_browser.value

// This is read only as the page opens.
pub live to_open_with: Saved? = if @is_new_tab { @last_changed } else { @in_tab.value }

// A design is the tab's own as soon as it's shown, which Back can do without loading the page.
task keep_what_is_shown {
  loop {
    @in_tab.set(studio.saved())
    await Window.wait_for(["pageshow"])
  }
}

var has_changed = false

pub fn keep_change() {
  record: Saved? = studio.saved()
  @has_changed = true
  @in_tab.set(record)
  @in_browser.set(record)
}

// The tab's slot has no notice, which would speak of changes as soon as a sheet was shown. The
// other's notice does for both, unless only the tab is out of room.
task warn_if_only_tab_is_full {
  run while @has_changed and @in_tab.has_failed and not @in_browser.has_failed

  toasts.show("Your changes couldn't be saved on this device.", kind: :error)
}

// The next visit mustn't start from a draft that has been deleted, or it would be listed again.
pub fn forget(record: Saved) {
  if @last_changed == record { @in_browser.set(none) }
}
