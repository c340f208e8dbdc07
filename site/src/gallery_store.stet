// Keeps the gallery in the browser. A keepsake is in it only once it's on disk, so a save that
// fails adds nothing, either then or later.
import storage
import ./keepsake { Keepsake }
import ./saved { Saved }

// This has a keepsake as soon as it's set, even if there's no room, and tries to store that again
// with the next change.
live keepsakes = storage.records<Keepsake>("gallery")

// The ids that are new since every change was last on disk.
var new_ids = Set<Text>()

pub live all = {
  var on_disk = copy @keepsakes.all
  if not @keepsakes.is_saved { on_disk.retain((id, _) => not @new_ids.has(id)) }
  on_disk
}

pub live records = @all.values().map(kept => kept.record)
pub live is_loading = @keepsakes.is_loading
pub live is_saved = @keepsakes.is_saved
pub live has_failed = @keepsakes.has_failed
pub live unreadable_count = @keepsakes.unreadable.size

// A design is listed once, so whatever adds one looks for it first. This finds one that's still on
// its way to the disk too.
pub fn id_of(record: Saved) -> Text? {
  @keepsakes.all.keys().first_where(id => @keepsakes.all[id].record == record)
}

pub fn set(id: Text, kept: Keepsake) {
  begin_change()
  if not @keepsakes.all.has(id) { @new_ids.add(id) }
  @keepsakes.set(id, kept)
}

pub fn remove(id: Text) {
  begin_change()
  @keepsakes.remove(id)
}

// Takes back whatever there was no room for, or this change would store it.
fn begin_change() {
  if @keepsakes.is_saved {
    @new_ids = Set()
  } else if @keepsakes.has_failed {
    for id in @new_ids { @keepsakes.remove(id) }
    @new_ids = Set()
  }
}
