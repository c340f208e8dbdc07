// Decides which drafts are listed, and which are no longer needed.
import json { Json }
import ./saved { PackedInk, Saved }

pub const max_drafts = 20

// Several drafts can have the same design, as when two tabs show it. `finished` is for the card.
pub data Draft { record: Saved, finished: PackedInk, kept_at: Moment }
pub Draft is Json { record as "design" }

pub type Drafts = Map<Text, Draft>

// The ids of the drafts to list.
pub fn listed(drafts: Drafts, gallery: [Saved]) -> List<Text> {
  claim result.size <= 20
  claim every id in result { drafts.has(id) and not gallery.has(drafts[id].record) }
  claim are_newest_first_and_different(result, drafts)
  claim every _, draft in drafts { is_accounted_for(draft, result, drafts, gallery) }

  newest_first = drafts.keys().sorted().sorted_by(id => -drafts[id].kept_at.micros())
  var ids = List<Text>()
  for at, id in newest_first {
    invariant are_newest_first_and_different(ids, drafts)
    invariant every shown in ids {
      every later in at..newest_first.size {
        drafts[shown].kept_at >= drafts[newest_first[later]].kept_at
      }
    }

    invariant every done in newest_first[..at] {
      is_accounted_for(drafts[done], ids, drafts, gallery)
    }

    record = drafts[id].record
    if ids.size < max_drafts and not gallery.has(record) and not lists(ids, drafts, record) {
      ids.push(id)
    }
  }

  ids
}

// The ids of the drafts that can be thrown away.
pub fn spent(drafts: Drafts, gallery: [Saved]) -> List<Text> {
  // Work goes only once it's in the gallery, or 20 newer designs are listed.
  claim if listed(drafts, gallery) returns shown {
    every id in result {
      drafts.has(id)
        and (gallery.has(drafts[id].record) or is_pushed_out(drafts[id], shown, drafts))
    }
  }

  ids = listed(drafts, gallery)
  drafts.keys().filter(id => not lists(ids, drafts, drafts[id].record))
}

fn lists(ids: [Text], drafts: Drafts, record: Saved) -> Bool {
  ids.any(id => drafts[id].record == record)
}

spec fn are_newest_first_and_different(ids: [Text], drafts: Drafts) -> Bool {
  every later in 0..ids.size {
    every earlier in 0..later {
      drafts[ids[earlier]].kept_at >= drafts[ids[later]].kept_at
        and drafts[ids[earlier]].record != drafts[ids[later]].record
    }
  }
}

spec fn is_accounted_for(draft: Draft, ids: [Text], drafts: Drafts, gallery: [Saved]) -> Bool {
  gallery.has(draft.record) or is_pushed_out(draft, ids, drafts) or any id in ids {
    drafts[id].record == draft.record and drafts[id].kept_at >= draft.kept_at
  }
}

spec fn is_pushed_out(draft: Draft, ids: [Text], drafts: Drafts) -> Bool {
  ids.size == 20 and every id in ids { drafts[id].kept_at >= draft.kept_at }
}

// A new draft is the newest, even if the clock has been set back or hasn't moved.
pub fn next_moment(drafts: Drafts, now: Moment) -> Moment {
  var moment = now
  for _, draft in drafts { moment = max(moment, draft.kept_at + 1ms) }
  moment
}
