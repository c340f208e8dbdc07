// A design in the gallery. Only `Keepsake.new` can make one, and app.stet says who may call that.
import json { Json }
import ./ink { Stroke }
import ./saved { PackedInk, Saved, pack }

// The corrected ink is kept beside the design, so that a card needs no corrections worked out.
pub type Keepsake {
  pub readonly record: Saved,
  pub readonly finished: PackedInk,
  pub readonly saved_at: Moment,
}

pub Keepsake is Json { record as "design" }

pub fn Keepsake.new(take record: Saved, finished: [Stroke], saved_at: Moment) -> Keepsake {
  Keepsake { record, finished: pack(finished), saved_at }
}
