// A design in the gallery. Only `Keepsake.new` can make one, and app.stet says who may call that.
import json { Json }
import ./ink { Stroke }
import ./saved { PackedInk, Saved, pack }

// The corrected ink is kept beside the design, so that a card needs no corrections worked out.
pub type Keepsake {
  pub readonly design: Saved,
  pub readonly finished: PackedInk,
  pub readonly saved_at: Moment,
}

pub Keepsake is Json

pub fn Keepsake.new(take design: Saved, finished: [Stroke], saved_at: Moment) -> Keepsake {
  Keepsake { design, finished: pack(finished), saved_at }
}
