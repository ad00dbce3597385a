import ./clock { Minute }

// An order goes through these stages from top to bottom. `lifetime` is how many minutes the news
// stays useful, and `worth` is how much it matters that the customer hears it.
pub table Stage | label: Str       | lifetime: Int | worth: Int {
  accepted      | "Order accepted" | 180           | 1
  packed        | "Packed"         | 150           | 1
  on_the_way    | "On the way"     | 90            | 3
  arriving      | "Rider arriving" | 25            | 5
  delivered     | "Delivered"      | 120           | 1
}

// Urgent news is what the customer has to act on, by getting home or going to the gate.
pub fn Stage.is_urgent(self) -> Bool { @worth > 1 }

// A push is free, but needs mobile data. A text costs money, and only needs a signal.
pub type Channel = push | text

// A text takes just this long to land, and a push or a receipt at least this long.
pub const transit_minutes = 1

pub data Update { order: Size, phone: Size, stage: Stage, created_at: Minute }

// This is the first minute in which the update counts as expired.
pub fn Update.expires_at(self) -> Int { @created_at + @stage.lifetime }

// Whether a text that's sent now would land before the update expires.
pub fn Update.has_time_for_text(self, now: Minute) -> Bool { now + transit_minutes < @expires_at() }

pub fn Update.is_older_than(self, other: Update) -> Bool {
  @order == other.order and Int(@stage) < Int(other.stage)
}

// The updates are in order of time, and each order's stages come one after another.
pub spec fn are_in_order(updates: [Update]) -> Bool {
  every later in 0..updates.size {
    every earlier in 0..later {
      updates[earlier].created_at <= updates[later].created_at
        and may_precede(updates[earlier], updates[later])
    }
  }
}

pub spec fn may_precede(earlier: Update, later: Update) -> Bool {
  earlier.order != later.order
    or (Int(earlier.stage) < Int(later.stage) and earlier.created_at < later.created_at)
}
