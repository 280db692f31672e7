// For proofs: what a desk must have heard before it records an outcome, or completes it.
import ./book { Entry, Request, ShopId, Stamp, is_right }
import ./messages { Message }

// A message, and who sent it.
pub data Said { from: ShopId, message: Message }

// A request, its number at its shop, and each keeper's latest time at the moment that a desk was
// given it.
pub spec data Submission { number: Int, request: Request, times: List<Int> }

// A time that's later than this many of the keepers had when the request was made.
pub spec fn Submission.is_passed_by(self, time: Int, count: Int) -> Bool {
  any shops: Set<ShopId> { shops.size >= count and @were_before(shops, time) }
}

pub spec fn Submission.were_before(self, shops: Set<ShopId>, time: Int) -> Bool {
  every shop in shops { shop < @times.size and @times[shop] < time }
}

// A time that this many of the keepers had reached when the request was made.
pub spec fn Submission.had_reached(self, time: Int, count: Int) -> Bool {
  any shops: Set<ShopId> { shops.size >= count and @were_at_or_after(shops, time) }
}

pub spec fn Submission.were_at_or_after(self, shops: Set<ShopId>, time: Int) -> Bool {
  every shop in shops { shop < @times.size and @times[shop] >= time }
}

// `past` joins the histories that the readers gave for this stamp.
pub spec fn is_gathered(heard: [Said], stamp: Stamp, readers: Set<ShopId>, past: [Entry]) -> Bool {
  (every shop in readers { has_history_from(heard, stamp, shop, past) })
    and every entry in past { is_in_a_history(heard, stamp, entry) }
}

pub spec fn has_history_from(heard: [Said], stamp: Stamp, shop: ShopId, past: [Entry]) -> Bool {
  any said in heard {
    said.from == shop
      and said.message is :history(reader, history)
      and reader == stamp
      and every entry in history { past.has(entry) }
  }
}

pub spec fn is_in_a_history(heard: [Said], stamp: Stamp, entry: Entry) -> Bool {
  any said in heard {
    said.message is :history(reader, history) and reader == stamp and history.has(entry)
  }
}

// The outcome is right for the histories of a read quorum, which may be no shops at all.
pub spec fn is_decided(heard: [Said], entry: Entry, reads: Int) -> Bool {
  (reads == 0 and is_right(entry.outcome, [])) or any readers: Set<ShopId> {
    any past: List<Entry> {
      readers.size >= reads
        and is_gathered(heard, entry.stamp, readers, past)
        and is_right(entry.outcome, past)
    }
  }
}

pub spec fn is_recorded(heard: [Said], entry: Entry, writers: Set<ShopId>) -> Bool {
  every shop in writers { heard.has(Said { from: shop, message: :recorded(entry) }) }
}

// A write quorum has recorded the entry.
pub spec fn is_written(heard: [Said], entry: Entry, writes: Int) -> Bool {
  any writers: Set<ShopId> {
    writers.size >= writes and is_recorded(heard, entry, writers)
  }
}
