// What shops say to each other. Any message may be lost, delayed or delivered twice.
import ./book { Entry, ShopId, Stamp }
import ./operations { Operation }

// How an attempt ended. The shop that made the attempt decides, once.
pub type Verdict = completed | abandoned

// Each question is followed by its answers.
pub type Message =
  | roll_call(Stamp)
  | present(Stamp, latest_time: Int)
  // The entries are the sender's own. It waited for them, and their verdicts may still be on the
  // way, or have come too early.
  | gather(Stamp, completed: List<Entry>)
  | history(Stamp, List<Entry>)
  | record(Entry)
  | recorded(Entry)
  | overtaken(Stamp, latest_time: Int, by: Operation)
  // This is repeated for as long as a doubt lasts, so it leaves out the entry, which may be large.
  | inquiry(Stamp)
  | verdict(Entry, Verdict)
  // These have no answer. The first asks the attempt's rivals to give way, and the second asks
  // looks.
  | starved(Stamp)
  | hold_looks(Stamp, ticks: Size)

pub data Envelope { from: ShopId, to: ShopId, message: Message }

// The stamp of the attempt that the message is about.
pub fn Message.stamp(self) -> Stamp {
  match self {
    :roll_call(stamp) | :gather(stamp, _) | :starved(stamp) | :hold_looks(stamp, _) => stamp
    :present(stamp, _) | :overtaken(stamp, _, _) => stamp
    :history(stamp, _) | :inquiry(stamp) => stamp
    :record(entry) | :recorded(entry) | :verdict(entry, _) => entry.stamp
  }
}

pub spec fn Message.tells(self, entry: Entry, verdict: Verdict) -> Bool {
  self == :verdict(entry, verdict)
    or (self is :gather(_, completed) and completed.has(entry) and verdict == :completed)
}

// The sender is among those who get it.
pub fn to_all(from: ShopId, shops: Int, message: Message) -> List<Envelope> {
  List.filled_by(shops, to => Envelope { from, to, message })
}
