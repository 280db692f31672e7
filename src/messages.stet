// What shops say to each other. Any message may be lost, delayed or delivered twice.
import ./book { Entry, ShopId, Stamp }

// How an attempt ended. The shop that made the attempt decides, once.
pub type Verdict = completed | abandoned

// Each question is followed by its answers.
pub type Message =
  | roll_call(Stamp)
  | present(Stamp, latest_time: Int)
  | gather(Stamp)
  | history(Stamp, List<Entry>)
  | record(Entry)
  | recorded(Entry)
  | overtaken(Stamp, latest_time: Int)
  | inquiry(Entry)
  | verdict(Entry, Verdict)
  // This asks those who could overtake the attempt to give way, and has no answer.
  | starved(Stamp)

pub data Envelope { from: ShopId, to: ShopId, message: Message }

// The stamp of the attempt that the message is about.
pub fn Message.stamp(self) -> Stamp {
  match self {
    :roll_call(stamp) | :gather(stamp) | :starved(stamp) => stamp
    :present(stamp, _) | :overtaken(stamp, _) => stamp
    :history(stamp, _) => stamp
    :record(entry) | :recorded(entry) | :inquiry(entry) | :verdict(entry, _) => entry.stamp
  }
}

// The sender is among those who get it.
pub fn to_all(from: ShopId, shops: Int, message: Message) -> List<Envelope> {
  List.filled_by(shops, to => Envelope { from, to, message })
}
