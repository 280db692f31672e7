// A shop's copy of the book, which answers other shops' questions. All of it is on disk before an
// answer leaves, so a power cut takes nothing from it.
import ./book { Entry, Stamp }
import ./messages { Message, Verdict }

pub type Keeper {
  latest_time: Int = 0,
  fences: [Stamp?; 4] = [none; 4],  // For each operation, the latest stamp to have gathered here.
  pub readonly doubts: Set<Entry> = Set(),  // These are recorded, and have no verdict yet.
  verdicts: Map<Entry, Verdict> = Map(),
}

pub fn Keeper.new() -> Keeper { Keeper {} }

fn Keeper.has_recorded(self, entry: Entry) -> Bool { @doubts.has(entry) or @verdicts.has(entry) }

// Whether an operation that had to see this stamp has already gathered here without it.
fn Keeper.is_overtaken(self, stamp: Stamp) -> Bool {
  @fences.any(fence => fence is some(reader) and reader.depends_on(stamp))
}

fn Keeper.history_for(self, reader: Stamp) -> List<Entry> {
  var history = List<Entry>()
  for entry, verdict in @verdicts {
    if verdict == :completed and reader.depends_on(entry.stamp) { history.push(entry) }
  }

  history
}

// A shop that's in doubt says nothing, and the reader asks again. The fence goes up even then, so
// that new entries can't keep the reader waiting.
fn Keeper.gather(edit self, reader: Stamp) -> Message? {
  @latest_time = max(@latest_time, reader.time)
  edit fence = @fences[Int(reader.operation)]
  if not (fence is some(latest) and reader.is_before(latest)) { fence = reader }
  if @doubts.any(doubt => reader.depends_on(doubt.stamp)) { return none }
  :history(reader, @history_for(reader))
}

fn Keeper.record(edit self, entry: Entry) -> Message {
  if not @has_recorded(entry) {
    if @is_overtaken(entry.stamp) { return :overtaken(entry.stamp, @latest_time) }
    @latest_time = max(@latest_time, entry.stamp.time)
    @doubts.add(entry)
  }

  :recorded(entry)
}

// Returns the reply, if there is one.
pub fn Keeper.answer(edit self, message: Message) -> Message? {
  match message {
    :roll_call(stamp) => :present(stamp, @latest_time)
    :gather(stamp) => @gather(stamp)
    :record(entry) => @record(entry)
    :inquiry(entry) => :verdict(entry, try @verdicts.get(entry))
    :verdict(entry, verdict) => {
      if @doubts.swap_remove(entry) { @verdicts[entry] = verdict }
      none
    }
    :present(_, _) | :history(_, _) | :recorded(_) | :overtaken(_, _) => none  // For a desk.
  }
}
