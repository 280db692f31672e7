// A shop's copy of the book, which answers other shops' questions. All of it is on disk before an
// answer leaves, so a power cut takes nothing from it.
import ./book { Entry, Stamp }
import ./messages { Message, Verdict }
import ./operations { Operation, operation_count }

pub type Keeper {
  pub readonly latest_time: Int = 0,
  // For each operation, the latest stamp to have gathered here.
  fences: [Stamp?; operation_count] = [none; operation_count],
  pub readonly doubts: Set<Entry> = Set(),      // These are recorded, and have no verdict yet.
  verdicts: Map<Entry, Verdict> = Map(),        // A doubt moves here when it's settled.
  entries_by_stamp: Map<Stamp, Entry> = Map(),  // An inquiry has only the stamp.
}
  // `entries_by_stamp` is an index of `verdicts`, with all of its stamps and nothing else.
  claim every stamp, entry in @entries_by_stamp { entry.stamp == stamp and @verdicts.has(entry) }
  claim every entry, _ in @verdicts { @entries_by_stamp.has(entry.stamp) }

  claim every doubt in @doubts { not @verdicts.has(doubt) }
  claim every entry: Entry {
    if @holds(entry) { entry.stamp.time <= @latest_time }
  }
  claim every at, fence in @fences {
    if fence is some(reader) { Int(reader.operation) == at }
  }

pub spec fn Keeper.holds(self, entry: Entry) -> Bool { @doubts.has(entry) or @verdicts.has(entry) }

pub spec fn Keeper.knows(self, entry: Entry, verdict: Verdict) -> Bool {
  @verdicts.get(entry) == verdict
}

// The history has only completed entries. It lacks none here that the reader depends on, unless
// that was abandoned, and the fence keeps it so.
pub spec fn Keeper.stands_by(self, reader: Stamp, history: [Entry]) -> Bool {
  (@fences[Int(reader.operation)] is some(fence) and not fence.is_before(reader))
    and (every entry in history { @knows(entry, :completed) and reader.depends_on(entry.stamp) })
    and every entry: Entry {
      if @holds(entry) and reader.depends_on(entry.stamp) {
        history.has(entry) or @knows(entry, :abandoned)
      }
    }
}

// Whether this keeper may say the message.
pub spec fn Keeper.vouches_for(self, message: Message) -> Bool {
  match message {
    :history(reader, history) => @stands_by(reader, history)
    :gather(_, completed) => completed.is_empty()
    :record(entry) => entry.stamp.operation != :look
    :recorded(entry) => @holds(entry)
    :verdict(entry, verdict) => @knows(entry, verdict)
    else => true
  }
}

pub fn Keeper.new() -> Keeper {
  claim every entry: Entry { not result.holds(entry) }

  Keeper {}
}

pub fn Keeper.has_recorded(self, entry: Entry) -> Bool {
  @doubts.has(entry) or @verdicts.has(entry)
}

// An operation that had to see this stamp, and has already gathered here without it. Look's fence
// comes last, so it's only named if no rival is to blame.
fn Keeper.overtaker(self, stamp: Stamp) -> Operation? {
  for fence in @fences {
    if fence is some(reader) and reader.depends_on(stamp) { return reader.operation }
  }

  none
}

fn Keeper.history_for(self, reader: Stamp) -> List<Entry> {
  claim every entry: Entry {
    result.has(entry) == (@knows(entry, :completed) and reader.depends_on(entry.stamp))
  }

  var history = List<Entry>()
  for entry, verdict in @verdicts {
    if verdict == :completed and reader.depends_on(entry.stamp) { history.push(entry) }
  }

  history
}

// A shop that's in doubt says nothing, and the reader asks again. The fence goes up even then, so
// that new entries can't keep the reader waiting.
fn Keeper.gather(edit self, reader: Stamp) -> Message? {
  @latest_time = max(@latest_time, reader.time)
  edit fence = @fences[Int(reader.operation)]
  if not (fence is some(latest) and reader.is_before(latest)) { fence = reader }
  if @doubts.any(doubt => reader.depends_on(doubt.stamp)) { return none }
  :history(reader, @history_for(reader))
}

fn Keeper.record(edit self, entry: Entry) -> Message {
  if not @has_recorded(entry) {
    if @overtaker(entry.stamp) is some(by) { return :overtaken(entry.stamp, @latest_time, by) }
    @latest_time = max(@latest_time, entry.stamp.time)
    @doubts.add(entry)
  }

  :recorded(entry)
}

fn Keeper.settle(edit self, entry: Entry, verdict: Verdict) {
  if not @doubts.swap_remove(entry) { return }
  @verdicts[entry] = verdict
  @entries_by_stamp[entry.stamp] = entry
}

// Returns the reply, if there is one.
pub fn Keeper.answer(edit self, message: Message) -> Message? {
  // A keeper says only what it can vouch for, and never goes back on it.
  claim if result is some(reply) { @vouches_for(reply) }
  claim every said: Message {
    if (old self).vouches_for(said) { @vouches_for(said) }
  }

  // It makes up no entry and no verdict.
  claim every entry: Entry {
    if @holds(entry) { (old self).holds(entry) or message == :record(entry) }
  }

  claim every entry: Entry {
    every verdict: Verdict {
      if @knows(entry, verdict) {
        (old self).knows(entry, verdict) or message.tells(entry, verdict)
      }
    }
  }

  // Its time never goes back. It tells the time to whoever calls the roll, and calls none itself.
  claim @latest_time >= old @latest_time and result is not some(:roll_call(_))
  claim if result is some(:present(stamp, time)) {
    message == :roll_call(stamp) and time == @latest_time
  }

  match message {
    :roll_call(stamp) => :present(stamp, @latest_time)
    :gather(stamp, completed) => {
      for entry in completed { @settle(entry, :completed) }
      @gather(stamp)
    }
    :record(entry) => @record(entry)
    :inquiry(stamp) => {
      entry = try @entries_by_stamp.get(stamp)
      :verdict(entry, @verdicts[entry])
    }
    :verdict(entry, verdict) => {
      @settle(entry, verdict)
      none
    }
    :present(_, _) | :history(_, _) | :recorded(_) | :overtaken(_, _, _) => none  // For a desk.
    :starved(_) | :hold_looks(_, _) => none  // For other desks.
  }
}

// The doubts that it would have once it had answered these messages.
pub fn Keeper.doubts_after(self, incoming: [Message]) -> Set<Entry> {
  // The verdicts are too many to copy. All that matters of them is that they're never reopened.
  var trial = Keeper { latest_time: @latest_time, fences: @fences, doubts: @doubts }
  for message in incoming {
    if not (message is :record(entry) and @verdicts.has(entry)) { _ = trial.answer(message) }
  }

  trial.doubts
}
