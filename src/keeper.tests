import ./book { Order, Ticket }
import ./operations { Operation }

fn stamp(operation: Operation, time: Int) -> Stamp { Stamp { time, shop: 0, operation } }

fn added(time: Int) -> Entry {
  order = Order { ticket: Ticket { shop: 0, number: time }, cloth: "linen" }
  Entry(stamp(:add, time), :added(order))
}

fn keeper_with(entries: [(Entry, Verdict)]) -> Keeper {
  var keeper = Keeper.new()
  for (entry, verdict) in entries {
    _ = keeper.answer(:record(entry))
    _ = keeper.answer(:verdict(entry, verdict))
  }

  keeper
}

test "a history has the completed entries that the reader depends on" {
  var keeper = keeper_with([(added(1), :completed), (added(2), :abandoned), (added(9), :completed)])
  expect keeper.answer(:gather(stamp(:close, 5), [])) == :history(stamp(:close, 5), [added(1)])
  expect keeper.answer(:gather(stamp(:cut, 5), [])) == :history(stamp(:cut, 5), [])
  expect keeper.answer(:roll_call(stamp(:add, 1))) == :present(stamp(:add, 1), 9)
}

test "an entry can't slip in behind a reader that had to see it" {
  var keeper = Keeper.new()
  _ = keeper.answer(:gather(stamp(:close, 5), []))
  _ = keeper.answer(:gather(stamp(:close, 2), []))  // A late reader doesn't lower the fence.
  _ = keeper.answer(:gather(stamp(:cut, 8), []))    // A cut doesn't have to see orders.
  expect keeper.answer(:record(added(4))) == :overtaken(stamp(:add, 4), 8, :close)
  expect keeper.answer(:record(added(6))) == :recorded(added(6))
}

test "a shop gives no history while it's in doubt" {
  var keeper = Keeper.new()
  _ = keeper.answer(:record(added(1)))
  expect keeper.answer(:gather(stamp(:close, 5), [])) is none
  expect keeper.answer(:inquiry(added(1).stamp)) is none

  _ = keeper.answer(:verdict(added(1), :completed))
  expect keeper.answer(:record(added(1))) == :recorded(added(1))  // A repeat raises no new doubt.
  expect keeper.answer(:gather(stamp(:close, 5), [])) == :history(stamp(:close, 5), [added(1)])
  expect keeper.answer(:inquiry(added(1).stamp)) == :verdict(added(1), :completed)
}

test "a reader can settle a doubt, but records nothing by that" {
  var keeper = Keeper.new()
  _ = keeper.answer(:record(added(1)))
  expect keeper.answer(:gather(stamp(:close, 5), [added(1), added(2)]))
    == :history(stamp(:close, 5), [added(1)])
  expect not keeper.has_recorded(added(2))
}

test "a keeper foresees the doubts that any three messages would leave it with" {
  news: List<Message> = [
    :record(added(1)),
    :record(added(2)),
    :verdict(added(2), :abandoned),
    :gather(stamp(:close, 5), []),
  ]

  incoming = [news[each(0..4)], news[each(0..4)], news[each(0..4)]]
  var keeper = keeper_with([(added(1), :completed)])
  foreseen = keeper.doubts_after(incoming)
  for message in incoming { _ = keeper.answer(message) }
  expect foreseen == keeper.doubts
}

test "a look is only named as the overtaker if no rival is to blame" {
  var keeper = Keeper.new()
  _ = keeper.answer(:gather(stamp(:look, 9), []))
  _ = keeper.answer(:gather(stamp(:close, 5), []))
  expect keeper.answer(:record(added(4))) == :overtaken(stamp(:add, 4), 9, :close)
  expect keeper.answer(:record(added(6))) == :overtaken(stamp(:add, 6), 9, :look)
}
