// What customers and cutters can rely on in any run. These speak of what each was told, of the
// clock and of the book's order, and not of the table of which operation must see which.
part of ledger

spec fn Job.outcome(self) -> Outcome? { @entry()?.outcome.value }

// By the clock, this job was completed no later than the other.
spec fn Job.was_done_by(self, other: Job) -> Bool {
  @completion is some(a) and other.completion is some(b) and a.at <= b.at
}

// Both jobs were completed, and this one comes first in the book.
spec fn Job.is_earlier_in_book(self, other: Job) -> Bool {
  @entry() is some(a) and other.entry() is some(b) and a.stamp.is_before(b.stamp)
}

// The job canceled the order, or put it on a list.
spec fn Job.canceled_or_listed(self, ticket: Ticket) -> Bool {
  @outcome() == :canceled(ticket)
    or (@outcome() is some(:closed(list)) and book.includes(list.orders, ticket))
}

// The job canceled the order, or put it on a list that came before this one.
spec fn Job.canceled_or_listed_before(self, ticket: Ticket, list: CuttingList) -> Bool {
  @outcome() == :canceled(ticket)
    or (@outcome() is some(:closed(earlier))
      and earlier.number < list.number
      and book.includes(earlier.orders, ticket))
}

// The job asked for this cloth, and was told that the order has it.
spec fn Job.gave(self, order: Order) -> Bool {
  match @outcome() {
    some(:added(taken)) => taken == order and @request == :add(order.cloth)
    some(:amended(amended, _)) => amended == order and @request == :amend(order)
    else => false
  }
}

spec fn Job.took(self, ticket: Ticket) -> Bool {
  @outcome() is some(:added(order)) and order.ticket == ticket
}

// The job's answer has the order's line under it.
spec fn Job.shows(self, order: Order) -> Bool {
  match @outcome() {
    some(:closed(list)) => list.orders.has(order)
    some(:found(found, _)) => found == order
    some(:overview(open, _)) => open.has(order)
    else => false
  }
}

// An order that was taken before a close was asked for is on its list, unless it had been canceled
// or put on an earlier list by the time of the close's answer.
pub proof fn list_misses_no_order(run: Run, add: Job, close: Job, order: Order, list: CuttingList) {
  require run.jobs.has(add), add.outcome() == :added(order)
  require run.jobs.has(close), close.outcome() == :closed(list)
  require add.precedes(close)

  claim book.includes(list.orders, order.ticket) or any job in run.jobs {
    job.canceled_or_listed_before(order.ticket, list) and job.was_done_by(close)
  }

  is_right_in_run(run, close)
  spec past = past_of(run, close)
  if book.includes(list.orders, order.ticket) { return }
  prove book.was_canceled(past, order.ticket) or book.was_listed(past, order.ticket)
}

// A list or a look has only orders that had been taken by then, with cloth that they had been given
// by then.
pub proof fn no_order_is_invented(run: Run, reader: Job, order: Order) {
  require run.jobs.has(reader), reader.shows(order)

  claim any job in run.jobs { job.took(order.ticket) and job.was_done_by(reader) }
  claim any job in run.jobs { job.gave(order) and job.was_done_by(reader) }

  is_right_in_run(run, reader)
}

// An amend that's later in the book gave the order this cloth, between the first one's answer and
// the reader's. It may have been asked for first.
spec fn was_amended_again(run: Run, amend: Job, order: Order, reader: Job) -> Bool {
  any later in run.jobs {
    amend.is_earlier_in_book(later)
      and later.request == :amend(order)
      and later.gave(order)
      and amend.was_done_by(later)
      and later.was_done_by(reader)
  }
}

// If I'm told that my order is amended, then any list that has it has that cloth, unless an amend
// that's later in the book replaced it. So does any look that's asked for afterwards.
pub proof fn amend_is_honored(run: Run, amend: Job, reader: Job, order: Order, shown: Order) {
  require run.jobs.has(amend), amend.request == :amend(order), amend.gave(order)
  require run.jobs.has(reader), reader.shows(shown), shown.ticket == order.ticket
  require reader.request == :close or amend.precedes(reader)

  claim shown == order or was_amended_again(run, amend, shown, reader)

  is_right_in_run(run, amend)
  is_right_in_run(run, reader)
  some(mine) = amend.entry() else return
  some(theirs) = reader.entry() else return
  spec past = past_of(run, reader)

  // A list that came first would have made the amend too late.
  prove not book.was_listed(past_of(run, amend), order.ticket)
  prove entries_of(run.jobs).has(theirs) and entries_of(run.jobs).has(mine)
  prove mine.stamp.is_before(theirs.stamp)
  prove past.has(mine) and book.is_latest(past, shown)
  prove every latest in past {
    if latest.outcome.version() == shown and not latest.stamp.is_before(mine.stamp) {
      shown == order or was_amended_again(run, amend, shown, reader)
    }
  } by {
    prove book.was_added(past_of(run, amend), order.ticket)
    prove latest == mine
      or (mine.stamp.is_before(latest.stamp) and latest.outcome is :amended(_, _))
  }
}

// An amend is later in the book than another if it's asked for later at the same shop, or after the
// other's answer. Otherwise either may be first, as shops share no clock.
pub proof fn amend_is_the_later_one(run: Run, first: Job, second: Job) {
  require run.jobs.has(first), first.request is :amend(_)
  require run.jobs.has(second), second.request is :amend(_), second.completion is not none
  require run.has_in_order(first, second) or first.precedes(second)

  claim first.is_earlier_in_book(second)
}

// A look's answer is right for the book up to one place. That part has all that was completed
// before the look was asked for, and nothing that wasn't completed by its answer.
pub proof fn look_shows_one_moment(run: Run, look: Job, outcome: Outcome) {
  require run.jobs.has(look), look.request is :look(_), look.outcome() == outcome

  claim book.is_right(outcome, past_of(run, look))
  claim every job in run.jobs {
    if job.request is not :look(_) and job.entry() is some(entry) {
      if past_of(run, look).has(entry) { job.was_done_by(look) } else { not job.precedes(look) }
    }
  }
}

// A look never calls an order open if it was canceled or listed before the look was asked for.
pub proof fn look_is_not_stale(run: Run, job: Job, look: Job, order: Order) {
  require run.jobs.has(job), job.canceled_or_listed(order.ticket)
  require run.jobs.has(look), job.precedes(look)

  claim look.outcome() != :found(order, :open)
  claim if look.outcome() is some(:overview(open, _)) { not open.has(order) }

  is_right_in_run(run, look)
}

// Every other answer would be just as right if nobody had looked.
pub proof fn looking_changes_nothing(run: Run, job: Job, outcome: Outcome) {
  require run.jobs.has(job), job.outcome() == outcome

  claim book.is_right(
    outcome,
    past_of(run, job).filter(entry => entry.outcome.operation() != :look),
  )

  is_right_in_run(run, job)
}

// A customer who has been given a ticket is never told that there's no such order.
pub proof fn ticket_is_honored(run: Run, add: Job, job: Job, order: Order) {
  require run.jobs.has(add), run.jobs.has(job)
  require add.outcome() == :added(order), add.precedes(job)

  claim job.outcome() != :no_such_order(order.ticket)
  claim job.outcome() != :not_found(order.ticket)
  claim if job.outcome() is some(:not_amended(asked, :no_such_order)) {
    asked.ticket != order.ticket
  }

  is_right_in_run(run, job)
}

// Cutters are only told that no list is ready if all that were closed before they asked are cut.
pub proof fn no_list_is_overlooked(run: Run, close: Job, cut: Job, list: CuttingList) {
  require run.jobs.has(close), close.outcome() == :closed(list)
  require run.jobs.has(cut), cut.outcome() == :nothing_to_cut
  require close.precedes(cut)

  claim any job in run.jobs {
    job.outcome() is some(:cut(done)) and done.number == list.number and job.was_done_by(cut)
  }

  is_right_in_run(run, cut)
  prove book.was_cut(past_of(run, cut), list.number)
}

// The two were asked for at one shop, on an earlier and a later line.
spec fn Run.has_in_order(self, first: Job, second: Job) -> Bool {
  first.shop == second.shop and any j, job in @jobs {
    job == second and any i in 0..j { @jobs[i] == first }
  }
}

// A close isn't answered until every add, cancel and amend that was asked for earlier at its shop
// has been. Nor is a cut until every such close has been, unless an outage's line let it go first.
pub proof fn is_answered_in_turn(run: Run, first: Job, second: Job) {
  require run.has_in_order(first, second), second.completion is not none

  claim if first.request is :add(_) | :cancel(_) | :amend(_) and second.request == :close {
    first.was_done_by(second)
  }

  claim if first.request == :close and second.request == :cut {
    first.was_done_by(second) or could_only_cut(run.log, second.shop)
  }
}

// If I ask a shop to cancel or amend an order, then a close that's asked for later at that shop
// never makes me too late.
pub proof fn later_close_is_never_too_soon(run: Run, job: Job, close: Job, list: CuttingList) {
  require run.has_in_order(job, close), close.outcome() == :closed(list)

  claim if job.outcome() is some(:too_late(_, number) | :not_amended(_, :on_list(number))) {
    number != list.number
  }

  is_right_in_run(run, job)
  is_right_in_run(run, close)
}

// A close never leaves for a later list an order that was asked for earlier at its shop. The order
// has been taken, and is on this list unless it was canceled or is on an earlier one.
pub proof fn close_leaves_no_earlier_order(run: Run, add: Job, close: Job, list: CuttingList) {
  require run.has_in_order(add, close), add.request is :add(_), close.outcome() == :closed(list)

  claim add.outcome() is some(:added(order))
    and (book.includes(list.orders, order.ticket) or any job in run.jobs {
      job.canceled_or_listed_before(order.ticket, list) and job.was_done_by(close)
    })

  is_right_in_run(run, close)
}

// So no later list has it.
pub proof fn no_later_list_has_it(run: Run, add: Job, close: Job, other: Job, ticket: Ticket) {
  require run.has_in_order(add, close), add.took(ticket), run.jobs.has(other)

  claim if close.outcome() is some(:closed(list))
      and other.outcome() is some(:closed(later))
      and later.number > list.number {
    not book.includes(later.orders, ticket)
  }

  some(:closed(list)) = close.outcome() else return
  some(:closed(later)) = other.outcome() else return
  some(taken) = add.entry() else return
  some(mine) = close.entry() else return
  some(theirs) = other.entry() else return
  if later.number <= list.number { return }
  is_right_in_run(run, close)
  is_right_in_run(run, other)

  // The later list knew all that the close did, and the close's list too.
  prove entries_of(run.jobs).has(mine) and entries_of(run.jobs).has(theirs)
  prove not past_of(run, close).has(theirs)
  prove mine.stamp.is_before(theirs.stamp)
  prove past_of(run, other).has(mine)
  prove every entry in past_of(run, close) { past_of(run, other).has(entry) }
  prove past_of(run, close).has(taken)
  spec past = past_of(run, other)
  prove book.was_added(past_of(run, close), ticket)
  prove if book.was_canceled(past_of(run, close), ticket) { book.was_canceled(past, ticket) }
  prove if book.was_listed(past_of(run, close), ticket) { book.was_listed(past, ticket) }
  prove if book.is_open(past_of(run, close), ticket) { book.includes(list.orders, ticket) }
  prove if book.includes(list.orders, ticket) { book.was_listed(past, ticket) }
  prove not book.is_open(past, ticket)
}

// The entries that come before the job's in the book.
spec fn past_of(run: Run, job: Job) -> [Entry] {
  entry = job.entry() else return []
  book.before(entry.stamp, entries_of(run.jobs))
}

proof fn is_right_in_run(run: Run, job: Job) {
  require run.jobs.has(job)

  claim if job.outcome() is some(outcome) { book.is_right(outcome, past_of(run, job)) }
  claim every entry in past_of(run, job) {
    if must_see(job.request.operation(), entry.outcome.operation()) {
      any other in run.jobs { other.entry() == entry and other.was_done_by(job) }
    }
  }
}
