// What customers and cutters can rely on in any run. These speak only of what each was told, and of
// the clock, and not of stamps or of the table of which operation must see which.
part of ledger

spec fn Job.outcome(self) -> Outcome? { @entry()?.outcome.value }

// By the clock, this job was completed no later than the other.
spec fn Job.was_done_by(self, other: Job) -> Bool {
  @completion is some(a) and other.completion is some(b) and a.at <= b.at
}

// The job canceled the order, or put it on a list that came before this one.
spec fn Job.settled(self, ticket: Ticket, list: CuttingList) -> Bool {
  @outcome() == :canceled(ticket)
    or (@outcome() is some(:closed(earlier))
      and earlier.number < list.number
      and book.includes(earlier.orders, ticket))
}

// The job asked for this cloth, and was told that the order has it.
spec fn Job.gave(self, order: Order) -> Bool {
  match @outcome() {
    some(:added(taken)) => taken == order and @request == :add(order.cloth)
    some(:amended(amended, _)) => amended == order and @request == :amend(order)
    else => false
  }
}

spec fn Job.took(self, ticket: Ticket) -> Bool {
  @outcome() is some(:added(order)) and order.ticket == ticket
}

// An order that was taken before a close was asked for is on its list, unless it had been canceled
// or put on an earlier list by the time of the close's answer.
pub proof fn list_misses_no_order(run: Run, add: Job, close: Job, order: Order, list: CuttingList) {
  require run.jobs.has(add), add.outcome() == :added(order)
  require run.jobs.has(close), close.outcome() == :closed(list)
  require add.precedes(close)

  claim book.includes(list.orders, order.ticket)
    or any job in run.jobs { job.settled(order.ticket, list) and job.was_done_by(close) }

  is_right_in_run(run, close)
  spec past = past_of(run, close)
  if book.includes(list.orders, order.ticket) { return }
  prove book.was_added(past, order.ticket) and not book.is_open(past, order.ticket)
  prove book.was_canceled(past, order.ticket) or book.was_listed(past, order.ticket)
}

// A list has only orders that had been taken by then, with cloth that they had been given by then.
pub proof fn list_invents_no_order(run: Run, close: Job, order: Order, list: CuttingList) {
  require run.jobs.has(close), close.outcome() == :closed(list), list.orders.has(order)

  claim any job in run.jobs { job.took(order.ticket) and job.was_done_by(close) }
  claim any job in run.jobs { job.gave(order) and job.was_done_by(close) }

  is_right_in_run(run, close)
}

// A customer who has been given a ticket is never told that there's no such order.
pub proof fn ticket_is_honored(run: Run, add: Job, cancel: Job, order: Order) {
  require run.jobs.has(add), run.jobs.has(cancel)
  require add.outcome() == :added(order), add.precedes(cancel)

  claim cancel.outcome() != :no_such_order(order.ticket)

  is_right_in_run(run, cancel)
}

// Cutters are only told that no list is ready if all that were closed before they asked are cut.
pub proof fn no_list_is_overlooked(run: Run, close: Job, cut: Job, list: CuttingList) {
  require run.jobs.has(close), close.outcome() == :closed(list)
  require run.jobs.has(cut), cut.outcome() == :nothing_to_cut
  require close.precedes(cut)

  claim any job in run.jobs {
    job.outcome() is some(:cut(done)) and done.number == list.number and job.was_done_by(cut)
  }

  is_right_in_run(run, cut)
  prove book.was_cut(past_of(run, cut), list.number)
}

// The entries that come before the job's in the book.
spec fn past_of(run: Run, job: Job) -> [Entry] {
  entry = job.entry() else return []
  book.before(entry.stamp, entries_of(run.jobs))
}

proof fn is_right_in_run(run: Run, job: Job) {
  require run.jobs.has(job)

  claim if job.outcome() is some(outcome) { book.is_right(outcome, past_of(run, job)) }
  claim every entry in past_of(run, job) {
    if must_see(job.request.operation(), entry.outcome.operation()) {
      any other in run.jobs { other.entry() == entry and other.was_done_by(job) }
    }
  }
}
