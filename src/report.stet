// Words what the command prints.
import unicode
import ./book { Order, Outcome, Request, ShopId, Ticket }
import ./darkness { Darkness }
import ./forecast { Forecast }
import ./ledger { Job, Note, Obstacle, Run }
import ./operations { Operation, must_see }
import ./quorums { Plan }
import ./scenario { Outage }

fn names(operations: [Operation]) -> Text {
  if operations.is_empty() { "nothing" } else { operations.map(each => each.name).join(", ") }
}

pub fn plan_table(plan: Plan) -> Text {
  var rows: List<List<Text>> = [["operation", "reads", "writes", "needs", "must see"]]
  for operation in Operation.all {
    quorum = plan.quorum(operation)
    rows.push([
      operation.name,
      "{quorum.reads}",
      "{quorum.writes}",
      "{quorum.needs()} of {plan.shops}",
      names(Operation.all.filter(other => must_see(operation, other))),
    ])
  }

  unicode.format_table(rows, [:left, :right, :right, :right])
}

fn clock(at: Duration) -> Text {
  seconds = at.seconds()
  "{(seconds / 3600).zero_pad(2)}:{(seconds / 60 % 60).zero_pad(2)}:{(seconds % 60).zero_pad(2)}"
}

fn length(wait: Duration) -> Text {
  seconds = wait.seconds()
  if seconds >= 3600 { return "{seconds / 3600}h {seconds / 60 % 60}m" }
  if seconds >= 60 { return "{seconds / 60}m {seconds % 60}s" }
  if seconds >= 1 { "{seconds}s" } else { "{wait.ms()}ms" }
}

// What it takes to put a run into words.
data Narrator { plan: Plan, shops: [Text] }

fn Narrator.group(self, group: [ShopId]) -> Text { group.map(shop => @shops[shop]).join(", ") }

fn Narrator.ticket(self, ticket: Ticket) -> Text { "{@shops[ticket.shop]}-{ticket.number}" }

fn Narrator.request(self, request: Request) -> Text {
  match request {
    :add(cloth) => "add {cloth}"
    :cancel(ticket) => "cancel {@ticket(ticket)}"
    :close => "close"
    :cut => "cut"
    :amend(order) => "amend {@ticket(order.ticket)} {order.cloth}"
    :look(some(ticket)) => "look {@ticket(ticket)}"
    :look(none) => "look"
  }
}

fn Narrator.outcome(self, outcome: Outcome) -> Text {
  match outcome {
    :added(order) => "taken as {@ticket(order.ticket)}"
    :canceled(_) => "canceled"
    :too_late(_, list) | :not_amended(_, :on_list(list)) => "too late, it's on list {list}"
    :no_such_order(_) | :not_amended(_, :no_such_order) | :not_found(_) =>
      "no such order is in the book"
    :closed(list) => "list {list.number} has {list.orders.size.with_noun("order", "orders")}"
    :cut(list) => "list {list.number} goes to the cutters"
    :nothing_to_cut => "no list is ready"
    :amended(_, old_cloth) => "amended from {old_cloth}"
    :not_amended(_, :canceled) => "too late, it's canceled"
    :found(_, :open) => "open"
    :found(_, :canceled) => "canceled"
    :found(_, :on_list(list)) => "on list {list}"
    :found(_, :cut_with(list)) => "cut with list {list}"
    :overview(open, lists) => "{open.size.with_noun("open order", "open orders")}, "
      + "{lists.size.with_noun("list", "lists")} to cut"
  }
}

// The orders that are printed under the outcome.
fn orders_under(outcome: Outcome) -> List<Order> {
  match outcome {
    :closed(list) => list.orders
    :found(order, _) => [order]
    :overview(open, _) => open
    else => []
  }
}

fn Narrator.obstacle(self, obstacle: Obstacle, operation: Operation) -> Text {
  match obstacle {
    :no_power => "the shop has no power"
    :too_few(reachable) =>
      "it needs {@plan.quorum(operation).needs()} shops and can reach {reachable}"
    :in_doubt(stamp) =>
      "only {@shops[stamp.shop]} knows if its {stamp.operation.name} was completed"
    :slow_network => "the network is busy or losing messages"
  }
}

fn Narrator.outage(self, outage: Outage) -> Text {
  match outage {
    :power_off(shops) => "POWER OFF at {@group(shops)}"
    :power_on(shops) => "POWER ON at {@group(shops)}"
    :split(shops) => "LINKS DOWN between {@group(shops)} and the rest"
    :join => "LINKS UP"
  }
}

fn Narrator.forecast(self, forecast: Forecast) -> Text {
  can = forecast.can_proceed
  cannot = Operation.all.filter(operation => not can.has(operation))
  who = "{forecast.group.size} of {@plan.shops} ({@group(forecast.group)})"
  why = if forecast.in_doubt.is_empty() { "" } else { " (in doubt: {@group(forecast.in_doubt)})" }
  if cannot.is_empty() { return "{who}: everything can proceed" }
  if can.is_empty() { return "{who}: everything must wait{why}" }
  "{who}: {names(can)} can proceed; {names(cannot)} must wait{why}"
}

// Returns the shop that the note is about, if there's one, and its lines.
fn Narrator.note(self, note: Note, jobs: [Job]) -> (Text, List<Text>) {
  match note {
    :changed(outage, forecasts) => {
      var lines: List<Text> = [@outage(outage)]
      for forecast in forecasts { lines.push("  {@forecast(forecast)}") }
      if forecasts.is_empty() { lines.push("  0 of {@plan.shops}: everything must wait") }
      ("", lines)
    }
    :waits(index, obstacle) | :still_waits(index, obstacle) => {
      job = jobs[index]
      verb = if note is :waits(_, _) { "waits" } else { "still waits" }
      reason = @obstacle(obstacle, job.request.operation())
      (@shops[job.shop], ["{@request(job.request)}: {verb}, as {reason}"])
    }
    :completed(index) => {
      job = jobs[index]
      done = job.completion else panic("a completed job has a completion")
      waited = if job.obstacle is none { "" } else { " (waited {length(done.at - job.asked_at)})" }
      var lines: List<Text> = ["{@request(job.request)}: {@outcome(done.entry.outcome)}{waited}"]
      for order in orders_under(done.entry.outcome) {
        lines.push("  {@ticket(order.ticket)}: {order.cloth}")
      }

      (@shops[job.shop], lines)
    }
  }
}

pub fn timeline(run: Run, plan: Plan, shops: [Text]) -> Text {
  narrator = Narrator { plan, shops }
  var rows = List<List<Text>>()
  for (at, note) in run.log {
    (shop, lines) = narrator.note(note, run.jobs)
    rows.push([clock(at), shop, lines[0]])
    for line in lines[1..] { rows.push(["", "", line]) }
  }

  unicode.format_table(rows, [])
}

// Where the summary counts a request.
type Column = at_once | for_power | for_others | undone

// A wait goes under what took most of it: its own shop's power, which no ranking can help, or the
// other shops.
fn column_of(job: Job, darkness: Darkness) -> Column {
  done = job.completion else return :undone
  if job.obstacle is none { return :at_once }
  dark = darkness.between(job.shop, job.asked_at, done.at)
  rest = done.at - job.asked_at - dark
  if dark >= rest { :for_power } else { :for_others }
}

pub fn summary(run: Run, plan: Plan) -> Text {
  darkness = Darkness.new(run, plan.shops)
  var rows: List<List<Text>> = [
    ["operation", "asked", "at once", "waited for power", "for others", "undone", "longest wait"],
  ]

  for operation in Operation.all {
    jobs = run.jobs.filter(job => job.request.operation() == operation)
    columns = jobs.map(job => column_of(job, darkness))
    late = jobs.filter(job => job.obstacle is not none)
    waits = late.filter_map(job => (try job.completion).at - job.asked_at)
    rows.push([
      operation.name,
      "{jobs.size}",
      "{columns.count(column => column == :at_once)}",
      "{columns.count(column => column == :for_power)}",
      "{columns.count(column => column == :for_others)}",
      "{columns.count(column => column == :undone)}",
      if waits.max() is some(longest) { length(longest) } else { "-" },
    ])
  }

  unicode.format_table(rows, [:left, :right, :right, :right, :right, :right, :right])
}
