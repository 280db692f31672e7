// A close or a cut waits its turn behind its shop's earlier requests.
import ../book { ShopId }
import ../ledger { Run }
import ../model
import ../operations { Operation }
import ../quorums { FewShops, plan_for }
import ../scenario
import ../simulation { Percent }
import ./drawing { stormy_steps }
import ./helpers { all_clear, answered_at, cloths_listed, outcome_of, play_steps, play_text }

// Each pair of jobs at one shop where the second had to come after the first, and didn't.
fn Run.out_of_turn(self) -> List<(Size, Size)> {
  answers = @log.filter_map(((_, note)) => if note is :completed(job) { job } else { none })
  var pairs = List<(Size, Size)>()
  for place, later in answers {
    for earlier, job in @jobs[..later] {
      if job.shop == @jobs[later].shop
          and model.comes_after(@jobs[later].request, job.request)
          and not answers[..place].has(earlier) {
        pairs.push((earlier, later))
      }
    }
  }

  pairs
}

// Whether a line that said that cut can proceed and close must wait was the shop's latest, at some
// moment of the quarter second before `end`. A shop may take that long to act on the next line.
fn Run.could_only_cut(self, shop: ShopId, end: Duration) -> Bool {
  var could = false
  for (at, note) in @log {
    :changed(_, forecasts) = note else continue
    if at > end { break }
    if at < end - 250ms { could = false }
    if forecasts.first_where(forecast => forecast.group.has(shop)) is some(line) {
      could = could or (line.can_proceed.has(:cut) and not line.can_proceed.has(:close))
    }
  }

  could
}

test "in a storm, each shop answers its requests in turn" (
  shops: FewShops,
  first: Operation,
  is_lossy: Bool,
  seed: Int,
) {
  set_time_limit(120s)
  var steps = stormy_steps(shops, seed)
  steps.append(all_clear(shops, steps[steps.size - 1].at + 10s))
  run = play_steps(steps, plan_for(shops, first), if is_lossy { 30 } else { 0 }, seed)
  expect run.jobs.all(job => job.completion is not none)
  for (earlier, later) in run.out_of_turn() {
    expect run.jobs[earlier].request == :close and run.jobs[later].request == :cut
    expect run.could_only_cut(run.jobs[later].shop, answered_at(run, later))
  }
}

test "a cancel, a close and a cut that waited for power keep their turns, whatever the seed" {
  set_time_limit(120s)
  day = """
    09:00 add a 10 m of linen
    09:01 off a
    09:05 cancel a a-1
    09:30 close a
    09:31 cut a
    10:00 on a
    """

  run = play_text(:add, day, seed: each(1..=200))
  expect outcome_of(run, 1) is :canceled(_) and cloths_listed(run, 2).is_empty()
  expect outcome_of(run, 3) is :cut(list) and list.number == 1
}

test "a cut that can proceed doesn't wait for a close that can't, or for what that waits for" {
  ahead = each("", "09:02 cancel a a-1", "09:02 amend a a-1 silk")
  run = play_text(:add, "09:00 close b\n09:01 off c\n{ahead}\n09:02 close a\n09:02 cut a")
  cut = run.jobs.size - 1
  expect run.jobs[cut - 1].completion is none
  expect outcome_of(run, cut) is :cut(_) and answered_at(run, cut) < 9h + 2m + 2s
}

// Three shops, of which a cut needs two and a close needs all. Returns the number of the list that
// the last request, a cut, was given.
fn last_cut(text: Str, loss: Percent, seed: Int) -> Int? {
  run = play_text(:add, text, loss, seed)
  if outcome_of(run, run.jobs.size - 1) is :cut(list) { list.number } else { none }
}

test "a cut keeps its turn when the shops come back one line at a time" (seed: Int) {
  lost = each("a b c", "b c")
  day = "09:00 off {lost}\n09:01 close a\n09:02 cut a\n10:00 on a\n10:00 on b\n10:00 on c"
  expect last_cut(day, 0, seed) == 1
}

test "a cut that has gone first goes back to its turn, if it's interrupted" (seed: Int) {
  (lost, back) = each(("off a", "on a c"), ("off b", "on b c"), ("split a", "on c\n10:00 join"))
  day = "09:00 off c\n09:01 close a\n09:02 cut a\n09:02:00.015 {lost}\n10:00 {back}"
  expect last_cut(day, 0, seed) == 1
}

test "a cut waits for a close that gets through as the outage begins" {
  set_time_limit(120s)
  day = "09:00 close a\n09:00 cut a\n09:00:00.{(each(0..50) * 10).zero_pad(3)} off c"
  run = play_text(:add, day, seed: each(1..=4))
  expect (outcome_of(run, 1) is :cut(_)) == (run.jobs[0].completion is not none)
}

test "lost messages alone never let a cut go first" (seed: Int) {
  expect last_cut("09:00 close a\n09:00 cut a", 60, seed) == 1
}

// Two rounds take at most 320 ms, and a lone shop can record any of these.
test "a request whose turn has come isn't held up by a doubt about what it waited for" (seed: Int) {
  earlier = each("add a silk\n09:30 add a wool", "cancel a b-1", "amend a b-1 silk")
  day = scenario.parse("""
    shops a b
    09:00 add b denim
    09:01 off a
    09:30 {earlier}
    09:30 close a
    10:00 on a
    """)

  run = simulation.play(day, plan_for(2, :add), 0, seed)
  last = run.jobs.size - 1
  expect answered_at(run, last) - answered_at(run, last - 1) <= 320ms
}

test "a wait for its turn is shown after five seconds, like one behind its own kind" {
  run = play_text(:close, "09:00 add a linen\n".repeat(60) + "09:00 close a")
  expect run.log.has((9h + 5s, :waits(59, :slow_network)))
  expect run.log.has((9h + 5s, :waits(60, :slow_network)))
  expect cloths_listed(run, 60).size == 60
}
