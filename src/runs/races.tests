// Requests that race with each other get answers that agree on which came first.
import ../book { Outcome }
import ../ledger { Run }
import ../operations { Operation }
import ../quorums { plan_for }
import ../scenario { Step }
import ./helpers { answered_at, cloths_listed, outcome_of, play_steps, play_text }

test "an order that's taken at once is on a list that's asked for in the same millisecond" {
  run = play_text(:add, "09:00 add c linen\n09:00 add c wool\n09:00 close a")
  expect answered_at(run, 1) == 9h and cloths_listed(run, 2) == ["linen", "wool"]
}

test "twenty shops that all close a list at the same moment are all served within a minute" {
  steps = List.filled_by(20, shop => Step { at: 9h, action: :ask(shop, :close) })
  run = play_steps(steps, plan_for(20, :close), 0, each(1..4))
  for job in 0..20 { expect answered_at(run, job) < 9h + 1m }
}

// An order for linen is amended to silk, up to 400 ms before or after another shop's request. A
// list is closed once both have been answered.
fn amend_race(first: Operation, rival: Str, lead: Int) -> (Outcome, Outcome, Run) {
  amend = "09:01:00.{max(-lead, 0).zero_pad(3)} amend b a-1 silk"
  other = "09:01:00.{max(lead, 0).zero_pad(3)} {rival}"
  (race, amend_job) = if lead >= 0 { ("{amend}\n{other}", 1) } else { ("{other}\n{amend}", 2) }
  run = play_text(first, "09:00 add a linen\n{race}\n09:02 close a")
  (outcome_of(run, amend_job), outcome_of(run, 3 - amend_job), run)
}

test "an amend comes wholly before or after its rival, and the answers agree on which" {
  set_time_limit(120s)
  first = each(Operation.add, :cancel, :close)
  lead = each(-10..=10) * 40
  match each(Operation.close, :cancel, :amend) {
    :close => {
      (amend, :closed(list), run) = amend_race(first, "close c", lead) else panic("no list")
      expect (amend, list.orders[0].cloth) is (:amended(_, "linen"), "silk")
        | (:not_amended(_, :on_list(1)), "linen")
      expect list.orders.size == 1 and cloths_listed(run, 3).is_empty()
    }
    :cancel => {
      (amend, cancel, run) = amend_race(first, "cancel c a-1", lead)
      expect amend is :amended(_, "linen") | :not_amended(_, :canceled)
      expect cancel is :canceled(_) and cloths_listed(run, 3).is_empty()
    }
    else => {
      (amend, other, run) = amend_race(first, "amend c a-1 wool", lead)
      if cloths_listed(run, 3) == ["wool"] {
        expect amend is :amended(_, "linen") and other is :amended(_, "silk")
      } else {
        expect other is :amended(_, "linen") and amend is :amended(_, "wool")
        expect cloths_listed(run, 3) == ["silk"]
      }
    }
  }
}

// Silk is asked for at shop a, and waits. Returns the cloth that's listed after another amend.
fn listed_after(lines: Str, seed: Int) -> Text {
  day = "09:00 add a linen\n09:01 off c\n09:02 amend a a-1 silk\n{lines}\n10:30 close c"
  run = play_text(:add, day, seed: seed)
  answers = (outcome_of(run, 1), outcome_of(run, 2))
  cloth = cloths_listed(run, 3)[0]
  expect (answers, cloth) is ((:amended(_, "linen"), :amended(_, "silk")), "wool")
    | ((:amended(_, "wool"), :amended(_, "linen")), "silk")
  cloth
}

test "of two amends that wait at different shops, either may be later in the book" {
  set_time_limit(120s)
  cloths = List.filled_by(10, seed => listed_after("09:50 amend b a-1 wool\n10:00 on c", seed))
  expect cloths.has("silk") and cloths.has("wool")
}

test "an amend is the later one at the same shop, or after the other's answer" (seed: Int) {
  set_time_limit(120s)
  lines = each("09:50 amend a a-1 wool\n10:00 on c", "10:00 on c\n10:00:02 amend b a-1 wool")
  expect listed_after(lines, seed) == "wool"
}
