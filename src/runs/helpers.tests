// Plays a whole run for a test, and reads what came of it. A job is given by its position among the
// scenario's requests.
import ../book { Outcome }
import ../ledger { Completion, Run }
import ../operations { Operation }
import ../quorums { Plan, plan_for }
import ../scenario { Scenario, Step }
import ../simulation { Percent }

// Plays these lines of a scenario at shops a, b and c, whose owner ranks one operation first.
pub fn play_text(first: Operation, lines: Str, loss: Percent = 0, seed: Int = 1) -> Run {
  simulation.play(scenario.parse("shops a b c\n{lines}"), plan_for(3, first), loss, seed)
}

pub fn shop_names(plan: Plan) -> List<Text> { List.filled_by(plan.shops, shop => "shop{shop}") }

pub fn play_steps(steps: [Step], plan: Plan, loss: Percent, seed: Int) -> Run {
  simulation.play(Scenario { shops: shop_names(plan), steps }, plan, loss, seed)
}

// The steps that end every outage.
pub fn all_clear(shops: Int, at: Duration) -> List<Step> {
  [
    Step { at, action: :change(:join) },
    Step { at, action: :change(:power_on(List.filled_by(shops, shop => shop))) },
  ]
}

pub fn completion_of(run: Run, job: Size) -> Completion {
  run.jobs[job].completion else panic("the job still waits")
}

pub fn answered_at(run: Run, job: Size) -> Duration { completion_of(run, job).at }

pub fn outcome_of(run: Run, job: Size) -> Outcome { completion_of(run, job).entry.outcome }

pub fn cloths_listed(run: Run, close: Size) -> List<Text> {
  :closed(list) = outcome_of(run, close) else panic("the job isn't a close")
  list.orders.map(order => order.cloth)
}
