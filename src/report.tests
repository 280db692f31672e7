import ./quorums { FewShops, plan_for }
import ./runs/drawing { stormy_steps }
import ./runs/helpers { all_clear, answered_at, play_steps }
import ./runs/reach { time_in_the_dark }

test "the summary counts each request once, and a wait under the cause that took most of it" (
  shops: FewShops,
  first: Operation,
  is_lifted: Bool,
  seed: Int,
) {
  set_time_limit(120s)
  var steps = stormy_steps(shops, seed)
  if is_lifted { steps.append(all_clear(shops, steps[steps.size - 1].at)) }
  plan = plan_for(shops, first)
  run = play_steps(steps, plan, 0, seed)
  rows = summary(run, plan).lines().map(line => line.words().list()[..6].join(" "))
  for operation in Operation.all {
    var asked = 0, at_once = 0, for_power = 0, for_others = 0, undone = 0
    for index, job in run.jobs {
      if job.request.operation() != operation { continue }
      asked += 1
      if job.completion is none {
        undone += 1
      } else if run.log.any(((_, note)) => note is :waits(shown, _) and shown == index) {
        end = answered_at(run, index)
        dark = time_in_the_dark(steps, job.shop, job.asked_at, end)
        if dark * 2 >= end - job.asked_at { for_power += 1 } else { for_others += 1 }
      } else {
        at_once += 1
      }
    }

    expect rows[Int(operation) + 1]
      == "{operation.name} {asked} {at_once} {for_power} {for_others} {undone}"
  }
}
