// Random storms of requests and outages, checked against the one-shop model and the steps.
import ../ledger { Run }
import ../model { Served }
import ../operations { Operation, must_see }
import ../quorums { FewShops, Plan, plan_for }
import ../scenario { Step }
import ./drawing { stormy_steps }
import ./helpers { all_clear, completion_of, play_steps }
import ./reach { can_reach, could_reach, reached_count }

fn expect_quorums_were_reached(run: Run, steps: [Step], plan: Plan) {
  for job in run.jobs {
    done = job.completion else continue
    expect could_reach(steps, job.shop, job.shop, done.at, done.at)

    quorum = plan.quorum(job.request.operation())
    reached = reached_count(steps, plan, job, done.at)
    expect reached >= quorum.reads and reached >= quorum.writes
  }
}

test "a busy, stormy minute keeps one book, and serves nothing without its quorum" (
  shops: FewShops,
  first: Operation,
  seed: Int,
) {
  set_time_limit(120s)
  var steps = stormy_steps(shops, seed)
  steps.append(all_clear(shops, steps[steps.size - 1].at))
  run = play_steps(steps, plan_for(shops, first), 20, seed)
  expect_quorums_were_reached(run, steps, plan_for(shops, first))

  var served = List<Served>()
  for index, job in run.jobs {
    number = run.jobs[..index + 1].count(other => {
      other.shop == job.shop and other.request.operation() == job.request.operation()
    })

    served.push(Served { request: job.request, number, entry: completion_of(run, index).entry })
  }

  model.expect_one_book(served)
}

test "when a storm never lifts, a request is left waiting only for the reason that's given" (
  shops: FewShops,
  first: Operation,
  seed: Int,
) {
  set_time_limit(120s)
  steps = stormy_steps(shops, seed)
  plan = plan_for(shops, first)
  run = play_steps(steps, plan, 0, seed)
  expect_quorums_were_reached(run, steps, plan)
  for (_, note) in run.log {
    :still_waits(index, obstacle) = note else continue
    job = run.jobs[index]
    operation = job.request.operation()
    reachable = List.filled_by(shops, shop => shop).filter(shop => can_reach(steps, job.shop, shop))
    expect job.completion is none
    if reachable.is_empty() {
      expect obstacle == :no_power
    } else if reachable.size < plan.quorum(operation).needs() {
      expect obstacle == :too_few(reachable.size)
    } else {
      expect obstacle is :in_doubt(stamp)
        and must_see(operation, stamp.operation)
        and not reachable.has(stamp.shop)
    }
  }
}
