import ./model { one_of_each }
import ./quorums { plan_for }

// A shop that has no others, and the messages that it has yet to get from itself.
type Lone { shop: Shop, mail: List<Envelope> = [] }

fn Lone.new(requests: [Request]) -> Lone {
  var lone = Lone { shop: Shop.new(plan_for(1, :add), 0) }
  for request in requests { lone.mail.append(lone.shop.submit(request, proof_only([]))) }
  lone
}

// Delivers verdicts, and the mail about one operation, until one more of its requests is answered.
// No tick comes.
fn Lone.answer(edit self, operation: Operation) {
  count = @shop.desks[Int(operation)].completed.size
  while @shop.desks[Int(operation)].completed.size == count {
    at = @mail.find_where(each => {
      each.message is :verdict(_, _) or each.message.stamp().operation == operation
    }) else panic("the request hasn't begun")

    envelope = @mail.remove(at)
    @mail.append(@shop.receive(envelope))
  }
}

fn Lone.roll_calls(self) -> List<Operation> {
  @mail.filter_map(each => if each.message is :roll_call(stamp) { stamp.operation } else { none })
}

test "a request begins at once, unless it has to come after an earlier one" {
  (earlier, later) = (each(one_of_each), each(one_of_each))
  var lone = Lone.new([earlier, later])
  if model.comes_after(later, earlier) {
    lone.mail.append(lone.shop.tick(0))
    expect lone.roll_calls() == [earlier.operation()]
    lone.answer(earlier.operation())
    expect lone.roll_calls() == [later.operation()]
  } else {
    expect lone.roll_calls() == [earlier.operation(), later.operation()]
  }
}

test "a close waits for every earlier order, and for no later one" {
  var lone = Lone.new([Request.add("linen"), :add("silk"), :close, :add("wool"), :close])
  lone.answer(:add)
  expect lone.roll_calls() == [Operation.add]
  lone.answer(:add)
  expect lone.roll_calls() == [Operation.add, :close]
  lone.answer(:close)
  expect lone.roll_calls() == [Operation.add]  // The second close waits for the wool.
}
