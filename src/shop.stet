// One node. It takes an event, and returns the messages to send. Each operation has a desk of its
// own, so a close that has to wait never holds up an order.
import ./book { Request, ShopId }
import ./desk { Desk }
import ./keeper { Keeper }
import ./messages { Envelope }
import ./operations { Operation }
import ./quorums { Plan }

pub type Shop {
  id: ShopId,
  plan: Plan,
  pub readonly keeper: Keeper,
  pub readonly desks: List<Desk>,  // These are in the order of Operation's cases.
}

pub fn Shop.new(plan: Plan, id: ShopId) -> Shop {
  desks = Operation.all.map(operation => Desk.new(plan, id, operation))
  Shop { id, plan, keeper: Keeper.new(), desks }
}

// Whether a tick could make the shop do anything.
pub fn Shop.is_busy(self) -> Bool {
  not @keeper.doubts.is_empty() or @desks.any(desk => not desk.queue.is_empty())
}

pub fn Shop.submit(edit self, take request: Request) -> List<Envelope> {
  @desks[Int(request.operation())].submit(request)
}

pub fn Shop.receive(edit self, envelope: Envelope) -> List<Envelope> {
  var sent = @desks[Int(envelope.message.stamp().operation)].hear(envelope.from, envelope.message)
  if @keeper.answer(envelope.message) is some(reply) {
    sent.push(Envelope { from: @id, to: envelope.from, message: reply })
  }

  sent
}

// Asks again whatever hasn't been answered. Any shop that knows a verdict may pass it on.
pub fn Shop.tick(edit self, dice: Size) -> List<Envelope> {
  var sent = List<Envelope>()
  for edit desk in @desks { sent.append(desk.tick(dice)) }
  for doubt in @keeper.doubts {
    sent.append(messages.to_all(@id, @plan.shops, :inquiry(doubt)))
  }

  sent
}

pub fn Shop.lose_power(edit self) {
  for edit desk in @desks { desk.lose_power() }
}
