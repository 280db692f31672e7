// All the shops, and the messages between them. Its caller plays the network, and may take these
// steps in any order.
import ./book { Entry, Request, ShopId }
import ./messages { Envelope }
import ./quorums { Plan }
import ./shop { Shop }

// Messages are numbered from 0, in the order that they were sent.
pub type Cluster {
  pub readonly plan: Plan,
  pub readonly shops: List<Shop>,
  pub readonly in_flight: Map<Int, Envelope> = Map(),
  pub readonly sent_count: Int = 0,
}

pub fn Cluster.new(plan: Plan) -> Cluster {
  Cluster { plan, shops: List.filled_by(plan.shops, id => Shop.new(plan, id)) }
}

// Every entry that any shop has completed. No one shop need know them all.
pub fn Cluster.completed(self) -> List<Entry> {
  @shops.flat_map(shop => shop.desks.flat_map(desk => desk.completed))
}

fn Cluster.post(edit self, take sent: List<Envelope>) {
  for envelope in take sent {
    @in_flight[@sent_count] = envelope
    @sent_count += 1
  }
}

pub fn Cluster.submit(edit self, shop: ShopId, take request: Request) {
  sent = @shops[shop].submit(request)
  @post(sent)
}

pub fn Cluster.tick(edit self, shop: ShopId, dice: Size) {
  sent = @shops[shop].tick(dice)
  @post(sent)
}

pub fn Cluster.lose_power(edit self, shop: ShopId) { @shops[shop].lose_power() }

// The message stays in flight, so it can be delivered again.
pub fn Cluster.deliver(edit self, number: Int) {
  envelope = @in_flight.get(number) else panic("no such message is in flight")
  sent = @shops[envelope.to].receive(envelope)
  @post(sent)
}

pub fn Cluster.discard(edit self, number: Int) { @in_flight.swap_remove(number) }
