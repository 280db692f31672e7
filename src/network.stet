// Which shops have power, and which can reach each other.
import ./book { ShopId }
import ./scenario { Outage }

// Shops are linked if they're on the same island.
data Site { has_power: Bool = true, island: Int = 0 }

pub type Network { sites: List<Site>, split_count: Int = 0 }

pub fn Network.new(shops: Size) -> Network { Network { sites: List.filled(shops, Site {}) } }

pub fn Network.apply(edit self, outage: Outage) {
  match outage {
    :power_off(shops) => for shop in shops { @sites[shop].has_power = false }
    :power_on(shops) => for shop in shops { @sites[shop].has_power = true }
    :split(shops) => {
      @split_count += 1
      for shop in shops { @sites[shop].island = @split_count }
    }
    :join => for edit site in @sites { site.island = 0 }
  }
}

pub fn Network.has_power(self, shop: ShopId) -> Bool { @sites[shop].has_power }

// The sender's power doesn't matter, since a message may outlive it.
pub fn Network.carries(self, from: ShopId, to: ShopId) -> Bool {
  @sites[to].has_power and @sites[from].island == @sites[to].island
}

// The shops that have power, in groups that can reach each other.
pub fn Network.groups(self) -> List<List<ShopId>> {
  var islands = Map<Int, List<ShopId>>()
  for shop, site in @sites {
    if site.has_power { islands.get_or_insert(site.island, []).push(shop) }
  }

  islands.values()
}

// A shop that has power can reach itself.
pub fn Network.reachable_from(self, shop: ShopId) -> List<ShopId> {
  @groups().first_where(group => group.has(shop)) else []
}

test "outages divide the shops into groups" {
  var network = Network.new(5)
  network.apply(:split([1, 2, 3]))
  network.apply(:split([3]))
  network.apply(:power_off([4]))
  expect network.groups() == [[0], [1, 2], [3]]
  expect network.reachable_from(2) == [1, 2] and network.reachable_from(4).is_empty()
  expect network.carries(4, 0) and not network.carries(0, 4) and not network.carries(0, 1)

  network.apply(:join)
  network.apply(:power_on([4]))
  expect network.groups() == [[0, 1, 2, 3, 4]]
}
