// Which shops have power, and which can reach each other.
import ./book { ShopId }
import ./scenario { Outage }

// Shops are linked if they're on the same island.
data Site { has_power: Bool = true, island: Int = 0 }

pub type Network { sites: List<Site>, split_count: Int = 0 }
  claim @split_count >= 0 and every site in @sites { site.island <= @split_count }

pub spec fn Network.shop_count(self) -> Int { @sites.size }

pub spec fn Network.is_dark(self, shop: ShopId) -> Bool {
  @sites.get(shop) is some(site) and not site.has_power
}

pub spec fn Network.links(self, a: ShopId, b: ShopId) -> Bool {
  @sites.get(a) is some(x) and @sites.get(b) is some(y) and x.island == y.island
}

pub fn Network.new(shops: Size) -> Network {
  claim result.shop_count() == shops
  claim every a in 0..shops {
    not result.is_dark(a) and every b in 0..shops { result.links(a, b) }
  }

  Network { sites: List.filled(shops, Site {}) }
}

pub fn Network.apply(edit self, outage: Outage) {
  claim @shop_count() == (old self).shop_count()
  claim every shop in 0..@shop_count() {
    @is_dark(shop) == match outage {
      :power_off(shops) => (old self).is_dark(shop) or shops.has(shop)
      :power_on(shops) => (old self).is_dark(shop) and not shops.has(shop)
      :split(_) | :join => (old self).is_dark(shop)
    }
  }

  claim every a in 0..@shop_count() {
    every b in 0..@shop_count() {
      @links(a, b) == match outage {
        :split(shops) if shops.has(a) or shops.has(b) => shops.has(a) and shops.has(b)
        :join => true
        else => (old self).links(a, b)
      }
    }
  }

  match outage {
    :power_off(shops) => for shop in shops { @sites[shop].has_power = false }
    :power_on(shops) => for shop in shops { @sites[shop].has_power = true }
    :split(shops) => {
      @split_count += 1
      for at, shop in shops {
        invariant @sites.size == (old @sites).size and every id, site in @sites {
          was = (old @sites)[id]
          site == if shops[..at].has(id) { Site { ..was, island: @split_count } } else { was }
        }

        @sites[shop].island = @split_count
      }
    }
    :join => for edit site in @sites { site.island = 0 }
  }
}

pub fn Network.has_power(self, shop: ShopId) -> Bool {
  claim result == not @is_dark(shop)

  @sites[shop].has_power
}

// The sender's power doesn't matter, since a message may outlive it.
pub fn Network.carries(self, from: ShopId, to: ShopId) -> Bool {
  claim result == (@links(from, to) and not @is_dark(to))

  @sites[to].has_power and @sites[from].island == @sites[to].island
}

// The shops that have power, in groups that can reach each other.
pub fn Network.groups(self) -> List<List<ShopId>> {
  var islands = Map<Int, List<ShopId>>()
  for shop, site in @sites {
    if site.has_power { islands.get_or_insert(site.island, []).push(shop) }
  }

  islands.values()
}

// A shop that has power can reach itself.
pub fn Network.reachable_from(self, shop: ShopId) -> List<ShopId> {
  @groups().first_where(group => group.has(shop)) else []
}

test "outages divide the shops into groups" {
  var network = Network.new(5)
  network.apply(:split([1, 2, 3]))
  network.apply(:split([3]))
  network.apply(:power_off([4]))
  expect network.groups() == [[0], [1, 2], [3]]
  expect network.reachable_from(2) == [1, 2] and network.reachable_from(4).is_empty()
  expect network.carries(4, 0) and not network.carries(0, 4) and not network.carries(0, 1)

  network.apply(:join)
  network.apply(:power_on([4]))
  expect network.groups() == [[0, 1, 2, 3, 4]]
}
