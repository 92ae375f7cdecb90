// Shares oranges among orders, so that as many as possible are used.
//
// Orders differ in days as well as in size, so they can't just take turns. A spare orange may only
// fit in by a chain: it goes to a full order, which passes one of its own to another, and so on to
// an order with room. This is a maximum flow, but a season can have 30 million pairs of an orange
// and an order, which is too many to list for `graph`.
part sharing_rules

import ./order_set { OrderSet }

pub type Sharing {
  pub readonly wanted: List<Size>,  // For each order, the most oranges that it would take.
  pub readonly holders: List<u8?>,  // For each orange, the order that has it.
  room: List<Size>,                 // For each order, how many more it would take.
}
  claim @room.size == @wanted.size
  claim every order, room in @room { count_held(@holders, order) + room == @wanted[order] }

// At first every orange is spare.
pub fn Sharing.new(oranges: Size, take wanted: List<Size>) -> Sharing {
  claim result.wanted == wanted and result.holders.size == oranges
  claim every holder in result.holders { holder is none }

  Sharing { wanted, holders: List.filled(oranges, none), room: wanted }
}

pub fn Sharing.used(self) -> Size { @holders.count(holder => holder is not none) }

// Moves oranges until no chain leads to an order with room. `takers` has the orders that each
// orange may go to, which have to include those of any earlier call.
pub fn Sharing.fill(edit self, takers: [OrderSet]) {
  proved require @respects(takers)
  claim @respects(takers) and @wanted == old @wanted
  claim any full: OrderSet { @keeps_chains_in(full, takers) and @has_filled(full) }

  loop {
    chains = @find_chains(takers)
    if chains.reached.intersection(@open_orders()).first() is none { return }
    @pass_on(takers, chains.onward)
  }
}

fn Sharing.open_orders(self) -> OrderSet {
  claim every order: Int {
    result.holds(order) == (0 <= order < @room.size and @room[order] > 0)
  }

  OrderSet.of(@room.size, order => @room[order] > 0)
}

data Chains {
  reached: OrderSet,       // The orders that some chain leads to.
  onward: List<OrderSet>,  // For each order, those that come next in the shortest chains.
}

fn Sharing.find_chains(self, takers: [OrderSet]) -> Chains {
  proved require @respects(takers)
  claim @keeps_chains_in(result.reached, takers)

  // An order's offers are the takers of all the oranges that it has.
  var reached = OrderSet.empty(), offers = List.filled(@room.size, OrderSet.empty())
  for at, holder in @holders {
    invariant every done in 0..at {
      is_within(takers[done], if @holders[done] is some(order) { offers[order] } else { reached })
    }

    match holder {
      some(order) => offers[order] = offers[order].union(takers[at])
      none => reached = reached.union(takers[at])
    }
  }

  // Each round makes the chains one order longer.
  var followed = OrderSet.empty(), onward = List.filled(@room.size, OrderSet.empty())
  spec spare_takers = reached
  while followed != reached {
    invariant is_within(spare_takers, reached) and is_within(followed, reached)
    invariant every order, offered in offers {
      if followed.holds(order) { is_within(offered, reached) }
    }

    ends = reached.difference(followed)
    followed = reached
    for order, offered in offers {
      invariant every other, others in offers {
        if followed.holds(other) and (other < order or not ends.holds(other)) {
          is_within(others, reached)
        }
      }

      if not ends.has(order) { continue }
      onward[order] = offered.difference(followed)
      reached = reached.union(offered)
    }
  }

  Chains { reached, onward }
}

// Moves each orange one step along a chain, if there's room for it. That leaves room one step
// nearer the spare fruit. No move makes a chain shorter, so no orange comes back, and `fill` ends.
fn Sharing.pass_on(edit self, takers: [OrderSet], onward: [OrderSet]) {
  proved require @respects(takers)
  claim @respects(takers) and @wanted == old @wanted

  var open = @open_orders()
  for at in 0..@holders.size {
    invariant @respects(takers)

    holder = @holders[at]
    next = if holder is some(order) { takers[at].intersection(onward[order]) } else { takers[at] }
    taker = next.intersection(open).first() else continue

    @holders[at] = u8(taker)
    @room[taker] -= 1
    if @room[taker] == 0 { open = open.difference(OrderSet.only(taker)) }
    if holder is some(giver) {
      @room[giver] += 1
      open = open.union(OrderSet.only(giver))
    }
  }
}
