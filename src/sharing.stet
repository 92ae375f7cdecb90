// Shares oranges among orders, so that as many as possible are used.
//
// A report can let its orders take turns, since they differ only in size. Over a season they differ
// in days too, so a spare orange may only fit in by a chain: it goes to a full order, which passes
// one of its own to another, and so on to an order with room. This is a maximum flow, but a season
// can have 30 million pairs of an orange and an order, which is too many to list for `graph`.
import ./order_set { OrderSet }

pub type Sharing {
  holders: List<u8?>,  // For each orange, the order that has it.
  room: List<Size>,    // For each order, how many more oranges it would take.
}

// At first every orange is spare.
pub fn Sharing.new(oranges: Size, take wanted: List<Size>) -> Sharing {
  Sharing { holders: List.filled(oranges, none), room: wanted }
}

pub fn Sharing.used(self) -> Size { @holders.count(holder => holder is not none) }

// Moves oranges until no chain leads to an order with room. `takers` has the orders that each
// orange may go to, which have to include those of any earlier call.
pub fn Sharing.fill(edit self, takers: [OrderSet]) {
  loop {
    chains = @find_chains(takers)
    if chains.reached.intersection(@open_orders()).first() is none { return }
    @pass_on(takers, chains.onward)
  }
}

fn Sharing.open_orders(self) -> OrderSet { OrderSet.of(@room.size, order => @room[order] > 0) }

data Chains {
  reached: OrderSet,       // The orders that some chain leads to.
  onward: List<OrderSet>,  // For each order, those that come next in the shortest chains.
}

fn Sharing.find_chains(self, takers: [OrderSet]) -> Chains {
  // An order's offers are the takers of all the oranges that it has.
  var reached = OrderSet.empty(), offers = List.filled(@room.size, OrderSet.empty())
  for at, holder in @holders {
    match holder {
      some(order) => offers[order] = offers[order].union(takers[at])
      none => reached = reached.union(takers[at])
    }
  }

  // Each round makes the chains one order longer.
  var followed = OrderSet.empty(), onward = List.filled(@room.size, OrderSet.empty())
  while followed != reached {
    ends = reached.difference(followed)
    followed = reached
    for order, offered in offers {
      if not ends.has(order) { continue }
      onward[order] = offered.difference(followed)
      reached = reached.union(offered)
    }
  }

  Chains { reached, onward }
}

// Moves each orange one step along a chain, if there's room for it. That leaves room one step
// nearer the spare fruit. No move makes a chain shorter, so no orange comes back, and `fill` ends.
fn Sharing.pass_on(edit self, takers: [OrderSet], onward: [OrderSet]) {
  var open = @open_orders()
  for at in 0..@holders.size {
    holder = @holders[at]
    next = if holder is some(order) { takers[at].intersection(onward[order]) } else { takers[at] }
    taker = next.intersection(open).first() else continue

    @holders[at] = u8(taker)
    @room[taker] -= 1
    if @room[taker] == 0 { open = open.difference(OrderSet.only(taker)) }
    if holder is some(giver) {
      @room[giver] += 1
      open = open.union(OrderSet.only(giver))
    }
  }
}
