// The terms that the claims in sharing.stet use. None of this is built.
part of sharing

pub spec fn count_held(holders: [u8?], order: Int) -> Int {
  holders.count(holder => holder is some(it) and it == order)
}

// Each orange is spare, or with one of its takers.
pub spec fn Sharing.respects(self, takers: [OrderSet]) -> Bool {
  takers.size == @holders.size and every at, holder in @holders {
    if holder is some(order) { order < @wanted.size and takers[at].holds(order) }
  }
}

// Every chain stays among these orders: they're the only takers of the spare oranges, and of their
// own.
pub spec fn Sharing.keeps_chains_in(self, orders: OrderSet, takers: [OrderSet]) -> Bool {
  takers.size == @holders.size and every at, holder in @holders {
    if not (holder is some(order) and not orders.holds(order)) { is_within(takers[at], orders) }
  }
}

pub spec fn is_within(some_orders: OrderSet, orders: OrderSet) -> Bool {
  every order: Int {
    if some_orders.holds(order) { orders.holds(order) }
  }
}

pub spec fn Sharing.has_filled(self, orders: OrderSet) -> Bool {
  every order, wanted in @wanted {
    if orders.holds(order) { count_held(@holders, order) == wanted }
  }
}
