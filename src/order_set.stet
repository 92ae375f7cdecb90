// A set of a season's orders, by their positions. Reports and debriefs have one for each leftover,
// so unlike a BitSet it allocates nothing.
import ./season { max_orders }

pub type OrderSet { low: u64 = 0, high: u64 = 0 }
pub OrderSet is Equal

pub spec fn OrderSet.holds(self, order: Int) -> Bool {
  opaque
  if 0 <= order < 64 {
    has_bit(@low, order)
  } else {
    64 <= order < 128 and has_bit(@high, order - 64)
  }
}

// Has each of the first `count` orders that passes the test.
pub fn OrderSet.of(count: Size, is_member: pure fn(Int) -> Bool) -> OrderSet {
  require count <= max_orders
  claim every order: Int {
    result.holds(order) == (0 <= order < count and is_member(order))
  }

  var orders = OrderSet.empty()
  for order in 0..count {
    if is_member(order) { orders = orders.union(OrderSet.only(order)) }
  }

  orders
}

pub fn OrderSet.empty() -> OrderSet {
  claim every order: Int { not result.holds(order) }

  OrderSet {}
}

pub fn OrderSet.only(order: Size) -> OrderSet {
  require order < max_orders
  claim every other: Int { result.holds(other) == (other == order) }

  if order < 64 { OrderSet { low: 1 << order } } else { OrderSet { high: 1 << (order - 64) } }
}

pub fn OrderSet.has(self, order: Size) -> Bool {
  require order < max_orders
  claim result == @holds(order)

  @intersection(OrderSet.only(order)).first() is not none
}

pub fn OrderSet.first(self) -> Size? {
  claim if result is some(order) {
    @holds(order)
  } else {
    every order: Int { not @holds(order) }
  }

  if @low != 0 { return @low.trailing_zeros() }
  if @high != 0 { 64 + @high.trailing_zeros() } else { none }
}

pub fn OrderSet.union(self, other: OrderSet) -> OrderSet {
  claim every order: Int { result.holds(order) == (@holds(order) or other.holds(order)) }

  OrderSet { low: @low | other.low, high: @high | other.high }
}

pub fn OrderSet.intersection(self, other: OrderSet) -> OrderSet {
  claim every order: Int {
    result.holds(order) == (@holds(order) and other.holds(order))
  }

  OrderSet { low: @low & other.low, high: @high & other.high }
}

pub fn OrderSet.difference(self, other: OrderSet) -> OrderSet {
  claim every order: Int {
    result.holds(order) == (@holds(order) and not other.holds(order))
  }

  OrderSet { low: @low & ~other.low, high: @high & ~other.high }
}
