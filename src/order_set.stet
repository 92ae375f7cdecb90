// A set of a season's orders, by their positions. A debrief has one for each orange, so unlike a
// BitSet it allocates nothing.
import ./season { max_orders }

pub type OrderSet { low: u64 = 0, high: u64 = 0 }
pub OrderSet is Equal

// Has each of the first `count` orders that passes the test.
pub fn OrderSet.of(count: Size, is_member: fn(Int) -> Bool) -> OrderSet {
  require count <= max_orders

  var orders = OrderSet.empty()
  for order in 0..count {
    if is_member(order) { orders = orders.union(OrderSet.only(order)) }
  }

  orders
}

pub fn OrderSet.empty() -> OrderSet { OrderSet {} }

pub fn OrderSet.only(order: Size) -> OrderSet {
  require order < max_orders

  if order < 64 { OrderSet { low: 1 << order } } else { OrderSet { high: 1 << (order - 64) } }
}

pub fn OrderSet.has(self, order: Size) -> Bool {
  require order < max_orders

  @intersection(OrderSet.only(order)) != OrderSet.empty()
}

pub fn OrderSet.first(self) -> Size? {
  if @low != 0 { return @low.trailing_zeros() }
  if @high != 0 { 64 + @high.trailing_zeros() } else { none }
}

pub fn OrderSet.union(self, other: OrderSet) -> OrderSet {
  OrderSet { low: @low | other.low, high: @high | other.high }
}

pub fn OrderSet.intersection(self, other: OrderSet) -> OrderSet {
  OrderSet { low: @low & other.low, high: @high & other.high }
}

pub fn OrderSet.difference(self, other: OrderSet) -> OrderSet {
  OrderSet { low: @low & ~other.low, high: @high & ~other.high }
}
