// The good fruit that a shift or a season didn't pack, and what the short orders could have done
// with it.
part leftovers_rules, proofs/best_allotment

import ./fruit { Day, Grade, Millimetres, Orange, max_days }
import ./line { JuiceReason, Juiced }
import ./market { Order }
import ./order_set { OrderSet }
import ./plan { Equipment }
import ./sharing { Sharing, count_held }

// Why a leftover didn't reach an order. A cause's position here is its rank, in both a report and a
// debrief: fruit that came closest to shipping is set against the orders' shortfalls first. The
// reasons for juice lead, since a report has only those.
pub type Cause =
  | failed_inspection
  | part_carton
  | overflow
  | spoiled
  | outlet_closed
  | no_outlet
  | left_in_storage
  | not_stored

// Cull isn't a leftover, so it has no cause.
pub table cause_of(reason: JuiceReason) -> Cause? {
  :failed_inspection => :failed_inspection
  :part_carton       => :part_carton
  :overflow          => :overflow
  :spoiled           => :spoiled
  :outlet_closed     => :outlet_closed
  :no_outlet         => :no_outlet
  :cull              => none
}

claim every reason: JuiceReason {
  if cause_of(reason) is some(cause) { cause.name == reason.name } else { reason is :cull }
}

// `fate` is why it was juiced, and `fate_day` is when. If it never was, they're `left_in_storage`
// and the season's last day.
pub data Leftover { grade: Grade, mm: Millimetres, picked_day: Day, fate_day: Day, fate: Cause }

pub fn Leftover.new(orange: Orange, fate_day: Day, fate: Cause) -> Leftover {
  Leftover { grade: orange.grade, mm: orange.mm, picked_day: orange.day, fate_day, fate }
}

// Adds the good fruit in a day's juice.
pub fn add_juiced(edit leftovers: List<Leftover>, juice: [Juiced], day: Day) {
  claim leftovers == old leftovers + leftovers_in(juice, day)
  claim leftovers.size == (old leftovers).size + juice.count(juiced => juiced.reason is not :cull)

  for juiced in juice {
    if cause_of(juiced.reason) is some(fate) { leftovers.push(Leftover(juiced.orange, day, fate)) }
  }
}

// Returns none if it couldn't have served the order.
fn Leftover.cause_for(self, order: Order, equipment: Equipment) -> Cause? {
  claim if @could_serve(order, equipment) { result == @why_missed(order) } else { result is none }

  carton = order.buyer.carton
  nights = if equipment.storage_size == 0 { 0 } else { equipment.shelf_days }
  fits = @grade == carton.grade and carton.min_mm <= @mm <= carton.max_mm
  is_in_time = @picked_day <= order.last_day and order.first_day <= @picked_day + nights
  prove if is_in_time { @keeps_until(max(@picked_day, order.first_day), equipment) }
  if not (fits and is_in_time) { return none }
  if @fate is :left_in_storage or @fate_day > order.last_day { return :left_in_storage }
  if @fate_day < order.first_day { :not_stored } else { @fate }
}

pub data FruitCount { day: Int, cause: Cause, oranges: Size }

// Counts all the leftovers that could have served an order, by day and then by rank. Those that
// were still in storage when it closed have its last day.
pub fn fruit_for(order: Order, leftovers: [Leftover], equipment: Equipment) -> List<FruitCount> {
  claim every count in result { count.day <= order.last_day }

  causes = Cause.all.size
  var counts = List.filled_by(max_days * causes, at => {
    FruitCount { day: at / causes + 1, cause: Cause.all[at % causes], oranges: 0 }
  })

  for leftover in leftovers {
    invariant every at, count in counts {
      count.day == at / causes + 1 and (count.oranges == 0 or count.day <= order.last_day)
    }

    cause = leftover.cause_for(order, equipment) else continue
    day = min(leftover.fate_day, order.last_day)
    counts[(day - 1) * causes + Int(cause)].oranges += 1
  }

  counts.filter(count => count.oranges > 0)
}

// An order, and how many oranges it ended the shift or the season short of.
pub data Shortfall { order: Order, oranges: Size }

// `owed` has the cartons that each order is short of.
pub fn shortfalls(orders: [Order], owed: [Size]) -> List<Shortfall> {
  claim result.size == orders.size
  claim every at, order in orders {
    result[at] == Shortfall { order, oranges: owed[at] * order.buyer.carton.count }
  }

  List.filled_by(orders.size, at => {
    Shortfall { order: orders[at], oranges: owed[at] * orders[at].buyer.carton.count }
  })
}

// Returns what each cause lost, in the order of `Cause.all` as far as `last`. That's how many more
// leftovers the orders could have used between them with it than with just the earlier causes.
pub fn lost_by_rank(
  leftovers: [Leftover],
  unmet: [Shortfall],
  equipment: Equipment,
  last: Cause = :not_stored,
) -> List<Size> {
  claim result.size == rank_of(last) + 1
  claim result.sum() <= leftovers.size
  claim every ranks in 1..=result.size {
    is_most_usable(result[..ranks].sum(), leftovers, unmet, equipment, ranks)
  }

  var sharing = Sharing(leftovers.size, wanted: unmet.map(shortfall => shortfall.oranges))
  var takers = List.filled(leftovers.size, OrderSet.empty()), lost = List<Size>()
  for rank in 0..=Int(last) {
    invariant lists_takers(takers, leftovers, unmet, equipment, rank)
    invariant Allotment { orders: unmet, holders: sharing.holders }.fits(leftovers, equipment, rank)
    invariant lost.size == rank and lost.sum() <= leftovers.size

    add_takers(edit takers, leftovers, unmet, equipment, Cause.all[rank])
    sharing.fill(takers)
    proof filled_sharing_is_best(sharing, takers, leftovers, unmet, equipment, rank + 1)
    lost.push(sharing.used() - lost.sum())
  }

  lost
}

// `takers` has the orders that each leftover could have served under the causes before this one.
fn add_takers(
  edit takers: List<OrderSet>,
  leftovers: [Leftover],
  unmet: [Shortfall],
  equipment: Equipment,
  added: Cause,
) {
  proved require lists_takers(takers, leftovers, unmet, equipment, rank_of(added))
  claim lists_takers(takers, leftovers, unmet, equipment, rank_of(added) + 1)

  // Many leftovers are alike, so each kind is only tried against the orders once.
  var known = Map<Leftover, OrderSet>()
  for done, leftover in leftovers {
    invariant every kind, orders in known {
      are_takers(orders, kind, unmet, equipment, rank_of(added) + 1)
    }

    if not leftover.may_gain_takers_under(added) { continue }
    takers[done] = known.get_or_insert_by(leftover, () => OrderSet.of(unmet.size, at => {
      leftover.cause_for(unmet[at].order, equipment) is some(cause) and Int(cause) <= Int(added)
    }))
  }
}

// This is only for speed, and isn't a rule. `cause_for` gives a leftover its own fate or one of the
// two causes that depend on the order, so under any other there's no need to try the orders again.
fn Leftover.may_gain_takers_under(self, cause: Cause) -> Bool {
  cause == @fate or cause is :left_in_storage | :not_stored
}
