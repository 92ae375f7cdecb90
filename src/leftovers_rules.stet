// What "could have served" and "the most that the orders could have used" mean, for the claims in
// leftovers.stet. None of this is built.
part of leftovers

// The order of the causes in README.md.
pub spec fn rank_of(cause: Cause) -> Int {
  match cause {
    :failed_inspection => 0
    :part_carton => 1
    :overflow => 2
    :spoiled => 3
    :outlet_closed => 4
    :no_outlet => 5
    :left_in_storage => 6
    :not_stored => 7
  }
}

pub spec fn left_over(orange: Orange, fate_day: Day, fate: Cause) -> Leftover {
  Leftover { grade: orange.grade, mm: orange.mm, picked_day: orange.day, fate_day, fate }
}

pub spec fn leftovers_in(juice: [Juiced], day: Day) -> [Leftover] {
  juice.filter_map(
    juiced => cause_of(juiced.reason).map(cause => left_over(juiced.orange, day, cause))
  )
}

// It has the buyer's grade and size, and would have been sound on one of the order's days.
spec fn Leftover.could_serve(self, order: Order, equipment: Equipment) -> Bool {
  @grade == order.buyer.carton.grade
    and order.buyer.carton.min_mm <= @mm <= order.buyer.carton.max_mm
    and any day in Int(order.first_day)..=order.last_day { @keeps_until(day, equipment) }
}

pub spec fn Leftover.keeps_until(self, day: Int, equipment: Equipment) -> Bool {
  day == @picked_day
    or equipment.storage_size > 0 and @picked_day < day <= @picked_day + equipment.shelf_days
}

spec fn Leftover.why_missed(self, order: Order) -> Cause {
  if @was_in_storage_after(order.last_day) { return :left_in_storage }
  if @fate_day < order.first_day { :not_stored } else { @fate }
}

// From the day that it's picked, a leftover is stored every night until it's juiced.
spec fn Leftover.was_in_storage_after(self, day: Day) -> Bool {
  @picked_day <= day and (@fate is :left_in_storage or day < @fate_day)
}

// It could have served the order, under one of the first `ranks` causes.
pub spec fn Leftover.serves(self, order: Order, equipment: Equipment, ranks: Int) -> Bool {
  opaque
  @could_serve(order, equipment) and rank_of(@why_missed(order)) < ranks
}

// An order that's short could have used it, whatever the cause.
pub spec fn Leftover.is_wanted(self, unmet: [Shortfall], equipment: Equipment) -> Bool {
  any shortfall in unmet {
    shortfall.oranges > 0 and @could_serve(shortfall.order, equipment)
  }
}

// A way to share out the leftovers. It may list the orders in any way, and gives each leftover to
// one of them or to none.
spec data Allotment { orders: List<Shortfall>, holders: List<u8?> }

spec fn Allotment.used(self) -> Int { @holders.count(holder => holder is not none) }

// Each order gets only what could have served it, and no more than it was short of.
spec fn Allotment.fits(self, leftovers: [Leftover], equipment: Equipment, ranks: Int) -> Bool {
  @holders.size == leftovers.size
    and (every at, holder in @holders {
      if holder is some(taker) {
        taker < @orders.size and leftovers[at].serves(@orders[taker].order, equipment, ranks)
      }
    })
    and every at, shortfall in @orders { count_held(@holders, at) <= shortfall.oranges }
}

// Under the first `ranks` causes, some way to share out the leftovers uses this many, and none uses
// more.
pub spec fn is_most_usable(
  count: Int,
  leftovers: [Leftover],
  unmet: [Shortfall],
  equipment: Equipment,
  ranks: Int,
) -> Bool {
  opaque
  (any way: Allotment {
    is_permutation(way.orders, unmet)
      and way.fits(leftovers, equipment, ranks)
      and way.used() == count
  })
    and every way: Allotment {
      if is_permutation(way.orders, unmet) and way.fits(leftovers, equipment, ranks) {
        way.used() <= count
      }
    }
}

// The way that the orders are listed never changes that most.
pub proof fn listing_of_orders_is_ignored(
  first: Int,
  second: Int,
  leftovers: [Leftover],
  unmet: [Shortfall],
  relisted: [Shortfall],
  equipment: Equipment,
  ranks: Int,
) {
  require is_permutation(unmet, relisted)
  require is_most_usable(first, leftovers, unmet, equipment, ranks)
  require is_most_usable(second, leftovers, relisted, equipment, ranks)
  claim first == second
}
