// Proves that a sharing is the best once no chain leads to an order with room.
//
// A cut is any set of leftovers. No allotment uses more than those in a cut, plus the shortfalls of
// the orders that could use one outside it. Such a sharing reaches that limit, for the cut of the
// leftovers whose holders no chain leads to.
part of leftovers

spec fn lists_takers(
  takers: [OrderSet],
  leftovers: [Leftover],
  unmet: [Shortfall],
  equipment: Equipment,
  ranks: Int,
) -> Bool {
  takers.size == leftovers.size
    and every at, orders in takers { are_takers(orders, leftovers[at], unmet, equipment, ranks) }
}

spec fn are_takers(
  orders: OrderSet,
  leftover: Leftover,
  unmet: [Shortfall],
  equipment: Equipment,
  ranks: Int,
) -> Bool {
  every taker: Int {
    orders.holds(taker)
      == (0 <= taker < unmet.size and leftover.serves(unmet[taker].order, equipment, ranks))
  }
}

spec fn shortfall_outside(
  cut: [Bool],
  shortfall: Shortfall,
  leftovers: [Leftover],
  equipment: Equipment,
  ranks: Int,
) -> Int {
  claim result >= 0

  is_outside = any at, leftover in leftovers {
    cut.get(at) != true and leftover.serves(shortfall.order, equipment, ranks)
  }

  if is_outside { shortfall.oranges } else { 0 }
}

spec fn limit_of(
  cut: [Bool],
  leftovers: [Leftover],
  unmet: [Shortfall],
  equipment: Equipment,
  ranks: Int,
) -> Int {
  cut.count(is_in => is_in)
    + unmet.sum(shortfall => shortfall_outside(cut, shortfall, leftovers, equipment, ranks))
}

proof fn filled_sharing_is_best(
  shared: Sharing,
  takers: [OrderSet],
  leftovers: [Leftover],
  unmet: [Shortfall],
  equipment: Equipment,
  ranks: Int,
) {
  require lists_takers(takers, leftovers, unmet, equipment, ranks), shared.respects(takers)
  require shared.wanted == unmet.map(shortfall => shortfall.oranges)
  require any full: OrderSet {
    shared.keeps_chains_in(full, takers) and shared.has_filled(full)
  }

  best = Allotment { orders: unmet, holders: shared.holders }
  claim is_most_usable(best.used(), leftovers, unmet, equipment, ranks)

  // The sharing is one way to share out the leftovers.
  prove is_permutation(best.orders, unmet) and best.fits(leftovers, equipment, ranks)

  // It reaches a limit that no other way can pass.
  prove every full: OrderSet, way: Allotment {
    if shared.keeps_chains_in(full, takers)
        and shared.has_filled(full)
        and is_permutation(way.orders, unmet)
        and way.fits(leftovers, equipment, ranks) {
      way.used() <= best.used()
    }
  } by {
    cut = cut_of(shared.holders, full)
    sharing_reaches_a_limit(shared, full, takers, leftovers, unmet, equipment, ranks)
    no_allotment_passes_a_limit(cut, way, leftovers, equipment, ranks)
  }
}

spec fn cut_of(holders: [u8?], full: OrderSet) -> [Bool] {
  holders.map(holder => holder is some(order) and not full.holds(order))
}

proof fn sharing_reaches_a_limit(
  shared: Sharing,
  full: OrderSet,
  takers: [OrderSet],
  leftovers: [Leftover],
  unmet: [Shortfall],
  equipment: Equipment,
  ranks: Int,
) {
  require lists_takers(takers, leftovers, unmet, equipment, ranks), shared.respects(takers)
  require shared.wanted == unmet.map(shortfall => shortfall.oranges)
  require shared.keeps_chains_in(full, takers), shared.has_filled(full)

  holders = shared.holders
  cut = cut_of(holders, full)
  claim limit_of(cut, leftovers, unmet, equipment, ranks)
    <= holders.count(holder => holder is not none)

  chosen = range_list(0, unmet.size).map(order => full.holds(order))
  held_by_chosen(holders, chosen)
  prove every order, shortfall in unmet {
    shortfall_outside(cut, shortfall, leftovers, equipment, ranks)
      <= if chosen[order] { count_held(holders, order) } else { 0 }
  }

  prove unmet.sum(shortfall => shortfall_outside(cut, shortfall, leftovers, equipment, ranks))
    <= holders.count(holder => is_chosen(holder, chosen))
}

proof fn no_allotment_passes_a_limit(
  cut: [Bool],
  way: Allotment,
  leftovers: [Leftover],
  equipment: Equipment,
  ranks: Int,
) {
  require cut.size == leftovers.size, way.fits(leftovers, equipment, ranks)
  claim way.used() <= limit_of(cut, leftovers, way.orders, equipment, ranks)

  limits =
    way.orders.map(shortfall => shortfall_outside(cut, shortfall, leftovers, equipment, ranks))
  chosen =
    range_list(0, way.orders.size).map(order => count_held(way.holders, order) <= limits[order])
  held_by_chosen(way.holders, chosen)

  // Each leftover that's used is in the cut, or with an order that keeps to its part of the limit.
  prove every at, holder in way.holders { holder is none or cut[at] or is_chosen(holder, chosen) }
  prove way.holders.count(holder => is_chosen(holder, chosen)) <= limits.sum()
}

spec fn is_chosen(holder: u8?, chosen: [Bool]) -> Bool {
  holder is some(order) and chosen.get(order) == true
}

// What some orders hold is the same whether it's counted by orange or by order.
proof fn held_by_chosen(holders: [u8?], chosen: [Bool]) {
  claim holders.count(holder => is_chosen(holder, chosen))
    == range_list(0, chosen.size)
      .sum(order => if chosen[order] { count_held(holders, order) } else { 0 })

  if chosen.size > 0 {
    last = chosen.size - 1
    held_by_chosen(holders, chosen[..last])
    prove holders.count(holder => is_chosen(holder, chosen))
      == holders.count(holder => is_chosen(holder, chosen[..last]))
        + if chosen[last] { count_held(holders, last) } else { 0 }
  }
}

// The limits of two cuts: one has no leftovers, and the other has all that are wanted.
pub proof fn most_usable_is_limited(
  count: Int,
  leftovers: [Leftover],
  unmet: [Shortfall],
  equipment: Equipment,
  ranks: Int,
) {
  require is_most_usable(count, leftovers, unmet, equipment, ranks)
  claim count <= unmet.sum(shortfall => shortfall.oranges)
  claim count <= leftovers.count(leftover => leftover.is_wanted(unmet, equipment))

  empty = leftovers.map(_ => false)
  most_usable_is_within_limit(count, empty, leftovers, unmet, equipment, ranks)
  wanted = leftovers.map(leftover => leftover.is_wanted(unmet, equipment))
  most_usable_is_within_limit(count, wanted, leftovers, unmet, equipment, ranks)
  prove every shortfall in unmet {
    shortfall_outside(wanted, shortfall, leftovers, equipment, ranks) == 0
  }
}

proof fn most_usable_is_within_limit(
  count: Int,
  cut: [Bool],
  leftovers: [Leftover],
  unmet: [Shortfall],
  equipment: Equipment,
  ranks: Int,
) {
  require cut.size == leftovers.size, is_most_usable(count, leftovers, unmet, equipment, ranks)
  claim count <= limit_of(cut, leftovers, unmet, equipment, ranks)

  prove every way: Allotment {
    if is_permutation(way.orders, unmet) and way.fits(leftovers, equipment, ranks) {
      way.used() <= limit_of(cut, leftovers, unmet, equipment, ranks)
    }
  } by {
    no_allotment_passes_a_limit(cut, way, leftovers, equipment, ranks)
  }
}
