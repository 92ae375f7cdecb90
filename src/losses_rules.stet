// What "the most fruit that the orders could have used" means, for the claims in losses.stet. None
// of this is built.
part of losses

// The oranges that one order gets, counted as a Stock's are.
spec data Share { demand: Demand, oranges: List<Int> }
spec data Sharing { shares: List<Share> }

// Some way to share out the stock uses this many oranges, and none uses more.
spec fn is_most_usable(count: Int, stock: [Int], unmet: [Demand]) -> Bool {
  (any sharing: Sharing {
    sharing.is_possible(stock, unmet) and sharing.total() == count
  })
    and every sharing: Sharing {
      if sharing.is_possible(stock, unmet) { sharing.total() <= count }
    }
}

// Each order has one share, and no orange is in two.
spec fn Sharing.is_possible(self, stock: [Int], unmet: [Demand]) -> Bool {
  is_permutation(@shares.map(share => share.demand), unmet) and fit_in(@shares, stock)
}

spec fn fit_in(shares: [Share], stock: [Int]) -> Bool {
  (every share in shares { share.is_wanted() })
    and every slot, count in stock { shares.sum(share => share.oranges.get(slot) else 0) <= count }
}

// The oranges are of the order's grade and sizes, and no more than it's short of.
spec fn Share.is_wanted(self) -> Bool {
  is_stock(@oranges)
    and @oranges.sum() <= shortfall_of(@demand)
    and every slot, count in @oranges { count == 0 or wants(@demand, slot) }
}

spec fn Sharing.total(self) -> Int { @shares.sum(share => share.oranges.sum()) }

spec fn is_stock(counts: [Int]) -> Bool {
  counts.size == slot_count and every count in counts { count >= 0 }
}

spec fn shortfall_of(demand: Demand) -> Int {
  claim result >= 0

  demand.cartons * demand.carton.count
}

spec fn wants(demand: Demand, slot: Int) -> Bool { first_slot(demand) <= slot <= last_slot(demand) }
spec fn first_slot(demand: Demand) -> Int { slot_for(demand.carton.grade, demand.carton.min_mm) }
spec fn last_slot(demand: Demand) -> Int { slot_for(demand.carton.grade, demand.carton.max_mm) }
spec fn slot_for(grade: Grade, mm: u8) -> Int { 256 * Int(grade) + mm }
