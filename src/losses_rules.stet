// What "the most fruit that the orders could have used" means, for the claims in losses.stet. None
// of this is built.
part of losses

// The losses are right for all of the causes.
pub spec fn explain(losses: [Loss], juice: [Juiced], unmet: [Demand]) -> Bool {
  explain_first(losses, juice, unmet, ranks: rank_of(:cull))
}

// The losses are right for the first `ranks` causes. Each cause that juiced any fruit is listed
// once, with all of it. What's lost to the causes up to any point is the most of their fruit that
// the orders could have used.
spec fn explain_first(losses: [Loss], juice: [Juiced], unmet: [Demand], ranks: Int) -> Bool {
  (every loss in losses {
    rank_of(loss.cause) < ranks and loss.lost + loss.surplus == juiced_by(juice, loss.cause)
  })
    and (every cause: JuiceReason {
      is_listed = rank_of(cause) < ranks and juiced_by(juice, cause) > 0
      losses.count(loss => loss.cause == cause) == if is_listed { 1 } else { 0 }
    })
    and every count in 0..=ranks {
      is_most_usable(lost_to(losses, count), stock_of(juice, count), unmet)
    }
}

// The order of the causes in README.md. Cull isn't one.
spec fn rank_of(reason: JuiceReason) -> Int {
  match reason {
    :failed_inspection => 0
    :part_carton => 1
    :overflow => 2
    :spoiled => 3
    :outlet_closed => 4
    :no_outlet => 5
    :cull => 6
  }
}

spec fn juiced_by(juice: [Juiced], cause: JuiceReason) -> Int {
  juice.count(juiced => juiced.reason == cause)
}

// What's lost to the first `ranks` causes.
spec fn lost_to(losses: [Loss], ranks: Int) -> Int {
  losses.sum(loss => if rank_of(loss.cause) < ranks { Int(loss.lost) } else { 0 })
}

// The fruit of the first `ranks` causes.
spec fn stock_of(juice: [Juiced], ranks: Int) -> [Int] {
  range_list(0, slot_count).map(slot => juice.count(juiced => {
    rank_of(juiced.reason) < ranks and slot_for(juiced.orange.grade, juiced.orange.mm) == slot
  }))
}

// The way that the orders are listed never changes a cause's lost or surplus.
pub proof fn listing_of_orders_is_ignored(
  juice: [Juiced],
  unmet: [Demand],
  relisted: [Demand],
  first: [Loss],
  second: [Loss],
) {
  require is_permutation(unmet, relisted)
  require explain(first, juice, unmet), explain(second, juice, relisted)
  claim every loss in first {
    any other in second {
      other.cause == loss.cause and other.lost == loss.lost and other.surplus == loss.surplus
    }
  } by {
    explanations_agree(first, second, juice, unmet, relisted, loss)
  }
}

// The oranges that one order gets, counted as a Stock's are.
spec data Share { demand: Demand, oranges: List<Int> }
spec data Sharing { shares: List<Share> }

// Some way to share out the stock uses this many oranges, and none uses more.
spec fn is_most_usable(count: Int, stock: [Int], unmet: [Demand]) -> Bool {
  opaque
  (any sharing: Sharing {
    sharing.is_possible(stock, unmet) and sharing.total() == count
  })
    and every sharing: Sharing {
      if sharing.is_possible(stock, unmet) { sharing.total() <= count }
    }
}

// Each order has one share, and no orange is in two.
spec fn Sharing.is_possible(self, stock: [Int], unmet: [Demand]) -> Bool {
  is_permutation(@shares.map(share => share.demand), unmet) and fit_in(@shares, stock)
}

spec fn fit_in(shares: [Share], stock: [Int]) -> Bool {
  (every share in shares { share.is_wanted() })
    and every slot, count in stock { shares.sum(share => share.oranges.get(slot) else 0) <= count }
}

// The oranges are of the order's grade and sizes, and no more than it's short of.
spec fn Share.is_wanted(self) -> Bool {
  is_stock(@oranges)
    and @oranges.sum() <= shortfall_of(@demand)
    and every slot, count in @oranges { count == 0 or wants(@demand, slot) }
}

spec fn Sharing.total(self) -> Int { @shares.sum(share => share.oranges.sum()) }

spec fn is_stock(counts: [Int]) -> Bool {
  counts.size == slot_count and every count in counts { count >= 0 }
}

spec fn shortfall_of(demand: Demand) -> Int {
  claim result >= 0

  demand.cartons * demand.carton.count
}

spec fn wants(demand: Demand, slot: Int) -> Bool { first_slot(demand) <= slot <= last_slot(demand) }
spec fn first_slot(demand: Demand) -> Int { slot_for(demand.carton.grade, demand.carton.min_mm) }
spec fn last_slot(demand: Demand) -> Int { slot_for(demand.carton.grade, demand.carton.max_mm) }
spec fn slot_for(grade: Grade, mm: u8) -> Int { 256 * Int(grade) + mm }
