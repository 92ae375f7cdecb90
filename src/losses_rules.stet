// What a shift's losses have to be, for the claims in losses.stet. None of this is built.
part of losses

// Each cause that juiced any good fruit is listed once, with all of it. What's lost to the causes
// up to any point is the most of their fruit that the orders could have used.
pub spec fn explain(
  losses: [Loss],
  juice: [Juiced],
  day: Day,
  unmet: [Shortfall],
  equipment: Equipment,
) -> Bool {
  lists_causes(losses, juice, juice_ranks()) and every ranks in 1..=juice_ranks() {
    is_most_usable(lost_to(losses, ranks), leftovers_in(juice, day), unmet, equipment, ranks)
  }
}

spec fn lists_causes(losses: [Loss], juice: [Juiced], ranks: Int) -> Bool {
  (every loss in losses {
    rank_of(loss.cause) < ranks and loss.lost + loss.surplus == juiced_by(juice, loss.cause)
  })
    and every cause: Cause {
      is_listed = rank_of(cause) < ranks and juiced_by(juice, cause) > 0
      losses.count(loss => loss.cause == cause) == if is_listed { 1 } else { 0 }
    }
}

// A report's causes rank first, and end with `no_outlet`.
spec fn juice_ranks() -> Int { rank_of(:no_outlet) + 1 }

spec fn juiced_by(juice: [Juiced], cause: Cause) -> Int {
  juice.count(juiced => cause_of(juiced.reason) == cause)
}

// What's lost to the first `ranks` causes.
spec fn lost_to(losses: [Loss], ranks: Int) -> Int {
  losses.sum(loss => if rank_of(loss.cause) < ranks { Int(loss.lost) } else { 0 })
}

// `is_most_usable` is a debrief's term too. This is what it comes to for one shift's juice, and an
// order that's open that day. Without storage, all of a shift's fruit is that day's.
pub proof fn juice_serves_orders_that_opened_in_time(
  juiced: Juiced,
  day: Day,
  order: Order,
  equipment: Equipment,
  ranks: Int,
) {
  (orange, carton) = (juiced.orange, order.buyer.carton)

  require order.first_day <= day <= order.last_day
  require orange.day == day or orange.day < day and equipment.storage_size > 0

  claim if cause_of(juiced.reason) is some(cause) {
    left_over(orange, day, cause).serves(order, equipment, ranks)
      == (orange.grade == carton.grade
        and carton.min_mm <= orange.mm <= carton.max_mm
        and order.first_day <= orange.day + equipment.shelf_days
        and rank_of(cause) < ranks)
  }

  if cause_of(juiced.reason) is some(cause)
      and order.first_day <= orange.day + equipment.shelf_days {
    prove left_over(orange, day, cause).keeps_until(max(orange.day, order.first_day), equipment)
  }
}

// The way that the orders are listed never changes a cause's lost or surplus.
pub proof fn listing_of_orders_is_ignored(
  juice: [Juiced],
  day: Day,
  unmet: [Shortfall],
  relisted: [Shortfall],
  equipment: Equipment,
  first: [Loss],
  second: [Loss],
) {
  require is_permutation(unmet, relisted)
  require explain(first, juice, day, unmet, equipment)
  require explain(second, juice, day, relisted, equipment)
  claim every loss in first {
    any other in second {
      other.cause == loss.cause and other.lost == loss.lost and other.surplus == loss.surplus
    }
  } by {
    lost_to_one_cause(first, loss)
    if second.first_where(other => other.cause == loss.cause) is some(twin) {
      lost_to_one_cause(second, twin)
    }
  }

  prove every ranks in 1..=juice_ranks() { lost_to(first, ranks) == lost_to(second, ranks) } by {
    leftovers.listing_of_orders_is_ignored(
      lost_to(first, ranks),
      lost_to(second, ranks),
      leftovers_in(juice, day),
      unmet,
      relisted,
      equipment,
      ranks,
    )
  }
}

// The rest is the proof.
proof fn reordering_losses(
  losses: [Loss],
  reordered: [Loss],
  juice: [Juiced],
  day: Day,
  unmet: [Shortfall],
  equipment: Equipment,
) {
  require explain(losses, juice, day, unmet, equipment), is_permutation(reordered, losses)
  claim explain(reordered, juice, day, unmet, equipment)
}

proof fn fates_are_reasons(juice: [Juiced], day: Day, cause: Cause) {
  claim leftovers_in(juice, day).count(leftover => leftover.fate == cause)
    == juiced_by(juice, cause)

  if juice.size > 0 { fates_are_reasons(juice[..juice.size - 1], day, cause) }
}

proof fn lost_to_one_cause(losses: [Loss], loss: Loss) {
  require losses.has(loss), losses.count(other => other.cause == loss.cause) == 1

  rank = rank_of(loss.cause)
  claim lost_to(losses, rank + 1) == lost_to(losses, rank) + loss.lost
}
