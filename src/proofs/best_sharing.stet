// Proves that `most_usable` finds the best sharing.
//
// A cut is any set of slots. No sharing uses more than the fruit in a cut, plus the shortfalls of
// the orders that want a slot outside it. So a sharing is the best if it reaches some cut's limit.
part of losses

// What an order gets if it takes the smallest oranges that fit it.
spec fn smallest_for(stock: [Int], demand: Demand) -> [Int] {
  range_list(0, stock.size).map(slot => if wants(demand, slot) {
    min(stock[slot], max(shortfall_of(demand) - stock[first_slot(demand)..slot].sum(), 0))
  } else {
    0
  })
}

spec fn minus(stock: [Int], taken: [Int]) -> [Int] {
  range_list(0, stock.size).map(slot => stock[slot] - (taken.get(slot) else 0))
}

// Each order in turn takes the smallest of what's left.
spec fn shares_in_turn(stock: [Int], queue: [Demand]) -> [Share] {
  demand = queue.first() else return []
  oranges = smallest_for(stock, demand)
  [Share { demand, oranges }] + shares_in_turn(minus(stock, oranges), queue[1..])
}

spec fn used_in_turn(stock: [Int], queue: [Demand]) -> Int {
  demand = queue.first() else return 0
  oranges = smallest_for(stock, demand)
  oranges.sum() + used_in_turn(minus(stock, oranges), queue[1..])
}

spec fn ends_rise(queue: [Demand]) -> Bool {
  every later in 0..queue.size {
    every at in 0..later { last_slot(queue[at]) <= last_slot(queue[later]) }
  }
}

spec fn is_in(cut: [Bool], slot: Int) -> Bool { cut.get(slot) else false }

spec fn fruit_in(cut: [Bool], stock: [Int]) -> Int {
  range_list(0, slot_count).sum(slot => if is_in(cut, slot) { stock.get(slot) else 0 } else { 0 })
}

spec fn covers(cut: [Bool], demand: Demand) -> Bool {
  every slot in first_slot(demand)..=last_slot(demand) { is_in(cut, slot) }
}

spec fn shortfall_outside(cut: [Bool], demand: Demand) -> Int {
  if covers(cut, demand) { 0 } else { shortfall_of(demand) }
}

spec fn limit_of(cut: [Bool], stock: [Int], unmet: [Demand]) -> Int {
  fruit_in(cut, stock) + unmet.sum(demand => shortfall_outside(cut, demand))
}

// Builds a cut whose limit is reached, from the last order to the first.
spec fn tight_cut(stock: [Int], queue: [Demand]) -> [Bool] {
  demand = queue.first() else return []
  left = minus(stock, smallest_for(stock, demand))
  adjusted(tight_cut(left, queue[1..]), left, demand)
}

// If the order left fruit that it wanted outside the cut, it was filled from the slots up to there,
// and the cut can do without those. Otherwise all of its slots join the cut.
spec fn adjusted(cut: [Bool], left: [Int], demand: Demand) -> [Bool] {
  slots = range_list(0, slot_count)
  match spare_slot(cut, left, demand) {
    some(spare) => slots.map(slot => is_in(cut, slot) and slot > spare)
    none => slots.map(slot => is_in(cut, slot) or wants(demand, slot))
  }
}

spec fn spare_slot(cut: [Bool], left: [Int], demand: Demand) -> Int? {
  range_list(0, left.size)
    .find_where(slot => wants(demand, slot) and left[slot] > 0 and not is_in(cut, slot))
}

proof fn taking_turns_is_best(stock: [Int], queue: [Demand], unmet: [Demand]) {
  require is_stock(stock), ends_rise(queue), is_permutation(queue, unmet)
  claim is_most_usable(used_in_turn(stock, queue), stock, unmet)

  // Taking turns is one way to share the fruit.
  best = Sharing { shares: shares_in_turn(stock, queue) }
  prove best.is_possible(stock, unmet) and best.total() == used_in_turn(stock, queue) by {
    turns_are_possible(stock, queue)
  }

  // It reaches a limit that no other way can pass.
  cut = tight_cut(stock, queue)
  turns_reach_a_limit(stock, queue)
  prove every sharing: Sharing {
    if sharing.is_possible(stock, unmet) { sharing.total() <= limit_of(cut, stock, queue) }
  } by {
    no_sharing_passes_a_limit(cut, stock, sharing.shares)
  }
}

// An order that leaves any fruit that it wants has been filled, and took none that's larger.
proof fn one_turn(stock: [Int], demand: Demand) {
  require is_stock(stock)

  oranges = smallest_for(stock, demand)
  left = minus(stock, oranges)
  claim Share { demand, oranges }.is_wanted() and is_stock(left)
  claim every spare, count in left {
    if wants(demand, spare) and count > 0 {
      oranges.sum() == shortfall_of(demand)
        and every slot in spare + 1..slot_count { oranges[slot] == 0 }
    }
  }

  taken_up_to(stock, demand, last_slot(demand) + 1)
  prove oranges[last_slot(demand) + 1..].sum() == 0
}

proof fn taken_up_to(stock: [Int], demand: Demand, end: Int) {
  require is_stock(stock), first_slot(demand) <= end <= last_slot(demand) + 1
  claim smallest_for(stock, demand)[..end].sum()
    == min(shortfall_of(demand), stock[first_slot(demand)..end].sum())

  if end > first_slot(demand) { taken_up_to(stock, demand, end - 1) }
}

proof fn turns_are_possible(stock: [Int], queue: [Demand]) {
  require is_stock(stock)

  shares = shares_in_turn(stock, queue)
  claim shares.map(share => share.demand) == queue
  claim fit_in(shares, stock)
  claim Sharing { shares }.total() == used_in_turn(stock, queue)

  if queue.first() is some(demand) {
    one_turn(stock, demand)
    turns_are_possible(minus(stock, smallest_for(stock, demand)), queue[1..])
  }
}

proof fn no_sharing_passes_a_limit(cut: [Bool], stock: [Int], shares: [Share]) {
  require stock.size == slot_count, fit_in(shares, stock)
  claim Sharing { shares }.total() <= limit_of(cut, stock, shares.map(share => share.demand))

  if shares.first() is some(first) {
    no_sharing_passes_a_limit(cut, minus(stock, first.oranges), shares[1..])
    share_in_cut(cut, stock, first)
  }
}

proof fn share_in_cut(cut: [Bool], stock: [Int], share: Share) {
  require stock.size == slot_count, share.is_wanted()

  inside = fruit_in(cut, share.oranges)
  claim fruit_in(cut, stock) == fruit_in(cut, minus(stock, share.oranges)) + inside
  claim inside >= 0
  claim if covers(cut, share.demand) { inside == share.oranges.sum() }
}

proof fn turns_reach_a_limit(stock: [Int], queue: [Demand]) {
  require is_stock(stock), ends_rise(queue)
  claim limit_of(tight_cut(stock, queue), stock, queue) <= used_in_turn(stock, queue)

  if queue.first() is some(demand) {
    left = minus(stock, smallest_for(stock, demand))
    one_turn(stock, demand)
    turns_reach_a_limit(left, queue[1..])
    adjusting_adds_one_share(tight_cut(left, queue[1..]), stock, demand)
    adjusting_uncovers_no_later_order(tight_cut(left, queue[1..]), left, demand, queue[1..])
  }
}

proof fn adjusting_adds_one_share(cut: [Bool], stock: [Int], demand: Demand) {
  require is_stock(stock)

  oranges = smallest_for(stock, demand)
  left = minus(stock, oranges)
  new_cut = adjusted(cut, left, demand)
  claim fruit_in(new_cut, stock) + shortfall_outside(new_cut, demand)
    <= fruit_in(cut, left) + oranges.sum()

  one_turn(stock, demand)
  share_in_cut(new_cut, stock, Share { demand, oranges })
  if spare_slot(cut, left, demand) is not none {
    prove fruit_in(new_cut, left) <= fruit_in(cut, left)
    prove fruit_in(new_cut, oranges) == 0
  } else {
    prove fruit_in(new_cut, left) <= fruit_in(cut, left)
  }
}

proof fn adjusting_uncovers_no_later_order(
  cut: [Bool],
  left: [Int],
  first: Demand,
  later: [Demand],
) {
  require every demand in later { last_slot(first) <= last_slot(demand) }

  new_cut = adjusted(cut, left, first)
  claim later.sum(demand => shortfall_outside(new_cut, demand))
    <= later.sum(demand => shortfall_outside(cut, demand))
}
