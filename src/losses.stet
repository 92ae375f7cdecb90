// Works out how much of a shift's juice was the player's doing.
part losses_rules, proofs/best_sharing, proofs/causes

import json { Json }
import ./fruit { Grade, Orange }
import ./line { JuiceReason, Juiced }
import ./market { Demand }

// The good fruit that went to juice for one reason. `lost` is how many more oranges the day's short
// orders could have used with this fruit than with just the earlier causes'. The rest is `surplus`.
pub data Loss { cause: JuiceReason, lost: Size, surplus: Size, advice: Text }
pub Loss is Json

// Fruit that came closest to shipping is set against the orders' shortfalls first.
const causes: [JuiceReason; 6] = [
  :failed_inspection,
  :part_carton,
  :overflow,
  :spoiled,
  :outlet_closed,
  :no_outlet,
]

table advice_for(cause: JuiceReason) -> Str {
  :failed_inspection => "Cartons had too much off-size fruit. Move the boundaries toward the buyer's range."
  :part_carton       => "Cartons weren't full when the shift ended. An order's part cartons are combined, so send it enough fruit to finish the last."
  :overflow          => "Tables were full on every lap. Move packers to the outlets that turned fruit away."
  :spoiled           => "Fruit was stored for too long. Store only what an order will soon take."
  :outlet_closed     => "Its outlets had filled their orders or the storage. Put another outlet behind them."
  :no_outlet         => "No outlet was set for its band and grade. Move a boundary, or add an outlet."
  :cull              => "No setting can save cull."
}

// Counts oranges, with a slot for each grade and size in millimetres.
type Stock = List<Size>

const slot_count = Grade.all.size * 256

fn slot_of(grade: Grade, mm: u8) -> Int { Int(grade) * 256 + mm }

// Lists the causes that juiced any good fruit, costliest first. `unmet` is what the day's orders
// would still have taken when the shift ended.
pub fn break_down(juice: [Juiced], unmet: [Demand]) -> List<Loss> {
  claim explain(result, juice, unmet)
  claim every at in 1..result.size { result[at - 1].lost >= result[at].lost }

  // Each good orange in the juice is counted once, and a player is never blamed for more than the
  // orders were short of.
  claim result.sum(loss => loss.lost + loss.surplus)
    == juice.count(juiced => juiced.reason is not :cull)
  claim result.sum(loss => loss.lost) <= unmet.sum(demand => shortfall_of(demand))

  var stock: Stock = List.filled(slot_count, 0), losses = List<Loss>()
  proof nothing_is_usable_of_nothing(stock, unmet)
  for rank, cause in causes {
    invariant stock == stock_of(juice, rank)
    invariant explain_first(losses, juice, unmet, rank)
    invariant losses.sum(loss => loss.lost + loss.surplus)
      == juice.count(juiced => rank_of(juiced.reason) < rank)

    prove rank_of(cause) == rank
    proof next_cause(juice, cause)
    oranges = juice.filter(juiced => juiced.reason == cause).map(juiced => juiced.orange)
    proof skipping_a_cause(losses, juice, unmet, cause)
    if oranges.is_empty() { continue }

    // The earlier causes' fruit is shared out afresh, since moving some of it to another order may
    // make room for this cause's.
    add_to_stock(edit stock, oranges)
    lost = most_usable(copy stock, unmet) - losses.sum(loss => loss.lost)
    added = Loss { cause, lost, surplus: oranges.size - lost, advice: advice_for(cause) }
    proof adding_a_cause(losses, juice, unmet, added)
    losses.push(added)
  }

  spec by_cause = losses
  losses.sort_by(loss => -loss.lost)
  proof reordering_losses(by_cause, losses, juice, unmet)
  proof most_usable_is_within_shortfall(lost_to(losses, causes.size), stock, unmet)
  losses
}

fn add_to_stock(edit stock: Stock, oranges: [Orange]) {
  claim stock.size == old stock.size
  claim every slot, count in stock { count == (old stock)[slot] + count_in_slot(oranges, slot) }

  for orange in oranges { stock[slot_of(orange.grade, orange.mm)] += 1 }
}

// Returns the most oranges that the orders could use between them. The order whose size range ends
// lowest goes first, and takes the smallest that fit it. No other sharing does better, because a
// later order that could use one of those could as well use any fitting orange that it left.
fn most_usable(take stock: Stock, unmet: [Demand]) -> Size {
  proved require stock.size == slot_count
  claim is_most_usable(result, old stock, unmet)

  queue = unmet.sorted_by(it => slot_of(it.carton.grade, it.carton.max_mm))
  proof taking_turns_is_best(stock, queue, unmet)

  var used = 0
  for at, demand in queue {
    invariant used + used_in_turn(stock, queue[at..]) == used_in_turn(old stock, queue)

    used += take_smallest(edit stock, demand)
  }

  used
}

// Returns how many oranges the order took.
fn take_smallest(edit stock: Stock, demand: Demand) -> Size {
  proved require stock.size == slot_count
  spec share = smallest_for(old stock, demand)
  claim result == share.sum() and stock == minus(old stock, share)

  carton = demand.carton
  (first, end) = (slot_of(carton.grade, carton.min_mm), slot_of(carton.grade, carton.max_mm) + 1)
  shortfall = demand.cartons * carton.count
  var used = 0
  for slot in first..end {
    invariant used == min(shortfall, (old stock)[first..slot].sum())

    taken = min(stock[slot], shortfall - used)
    stock[slot] -= taken
    used += taken
  }

  proof taken_up_to(old stock, demand, end)
  prove share[end..].sum() == 0
  used
}
