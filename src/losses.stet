// Works out how much of a shift's juice was the player's doing.
part losses_rules

import json { Json }
import ./fruit { Day }
import ./leftovers {
  Cause, Leftover, Shortfall, add_juiced, cause_of, is_most_usable, left_over, leftovers_in,
  lost_by_rank, most_usable_is_limited, rank_of,
}
import ./line { Juiced }
import ./market { Order }
import ./plan { Equipment }

// The good fruit that went to juice for one reason. `lost` is how many more oranges the day's short
// orders could have used with this fruit than with just the earlier causes'. The rest is `surplus`.
pub data Loss { cause: Cause, lost: Size, surplus: Size, advice: Text }
pub Loss is Json

table advice_for(cause: Cause) -> Str {
  :failed_inspection => "Cartons had too much off-size fruit. Move the boundaries toward the buyer's range."
  :part_carton       => "Cartons weren't full when the shift ended. An order's part cartons are combined, so send it enough fruit to finish the last. If the order was filled, fruit was left at its other outlets, so finish an order at one outlet."
  :overflow          => "Tables were full on every lap. Move packers to the outlets that turned fruit away."
  :spoiled           => "Fruit was stored for too long. Store only what an order will soon take."
  :outlet_closed     => "Its outlets had filled their orders or the storage. Put another outlet behind them."
  :no_outlet         => "No outlet was set for its band and grade. Move a boundary, or add an outlet."
  :left_in_storage   => panic("only a debrief has this cause")
  :not_stored        => panic("only a debrief has this cause")
}

// Lists the causes that juiced any good fruit, costliest first. `unmet` is what each order would
// still have taken when the shift ended, which is nothing unless it was open on `day`.
pub fn break_down(
  juice: [Juiced],
  day: Day,
  unmet: [Shortfall],
  equipment: Equipment,
) -> List<Loss> {
  claim explain(result, juice, day, unmet, equipment)
  claim every at in 1..result.size { result[at - 1].lost >= result[at].lost }

  // Each good orange in the juice is counted once, and a player is never blamed for more than the
  // orders were short of, or could have used.
  claim result.sum(loss => loss.lost + loss.surplus)
    == juice.count(juiced => juiced.reason is not :cull)
  claim result.sum(loss => loss.lost) <= unmet.sum(shortfall => shortfall.oranges)
  claim result.sum(loss => loss.lost)
    <= leftovers_in(juice, day).count(leftover => leftover.is_wanted(unmet, equipment))

  var unpacked = List<Leftover>()
  add_juiced(edit unpacked, juice, day)
  lost = lost_by_rank(unpacked, unmet, equipment, last: :no_outlet)
  var losses = List<Loss>()
  for rank in 0..lost.size {
    invariant lists_causes(losses, juice, rank)
    invariant every ranks in 1..=lost.size {
      lost_to(losses, ranks) == lost[..min(ranks, rank)].sum()
    }

    invariant losses.sum(loss => loss.lost + loss.surplus)
      == juice.count(juiced => cause_of(juiced.reason) is some(cause) and rank_of(cause) < rank)

    cause = Cause.all[rank]
    prove rank_of(cause) == rank
    oranges = unpacked.count(leftover => leftover.fate == cause)
    proof fates_are_reasons(juice, day, cause)
    loss = Loss {
      cause,
      lost: lost[rank],
      surplus: oranges - lost[rank],
      advice: advice_for(cause),
    }

    if oranges > 0 { losses.push(loss) }
  }

  spec by_cause = losses
  losses.sort_by(loss => -loss.lost)
  proof reordering_losses(by_cause, losses, juice, day, unmet, equipment)
  proof most_usable_is_limited(lost.sum(), unpacked, unmet, equipment, lost.size)
  losses
}
