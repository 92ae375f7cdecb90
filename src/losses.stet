// Works out how much of a shift's juice was the player's doing.
import json { Json }
import ./fruit { Grade }
import ./line { JuiceReason, Juiced }
import ./market { Demand }

// The good fruit that went to juice for one reason. `lost` is how many more oranges the day's short
// orders could have used with this fruit than with just the earlier causes'. The rest is `surplus`.
pub data Loss { cause: JuiceReason, lost: Size, surplus: Size, advice: Text }
pub Loss is Json

// Fruit that came closest to shipping is set against the orders' shortfalls first.
const causes: [JuiceReason; 6] = [
  :failed_inspection,
  :part_carton,
  :overflow,
  :spoiled,
  :outlet_closed,
  :no_outlet,
]

table advice_for(cause: JuiceReason) -> Str {
  :failed_inspection => "Cartons had too much off-size fruit. Move the boundaries toward the buyer's range."
  :part_carton       => "Cartons weren't full when the shift ended. Each packing outlet can leave one."
  :overflow          => "Tables were full on every lap. Move packers to the outlets that turned fruit away."
  :spoiled           => "Fruit was stored for too long. Store only what an order will soon take."
  :outlet_closed     => "Its outlets had filled their orders or the storage. Put another outlet behind them."
  :no_outlet         => "No outlet was set for its band and grade. Move a boundary, or add an outlet."
  :cull              => "No setting can save cull."
}

// For each grade, how many oranges there are of each size in millimetres.
type Stock = List<[Size; 256]>

// Lists the causes that juiced any good fruit, costliest first. `unmet` is what the day's orders
// would still have taken when the shift ended.
pub fn break_down(juice: [Juiced], unmet: [Demand]) -> List<Loss> {
  var stock: Stock = List.filled(Grade.all.size, [0; 256]), losses = List<Loss>()
  for cause in causes {
    oranges = juice.filter(juiced => juiced.reason == cause).map(juiced => juiced.orange)
    if oranges.is_empty() { continue }

    // The earlier causes' fruit is shared out afresh, since moving some of it to another order may
    // make room for this cause's.
    for orange in oranges { stock[Int(orange.grade)][orange.mm] += 1 }
    lost = most_usable(copy stock, unmet) - losses.sum(loss => loss.lost)
    losses.push(Loss { cause, lost, surplus: oranges.size - lost, advice: advice_for(cause) })
  }

  losses.sort_by(loss => -loss.lost)
  losses
}

// Returns the most oranges that the orders could use between them. The order whose size range ends
// lowest goes first, and takes the smallest that fit it. No other sharing does better, because a
// later order that could use one of those could as well use any fitting orange that it left.
fn most_usable(take stock: Stock, unmet: [Demand]) -> Size {
  var used = 0
  for demand in unmet.sorted_by(it => it.carton.max_mm) {
    carton = demand.carton
    var shortfall = demand.cartons * carton.count
    for edit left in stock[Int(carton.grade)][carton.min_mm..=carton.max_mm] {
      taken = min(left, shortfall)
      left -= taken
      shortfall -= taken
      used += taken
    }
  }

  used
}
