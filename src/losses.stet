// Works out how much of a shift's juice was the player's doing.
import json { Json }
import ./fruit { Orange }
import ./line { JuiceReason, Juiced }
import ./market { Demand }

// The good fruit that went to juice for one reason. An orange is `lost` if one of the day's orders
// ended the shift short of one like it. Otherwise it's `surplus`.
pub data Loss { cause: JuiceReason, lost: Size, surplus: Size, advice: Text }
pub Loss is Json

// Fruit that came closest to shipping is set against the orders' shortfalls first.
const causes: [JuiceReason; 6] = [
  :failed_inspection,
  :part_carton,
  :overflow,
  :spoiled,
  :outlet_closed,
  :no_outlet,
]

table advice_for(cause: JuiceReason) -> Str {
  :failed_inspection => "Cartons had too much off-size fruit. Move the boundaries toward the buyer's range."
  :part_carton       => "Cartons weren't full when the shift ended. Each packing outlet can leave one."
  :overflow          => "Tables were full on every lap. Move packers to the outlets that turned fruit away."
  :spoiled           => "Fruit was stored for too long. Store only what an order will soon take."
  :outlet_closed     => "Its outlets had filled their orders or the storage. Put another outlet behind them."
  :no_outlet         => "No outlet was set for its band and grade. Move a boundary, or add an outlet."
  :cull              => "No setting can save cull."
}

// Lists the causes that juiced any good fruit, costliest first. `unmet` is what the day's orders
// would still have taken when the shift ended.
pub fn break_down(juice: [Juiced], unmet: [Demand]) -> List<Loss> {
  var shortfalls = unmet.map(demand => demand.cartons * demand.carton.count), losses = List<Loss>()
  for cause in causes {
    oranges = juice.filter(juiced => juiced.reason == cause).map(juiced => juiced.orange)
    if oranges.is_empty() { continue }
    lost = count_wanted(oranges, unmet, edit shortfalls)
    losses.push(Loss { cause, lost, surplus: oranges.size - lost, advice: advice_for(cause) })
  }

  losses.sort_by(loss => -loss.lost)
  losses
}

// Takes each orange off the shortfall of the first order that could have used it.
fn count_wanted(oranges: [Orange], unmet: [Demand], edit shortfalls: List<Int>) -> Size {
  var wanted = 0
  for orange in oranges {
    for at, demand in unmet {
      if shortfalls[at] > 0
          and orange.grade == demand.carton.grade
          and demand.carton.is_in_size(orange) {
        shortfalls[at] -= 1
        wanted += 1
        break
      }
    }
  }

  wanted
}
