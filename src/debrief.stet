// What a player is told about a finished season.
import json { Json }
import ./fruit { Day }
import ./game { Earnings, Game, Shift }
import ./leftovers { Cause, FruitCount, Leftover, Shortfall, cause_of, fruit_for, lost_by_rank }
import ./market { Money, Order }
import ./season { Season }

// What a debrief needs from a game's shifts. They're large, so they're added one at a time.
pub data Ledger {
  earned: Earnings = Earnings { cartons: 0, bonuses: 0, juice: 0 },
  packed: Size = 0,
  cull: Size = 0,
  juiced: List<Leftover> = [],
}

pub fn Ledger.add(edit self, day: Day, shift: Shift) {
  @earned.cartons += shift.earnings.cartons
  @earned.bonuses += shift.earnings.bonuses
  @earned.juice += shift.earnings.juice
  @packed += shift.outcome.cartons.sum(carton => carton.oranges.size)
  for juiced in shift.outcome.juice {
    match cause_of(juiced.reason) {
      some(cause) => @juiced.push(Leftover(juiced.orange, day, cause))
      none => @cull += 1
    }
  }
}

pub data Debrief {
  earnings: Money,
  earned_from: Earnings,
  forgone: Money,
  oranges: SeasonTotals,
  losses: List<SeasonLoss>,
  missed: List<MissedOrder>,
}

pub Debrief is Json

// The last four add up to the first.
pub data SeasonTotals { picked: Int, packed: Int, cull: Int, lost: Int, surplus: Int }

pub data SeasonLoss { cause: Cause, lost: Size, advice: Text }

table advice_for(cause: Cause) -> Str {
  :failed_inspection => "Cartons had too much off-size fruit. Keep each band close to its buyer's range."
  :part_carton       => "Shifts ended with part-filled cartons. Give each order fewer outlets, or store its fruit until it fills a carton."
  :overflow          => "Tables were full on every lap. Put more packers on the orders that end soonest, and a storing outlet behind them."
  :spoiled           => "Fruit spoiled in storage. Pack stored fruit for its order before its shelf days run out."
  :outlet_closed     => "Outlets closed while other orders needed their fruit. Put an outlet for another order behind them."
  :no_outlet         => "No outlet was set for fruit that an order needed. Each day, give every open order an outlet for its sizes."
  :left_in_storage   => "The season ended with fruit in storage, where it earns nothing. Pack it before its orders close."
  :not_stored        => "Fruit was juiced before the orders that needed it opened. Look ahead to upcoming orders, and store their sizes."
}

// `short` is in cartons.
pub data MissedOrder {
  order: Int,
  buyer: Text,
  short: Size,
  forgone: Money,
  fruit: List<FruitCount>,
  within_reach: Money,  // What this order alone could have paid for that fruit.
}

// The game has to be over, and the ledger has to have all of its shifts.
pub fn Debrief.new(season: Season, game: Game, ledger: Ledger) -> Debrief {
  last_day = u8(season.days.size)
  leftovers =
    ledger.juiced + game.storage.map(orange => Leftover(orange, last_day, :left_in_storage))

  var missed = List<MissedOrder>(), unmet = List<Shortfall>()
  for at, order in season.orders {
    short = order.cartons - game.shipped[at]
    if short > 0 {
      missed.push(MissedOrder(at + 1, order, short, fruit_for(order, leftovers, season.equipment)))
      unmet.push(Shortfall { order, oranges: short * order.buyer.carton.count })
    }
  }

  lost = lost_by_rank(leftovers, unmet, season.equipment)
  Debrief {
    earnings: game.earnings,
    earned_from: ledger.earned,
    forgone: missed.sum(order => order.forgone),
    oranges: SeasonTotals {
      picked: season.days.sum(picking => picking.oranges),
      packed: ledger.packed,
      cull: ledger.cull,
      lost: lost.sum(),
      surplus: leftovers.size - lost.sum(),
    },
    losses: largest_first(lost),
    missed,
  }
}

// `lost` is by rank, which settles ties.
fn largest_first(lost: [Size]) -> List<SeasonLoss> {
  Cause.all
    .map(cause => SeasonLoss { cause, lost: lost[Int(cause)], advice: advice_for(cause) })
    .filter(loss => loss.lost > 0)
    .sorted_by(loss => -loss.lost)
}

fn MissedOrder.new(
  number: Int,
  order: Order,
  short: Size,
  take fruit: List<FruitCount>,
) -> MissedOrder {
  price = order.buyer.carton_price
  forgone = price * short + order.bonus
  cartons = fruit.sum(count => count.oranges) / order.buyer.carton.count
  within_reach = if cartons >= short { forgone } else { price * cartons }
  MissedOrder { order: number, buyer: order.buyer.name, short, forgone, fruit, within_reach }
}
