// What a player is told about a finished season.
import json { Json }
import ./fruit { Day }
import ./game { Earnings, Game, Shift }
import ./leftovers { FruitCount, Leftover, cause_of, fruit_for }
import ./market { Money, Order }
import ./season { Season }

// What a debrief needs from a game's shifts. They're large, so they're added one at a time.
pub data Ledger {
  earned: Earnings = Earnings { cartons: 0, bonuses: 0, juice: 0 },
  juiced: List<Leftover> = [],
}

pub fn Ledger.add(edit self, day: Day, shift: Shift) {
  @earned.cartons += shift.earnings.cartons
  @earned.bonuses += shift.earnings.bonuses
  @earned.juice += shift.earnings.juice
  for juiced in shift.outcome.juice {
    if cause_of(juiced.reason) is some(cause) { @juiced.push(Leftover(juiced.orange, day, cause)) }
  }
}

pub data Debrief {
  earnings: Money,
  earned_from: Earnings,
  forgone: Money,
  missed: List<MissedOrder>,
}

pub Debrief is Json

// `short` is in cartons.
pub data MissedOrder {
  order: Int,
  buyer: Text,
  short: Size,
  forgone: Money,
  fruit: List<FruitCount>,
  within_reach: Money,  // What this order alone could have paid for that fruit.
}

// The game has to be over, and the ledger has to have all of its shifts.
pub fn Debrief.new(season: Season, game: Game, ledger: Ledger) -> Debrief {
  last_day = u8(season.days.size)
  leftovers =
    ledger.juiced + game.storage.map(orange => Leftover(orange, last_day, :left_in_storage))

  var missed = List<MissedOrder>()
  for at, order in season.orders {
    short = order.cartons - game.shipped[at]
    if short > 0 {
      missed.push(MissedOrder(at + 1, order, short, fruit_for(order, leftovers, season.equipment)))
    }
  }

  Debrief {
    earnings: game.earnings,
    earned_from: ledger.earned,
    forgone: missed.sum(order => order.forgone),
    missed,
  }
}

fn MissedOrder.new(
  number: Int,
  order: Order,
  short: Size,
  take fruit: List<FruitCount>,
) -> MissedOrder {
  price = order.buyer.carton_price
  forgone = price * short + order.bonus
  cartons = fruit.sum(count => count.oranges) / order.buyer.carton.count
  within_reach = if cartons >= short { forgone } else { price * cartons }
  MissedOrder { order: number, buyer: order.buyer.name, short, forgone, fruit, within_reach }
}
