// What a player is told about a finished season.
import json { Json }
import ./game { Earnings, Game, Shift }
import ./market { Money, Order }
import ./season { Season }

// What a debrief needs from a game's shifts. They're large, so they're added one at a time.
pub data Ledger { earned: Earnings = Earnings { cartons: 0, bonuses: 0, juice: 0 } }

pub fn Ledger.add(edit self, shift: Shift) {
  @earned.cartons += shift.earnings.cartons
  @earned.bonuses += shift.earnings.bonuses
  @earned.juice += shift.earnings.juice
}

pub data Debrief {
  earnings: Money,
  earned_from: Earnings,
  forgone: Money,
  missed: List<MissedOrder>,
}

pub Debrief is Json

// `short` is in cartons.
pub data MissedOrder { order: Int, buyer: Text, short: Size, forgone: Money }

// The game has to be over, and the ledger has to have all of its shifts.
pub fn Debrief.new(season: Season, game: Game, ledger: Ledger) -> Debrief {
  var missed = List<MissedOrder>()
  for at, order in season.orders {
    short = order.cartons - game.shipped[at]
    if short > 0 { missed.push(MissedOrder(at + 1, order, short)) }
  }

  Debrief {
    earnings: game.earnings,
    earned_from: ledger.earned,
    forgone: missed.sum(order => order.forgone),
    missed,
  }
}

fn MissedOrder.new(number: Int, order: Order, short: Size) -> MissedOrder {
  MissedOrder {
    order: number,
    buyer: order.buyer.name,
    short,
    forgone: order.buyer.carton_price * short + order.bonus,
  }
}
