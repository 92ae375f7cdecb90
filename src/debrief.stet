// What a player is told about a finished season.
part debrief_rules

import json { Json }
import ./fruit { Day, Orange }
import ./game { Earnings, Game, Shift, worth_of }
import ./leftovers {
  Cause, FruitCount, Leftover, Shortfall, add_juiced, fruit_for, is_most_usable, left_over,
  leftovers_in, lost_by_rank, rank_of, shortfalls,
}
import ./line { Carton, Outcome }
import ./market { Money, Order }
import ./plan { Equipment, Plan }
import ./season { Season }

// What a debrief needs from a game's shifts. They're large, so they're added one at a time.
pub data Ledger {
  earned: Earnings = Earnings { cartons: 0, bonuses: 0, juice: 0 },
  packed: Size = 0,
  cull: Size = 0,
  juiced: List<Leftover> = [],
}

pub fn Ledger.add(edit self, day: Day, shift: Shift) {
  // Each juiced orange is counted as cull, or kept with the day and the reason.
  spec juice = shift.outcome.juice
  claim @cull == old @cull + juice.count(juiced => juiced.reason is :cull)
  claim @juiced == old @juiced + leftovers_in(juice, day)
  claim @cull + @juiced.size == old @cull + (old @juiced).size + juice.size

  @earned.cartons += shift.earnings.cartons
  @earned.bonuses += shift.earnings.bonuses
  @earned.juice += shift.earnings.juice
  @packed += shift.outcome.cartons.sum(carton => carton.oranges.size)
  @cull += shift.outcome.juice.count(juiced => juiced.reason is :cull)
  add_juiced(edit @juiced, shift.outcome.juice, day)
}

pub data Debrief {
  earnings: Money,
  earned_from: Earnings,
  forgone: Money,
  oranges: SeasonTotals,
  losses: List<SeasonLoss>,
  missed: List<MissedOrder>,
}

pub Debrief is Json

// The last four add up to the first.
pub data SeasonTotals { picked: Int, packed: Int, cull: Int, lost: Int, surplus: Int }

pub data SeasonLoss { cause: Cause, lost: Size, advice: Text }

table advice_for(cause: Cause) -> Str {
  :failed_inspection => "Cartons had too much off-size fruit. Keep each band close to its buyer's range."
  :part_carton       => "Shifts ended with part-filled cartons. Send each order enough fruit to finish its last carton, or store its fruit until it fills one. If the order was filled, fruit was left at its other outlets, so finish an order at one outlet."
  :overflow          => "Tables were full on every lap. Put any spare packers on the orders that end soonest. A storing outlet behind them takes the fruit that would have gone around again, so they may pack less."
  :spoiled           => "Fruit spoiled in storage. Pack stored fruit for its order before its shelf days run out."
  :outlet_closed     => "Outlets closed while other orders needed their fruit. Put an outlet for another order behind them."
  :no_outlet         => "No outlet was set for fruit that an order needed. Each day, give every open order an outlet for its sizes."
  :left_in_storage   => "Fruit was still in storage when its order closed. Pack it by the order's last day."
  :not_stored        => "Fruit was juiced before the orders that needed it opened. Look ahead to upcoming orders, and store their sizes."
}

// `short` is in cartons.
pub data MissedOrder {
  order: Int,
  buyer: Text,
  short: Size,
  forgone: Money,
  fruit: List<FruitCount>,
  within_reach: Money,  // What this order alone could have paid for that fruit.
}

// The game has to be over, and the ledger has to have all of its shifts.
pub fn Debrief.new(season: Season, game: Game, ledger: Ledger) -> Debrief {
  // Cause by cause, what's lost is the most that the missed orders could have used.
  spec all_leftovers = leftovers_of(season, game, ledger)
  spec all_unmet = unmet_of(season.orders, game.shipped)
  claim every ranks in 1..=Cause.all.size {
    is_most_usable(lost_to(result.losses, ranks), all_leftovers, all_unmet, season.equipment, ranks)
  }

  claim result.oranges.lost == lost_to(result.losses, Cause.all.size)
  claim result.oranges.lost + result.oranges.surplus == all_leftovers.size

  // Nobody is blamed for more fruit than they had.
  claim result.oranges.surplus >= 0

  // Nor for anything that they did after an order had closed.
  claim every shown in result.missed { shown.blames_no_later_day(season.orders) }

  // Every orange is counted once, and so is all that the orders could have paid.
  claim result.oranges.packed == ledger.packed and result.oranges.cull == ledger.cull
  claim if ledger.balances(season, game) and game.days_played == season.days.size {
    SeasonTotals { picked, packed, cull, lost, surplus } = result.oranges
    Earnings { cartons, bonuses, juice } = result.earned_from
    picked == season.days.sum(picking => picking.oranges)
      and picked == packed + cull + lost + surplus
      and cartons.units + bonuses.units + result.forgone.units == full_pay(season.orders)
      and cartons.units + bonuses.units + juice.units == result.earnings.units
  }

  last_day = u8(season.days.size)
  leftovers =
    ledger.juiced + game.storage.map(orange => Leftover(orange, last_day, :left_in_storage))

  missed = missed_orders(season.orders, game.shipped, leftovers, season.equipment)
  owed =
    List.filled_by(season.orders.size, at => Size(season.orders[at].cartons - game.shipped[at]))
  unmet = shortfalls(season.orders, owed)
  prove unmet == all_unmet
  lost = lost_by_rank(leftovers, unmet, season.equipment)
  Debrief {
    earnings: game.earnings,
    earned_from: ledger.earned,
    forgone: missed.sum(order => order.forgone),
    oranges: SeasonTotals {
      picked: season.days.sum(picking => picking.oranges),
      packed: ledger.packed,
      cull: ledger.cull,
      lost: lost.sum(),
      surplus: leftovers.size - lost.sum(),
    },
    losses: largest_first(lost),
    missed,
  }
}

// `lost` is by rank, which settles ties.
fn largest_first(lost: [Size]) -> List<SeasonLoss> {
  proved require lost.size == Cause.all.size
  claim every ranks in 1..=lost.size { lost_to(result, ranks) == lost[..ranks].sum() }

  var losses = List<SeasonLoss>()
  for rank, cause in Cause.all {
    invariant every ranks in 1..=lost.size {
      lost_to(losses, ranks) == lost[..min(ranks, rank)].sum()
    }

    if lost[rank] > 0 {
      losses.push(SeasonLoss { cause, lost: lost[rank], advice: advice_for(cause) })
    }
  }

  losses.sorted_by(loss => -loss.lost)
}

fn missed_orders(
  orders: [Order],
  shipped: [Size],
  leftovers: [Leftover],
  equipment: Equipment,
) -> List<MissedOrder> {
  claim if every at, order in orders { shipped[at] <= order.cartons } {
    result.sum(order => order.forgone.units) + worth_of(orders, shipped) == full_pay(orders)
  }

  claim every shown in result { shown.blames_no_later_day(orders) }

  var missed = List<MissedOrder>()
  for at, order in orders {
    invariant every shown in missed { shown.blames_no_later_day(orders) }
    invariant if every done in 0..at { shipped[done] <= orders[done].cartons } {
      missed.sum(done => done.forgone.units) + worth_of(orders[..at], shipped)
        == full_pay(orders[..at])
    }

    short = order.cartons - shipped[at]
    if short > 0 {
      missed.push(MissedOrder(at + 1, order, short, fruit_for(order, leftovers, equipment)))
    }
  }

  missed
}

fn MissedOrder.new(
  number: Int,
  order: Order,
  short: Size,
  take fruit: List<FruitCount>,
) -> MissedOrder {
  price = order.buyer.carton_price
  forgone = price * short + order.bonus
  cartons = fruit.sum(count => count.oranges) / order.buyer.carton.count
  within_reach = if cartons >= short { forgone } else { price * cartons }
  MissedOrder { order: number, buyer: order.buyer.name, short, forgone, fruit, within_reach }
}
