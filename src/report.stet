// What a player is told about a shift.
part report_rules

import format
import json { Json }
import ./fruit { Day, Grade, Orange }
import ./game { Earnings, Shift }
import ./leftovers { Shortfall, leftovers_in, shortfalls }
import ./line { Juiced, Outcome, OutletTally }
import ./losses { Loss }
import ./market { Money, Order, OrderStatus }
import ./numbering { numbered }
import ./plan { Plan }
import ./season { Season }

pub data Report {
  day: Int,
  plan: Plan,
  earned: Money,
  earned_from: Earnings,
  oranges: OrangeTotals,
  orders: List<OrderResult>,
  juice: JuiceTotals,
  losses: List<Loss>,
  outlets: List<OutletResult>,
  bands: List<BandResult>,
}

pub Report is Json

// The first two add up to the same as the next three.
pub data OrangeTotals {
  picked: Int,
  from_storage: Int,
  packed: Int,
  stored: Int,
  juiced: Int,
  sent_around: Int,
}

pub data JuiceTotals { cull: Int, surplus: Int, lost: Int }

// The numbers are of cartons, and `shipped` includes earlier days.
pub data OrderResult {
  order: Int,
  buyer: Text,
  status: OrderStatus,
  shipped_today: Int,
  shipped: Int,
  ordered: Int,
}

pub data OutletResult { outlet: Int, cartons: Int, tally: format.Flat<OutletTally> }

// Where one band's fruit of one grade went.
pub data BandResult { band: Int, grade: Grade, packed: Int = 0, stored: Int = 0, juiced: Int = 0 }

pub fn Report.new(season: Season, day: Day, shift: Shift) -> Report {
  // The losses are set against what the day's orders still wanted when the shift ended.
  spec unmet = unmet_on(day, season.orders, shift.shipped)
  claim losses.explain(result.losses, shift.outcome.juice, day, unmet, season.equipment)
  claim result.juice.lost == result.losses.sum(loss => loss.lost)
  claim result.juice.surplus == result.losses.sum(loss => loss.surplus)
  claim result.juice.cull + result.juice.lost + result.juice.surplus == shift.outcome.juice.size

  // A player is never blamed for fruit that no order was open in time to take.
  claim result.juice.lost
    <= shift.outcome.juice.count(juiced => could_have_shipped(juiced.orange, season, day))

  // The player is shown the plan that ran, and what it earned.
  claim result.day == day and result.plan == shift.plan and result.earned_from == shift.earnings
  claim result.earned == shift.earnings.cartons + shift.earnings.bonuses + shift.earnings.juice

  outcome = shift.outcome
  demands = season.demands(day, shift.shipped)
  short = shortfalls(season.orders, owed: demands.map(demand => demand.cartons))
  prove short == unmet
  breakdown = losses.break_down(outcome.juice, day, short, season.equipment)
  proof wanted_fruit_could_have_shipped(outcome.juice, season, day, shift.shipped)
  Report {
    day,
    plan: shift.plan,
    earned: shift.earnings.total(),
    earned_from: shift.earnings,
    oranges: OrangeTotals {
      picked: season.picking(day).oranges,
      from_storage: shift.from_storage,
      packed: outcome.cartons.sum(carton => carton.oranges.size),
      stored: outcome.stored.size,
      juiced: outcome.juice.size,
      sent_around: outcome.sent_around,
    },
    orders: order_results(season.orders, day, shift),
    juice: JuiceTotals {
      cull: outcome.juice.count(juiced => juiced.reason is :cull),
      surplus: breakdown.sum(loss => loss.surplus),
      lost: breakdown.sum(loss => loss.lost),
    },
    losses: breakdown,
    outlets: numbered(outcome.tallies, (outlet, tally) => {
      cartons = outcome.cartons.count(carton => carton.outlet == outlet)
      OutletResult { outlet, cartons, tally: format.Flat(tally) }
    }),
    bands: band_results(shift.plan, outcome),
  }
}

fn order_results(orders: [Order], day: Day, shift: Shift) -> List<OrderResult> {
  numbered(orders, (order, terms) => {
    shipped = shift.shipped[order - 1]
    OrderResult {
      order,
      buyer: terms.buyer.name,
      status: terms.status(day + 1, shipped),
      shipped_today: shift.outcome.cartons_for(order),
      shipped,
      ordered: terms.cartons,
    }
  })
}

// Has an item for each band and good grade that had any fruit.
fn band_results(plan: Plan, outcome: Outcome) -> List<BandResult> {
  var results = Map<(Int, Grade), BandResult>()
  for carton in outcome.cartons {
    for orange in carton.oranges { result_for(edit results, plan, orange).packed += 1 }
  }

  for orange in outcome.stored { result_for(edit results, plan, orange).stored += 1 }
  for juiced in outcome.juice {
    if juiced.reason is not :cull { result_for(edit results, plan, juiced.orange).juiced += 1 }
  }

  results.values().sorted_by(item => (item.band, item.grade is :choice))
}

fn result_for(
  edit results: Map<(Int, Grade), BandResult>,
  plan: Plan,
  orange: Orange,
) -> edit BandResult {
  (band, grade) = (plan.band_of(orange), orange.grade)
  results.get_or_insert((band, grade), BandResult { band, grade })
}
