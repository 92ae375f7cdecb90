import ./fixtures { pack }
import ./fruit { CropSize, Day, MeanSize, Millimetres, Orchard }
import ./market { Buyer, CartonSpec, OrderSize, Price }
import ./plan { Equipment, Plan }
import ./season { Picking }

const idle = Plan { boundaries_mm: [], outlets: [] }
const packing = Plan { ..idle, outlets: [pack(1, 1)] }

// The fruit is all fancy, and all of one size.
fn picking(oranges: CropSize, mm: MeanSize) -> Picking {
  orchard = Orchard {
    name: "Even",
    mean_mm: mm,
    spread_mm: 0,
    fancy_percent: 100,
    choice_percent: 0,
  }

  Picking { orchard, oranges }
}

fn order_for(
  cartons: OrderSize,
  days: (Day, Day),
  mm: (Millimetres, Millimetres) = (60, 90),
  bonus: Price = 0,
) -> Order {
  carton = CartonSpec { grade: :fancy, count: 10, min_mm: mm.0, max_mm: mm.1 }
  buyer = Buyer { name: "Grocer", carton, carton_price: 10 }
  Order { buyer, cartons, first_day: days.0, last_day: days.1, bonus }
}

fn season_of(take days: List<Picking>, take orders: List<Order>) -> Season {
  Season {
    name: "Navels",
    seed: 1,
    equipment: Equipment { packing_ticks: 1 },
    sample_size: 30,
    juice_price: 0.02,
    days,
    orders,
  }
}

// There's a plan for each day.
fn debrief_after(season: Season, plans: [Plan]) -> Debrief {
  var game = Game(season), ledger = Ledger {}
  for at, plan in plans { ledger.add(game.play(season, at + 1, plan)) }
  Debrief(season, game, ledger)
}

const two_days = season_of(List.filled(2, picking(100, 75)), [order_for(5, (1, 2), bonus: 20)])

test "an order that's short on two days is missed once" {
  debrief = debrief_after(two_days, [idle, idle])
  expect debrief.earnings == 4 and debrief.forgone == 70
  expect debrief.missed is [MissedOrder { order: 1, buyer: "Grocer", short: 5, .. }]
}

test "an order that's filled late isn't missed" {
  debrief = debrief_after(two_days, [idle, packing])
  expect debrief.earnings == 73 and debrief.forgone == 0
  expect debrief.earned_from == Earnings { cartons: 50, bonuses: 20, juice: 3 }
  expect debrief.missed.is_empty()
}

test "a missed order keeps its number, and forgoes only the cartons that it didn't get" {
  orders = [order_for(2, (1, 1)), order_for(12, (1, 2), bonus: 7), order_for(1, (2, 2))]
  plans = [packing, Plan { ..idle, outlets: [pack(1, 2)] }]
  debrief = debrief_after(Season { ..two_days, orders }, plans)
  expect debrief.missed.map(order => (order.order, order.short, order.forgone))
    == [(2, 2, 27), (3, 1, 10)]
  expect debrief.forgone == 37
}
