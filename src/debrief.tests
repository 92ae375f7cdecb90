import ./fixtures { pack, store_at }
import ./fruit { CropSize, Day, MeanSize, Millimetres, Orchard }
import ./leftovers { Cause }
import ./market { Buyer, CartonSpec, OrderSize, Price }
import ./plan { Equipment, Plan }
import ./season { Picking }

const idle = Plan { boundaries_mm: [], outlets: [] }
const packing = Plan { ..idle, outlets: [pack(1, 1)] }
const storing = Plan { ..idle, outlets: [store_at(1, :fancy)] }

// The fruit is all fancy, and all of one size.
fn picking(oranges: CropSize, mm: MeanSize) -> Picking {
  orchard = Orchard {
    name: "Even",
    mean_mm: mm,
    spread_mm: 0,
    fancy_percent: 100,
    choice_percent: 0,
  }

  Picking { orchard, oranges }
}

fn order_for(
  cartons: OrderSize,
  days: (Day, Day),
  mm: (Millimetres, Millimetres) = (60, 90),
  bonus: Price = 0,
) -> Order {
  carton = CartonSpec { grade: :fancy, count: 10, min_mm: mm.0, max_mm: mm.1 }
  buyer = Buyer { name: "Grocer", carton, carton_price: 10 }
  Order { buyer, cartons, first_day: days.0, last_day: days.1, bonus }
}

fn season_of(take days: List<Picking>, take orders: List<Order>) -> Season {
  Season {
    name: "Navels",
    seed: 1,
    equipment: Equipment { packing_ticks: 1 },
    sample_size: 30,
    juice_price: 0.02,
    days,
    orders,
  }
}

// There's a plan for each day.
fn debrief_after(season: Season, plans: [Plan]) -> Debrief {
  var game = Game(season), ledger = Ledger {}
  for at, plan in plans { ledger.add(u8(at + 1), game.play(season, at + 1, plan)) }
  Debrief(season, game, ledger)
}

fn MissedOrder.fruit_figures(self) -> List<(Int, Cause, Size)> {
  @fruit.map(count => (count.day, count.cause, count.oranges))
}

const two_days = season_of(List.filled(2, picking(100, 75)), [order_for(5, (1, 2), bonus: 20)])

test "an order that's short on two days is missed once" {
  debrief = debrief_after(two_days, [idle, idle])
  expect debrief.earnings == 4 and debrief.forgone == 70
  expect debrief.missed is [MissedOrder { order: 1, buyer: "Grocer", short: 5, .. }]
  expect debrief.missed[0].within_reach == 70
  expect debrief.missed[0].fruit_figures() == [(1, :no_outlet, 100), (2, :no_outlet, 100)]
}

test "an order that's filled late isn't missed" {
  debrief = debrief_after(two_days, [idle, packing])
  expect debrief.earnings == 73 and debrief.forgone == 0
  expect debrief.earned_from == Earnings { cartons: 50, bonuses: 20, juice: 3 }
  expect debrief.missed.is_empty()
}

test "a missed order keeps its number, and forgoes only the cartons that it didn't get" {
  orders = [order_for(2, (1, 1)), order_for(12, (1, 2), bonus: 7), order_for(1, (2, 2))]
  plans = [packing, Plan { ..idle, outlets: [pack(1, 2)] }]
  debrief = debrief_after(Season { ..two_days, orders }, plans)
  expect debrief.missed.map(order => (order.order, order.short, order.forgone))
    == [(2, 2, 27), (3, 1, 10)]
  expect debrief.forgone == 37
}

const early_fruit = season_of(
  [picking(100, 85), picking(10, 65), picking(10, 65)],
  [order_for(6, (3, 3), mm: (80, 90))],
)

test "fruit that would have kept for a later order wasn't stored, however small the storage" {
  equipment = Equipment { ..early_fruit.equipment, storage_size: each(400, 5) }
  debrief = debrief_after(Season { ..early_fruit, equipment }, [idle, idle, idle])
  expect debrief.missed[0].within_reach == 60
  expect debrief.missed[0].fruit_figures() == [(1, :not_stored, 100)]
}

test "fruit that couldn't have been kept for an order couldn't have served it" {
  usual = early_fruit.equipment
  equipment = each(Equipment { ..usual, shelf_days: 1 }, Equipment { ..usual, storage_size: 0 })
  debrief = debrief_after(Season { ..early_fruit, equipment }, [idle, idle, idle])
  expect debrief.forgone == 60
  expect debrief.missed[0].within_reach == 0 and debrief.missed[0].fruit.is_empty()
}

test "an order can miss fruit that wasn't stored and fruit in a part carton" {
  season = season_of([picking(100, 75), picking(25, 75)], [order_for(6, (2, 2), bonus: 20)])
  debrief = debrief_after(season, [idle, packing])
  expect debrief.earnings == 22.10
  order = debrief.missed[0]
  expect order.short == 4 and order.forgone == 60 and order.within_reach == 60
  expect order.fruit_figures() == [(1, :not_stored, 100), (2, :part_carton, 5)]
}

// Three days each have 22 oranges, which keep for one night.
fn hoard_for(order: Order) -> Debrief {
  season = season_of(List.filled(3, picking(22, 75)), [order])
  equipment = Equipment { ..season.equipment, shelf_days: 1 }
  debrief_after(Season { ..season, equipment }, [storing, storing, storing])
}

test "fruit that's stored and never packed spoils or is left in storage" {
  debrief = hoard_for(order_for(10, (1, 3), bonus: 20))
  order = debrief.missed[0]
  expect order.forgone == 120 and order.within_reach == 60
  expect order.fruit_figures() == [(3, :spoiled, 22), (3, :left_in_storage, 44)]
}

test "fruit that had spoiled by an order's first day couldn't have served it" {
  debrief = hoard_for(order_for(10, (3, 3), bonus: 20))
  expect debrief.missed[0].within_reach == 40
}
