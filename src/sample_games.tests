// Seasons and whole games, for the tests of what a player is told about them.
import random
import ./debrief { Debrief, Ledger }
import ./fixtures { pack, picking, river_block, store_at }
import ./fruit { Day, GoodGrade, Millimetres, Orchard }
import ./game { Game, Shift }
import ./leftovers { Cause }
import ./market { Buyer, CartonSpec, Money, Order, OrderSize, Price }
import ./plan { Equipment, Outlet, Packing, Plan, Storing }
import ./report { Report }
import ./season { Picking, Season }

pub const idle = Plan { boundaries_mm: [], outlets: [] }
pub const packing = Plan { ..idle, outlets: [pack(1, 1)] }
pub const storing = Plan { ..idle, outlets: [store_at(1, :fancy)] }

// One packer keeps up with the belt, so nothing overflows.
pub const fast_packers = Equipment { packing_ticks: 1 }

pub const cull_day = Picking {
  orchard: Orchard { name: "Cull", mean_mm: 75, spread_mm: 0, fancy_percent: 0, choice_percent: 0 },
  oranges: 10,
}

// Each carton holds 10 oranges, and pays 10.00.
pub fn order_for(
  cartons: OrderSize,
  days: (Day, Day) = (1, 1),
  mm: (Millimetres, Millimetres) = (60, 90),
  grade: GoodGrade = :fancy,
  max_off_size: Size = 0,
  bonus: Price = 0,
) -> Order {
  carton = CartonSpec { grade, count: 10, min_mm: mm.0, max_mm: mm.1, max_off_size }
  buyer = Buyer { name: "Grocer", carton, carton_price: 10 }
  Order { buyer, cartons, first_day: days.0, last_day: days.1, bonus }
}

// Runs the test once for each way to list the orders.
pub fn listed_each_way(take orders: List<Order>) -> List<Order> {
  for at in 1..orders.size { orders.swap(at, each(0..=at)) }
  orders
}

// The other settings are those that a manager gets by default.
pub fn season_of(
  take days: List<Picking>,
  take orders: List<Order>,
  equipment: Equipment = Equipment {},
) -> Season {
  Season { name: "Navels", seed: 1, equipment, sample_size: 30, juice_price: 0.02, days, orders }
}

// Either day has twice the fruit that the one order wants.
pub const two_days =
  season_of(List.filled(2, picking(100)), [order_for(5, (1, 2), bonus: 20)], fast_packers)

// This is demo/season.sh's, with seed 1.
pub fn demo_season() -> Season {
  ridge = Orchard {
    name: "Windy Ridge",
    mean_mm: 68,
    spread_mm: 8,
    drift_mm: 5,
    fancy_percent: 30,
    choice_percent: 55,
  }

  corner = Buyer {
    name: "Corner Grocer",
    carton: CartonSpec { grade: :fancy, count: 88, min_mm: 70, max_mm: 78, max_off_size: 9 },
    carton_price: 24,
  }

  harbour = Buyer {
    name: "Harbour Export",
    carton: CartonSpec { grade: :fancy, count: 56, min_mm: 80, max_mm: 92, max_off_size: 8 },
    carton_price: 32,
  }

  schools = Buyer {
    name: "School Lunches",
    carton: CartonSpec { grade: :choice, count: 113, min_mm: 60, max_mm: 76, max_off_size: 20 },
    carton_price: 18,
  }

  days: List<Picking> = [
    Picking { orchard: river_block, oranges: 2_000 },
    Picking { orchard: ridge, oranges: 2_500 },
    Picking { orchard: river_block, oranges: 3_000 },
    Picking { orchard: river_block, oranges: 3_000 },
    Picking { orchard: ridge, oranges: 2_000 },
  ]
  orders: List<Order> = [
    Order { buyer: corner, cartons: 7, first_day: 1, last_day: 2, bonus: 40 },
    Order { buyer: schools, cartons: 16, first_day: 1, last_day: 5, bonus: 60 },
    Order { buyer: corner, cartons: 18, first_day: 3, last_day: 5, bonus: 80 },
    Order { buyer: harbour, cartons: 12, first_day: 4, last_day: 5, bonus: 150 },
  ]
  season_of(days, orders)
}

// For three days the demo season's larger fancy fruit is stored, and then it's left to spoil.
pub fn hoarded_demo() -> Played {
  hoarding = Plan { boundaries_mm: [76], outlets: [store_at(2, :fancy)] }
  play_plans(demo_season(), [hoarding, hoarding, hoarding, idle, idle])
}

pub data Played { season: Season, game: Game, shifts: List<Shift>, debrief: Debrief }

pub fn play_through(season: Season, plan_for: fn(Game) -> Plan) -> Played {
  var game = Game(season), shifts = List<Shift>(), ledger = Ledger {}
  for day in 1..=season.days.size {
    shift = game.play(season, day, plan_for(game))
    ledger.add(u8(day), shift)
    shifts.push(shift)
  }

  Played { season, game, shifts, debrief: Debrief(season, game, ledger) }
}

// There's a plan for each day.
pub fn play_plans(season: Season, plans: [Plan]) -> Played {
  play_through(season, game => plans[game.days_played])
}

pub fn Played.report(self, day: Int) -> Report { Report(@season, u8(day), @shifts[day - 1]) }

// Lists each cause with its lost and surplus fruit.
pub fn report_losses(report: Report) -> List<(Cause, Size, Size)> {
  report.losses.map(loss => (loss.cause, loss.lost, loss.surplus))
}

// Lists each cause with its lost fruit.
pub fn debrief_losses(debrief: Debrief) -> List<(Cause, Size)> {
  debrief.losses.map(loss => (loss.cause, loss.lost))
}

fn random_order(edit rng: random.Rng, days: Int) -> Order {
  sizes = List.filled_by(2, _ => u8(rng.between(71, 79))).sorted()
  dates = List.filled_by(2, _ => u8(rng.between(1, days))).sorted()
  count = rng.between(1, 4)
  carton = CartonSpec {
    grade: if rng.chance(0.8) { :fancy } else { :choice },
    count,
    min_mm: sizes[0],
    max_mm: sizes[1],
    max_off_size: rng.below(count),
  }

  Order {
    buyer: Buyer { name: "Buyer", carton, carton_price: Money.units(rng.below(1_000)) },
    cartons: rng.between(1, 8),
    first_day: dates[0],
    last_day: dates[1],
    bonus: Money.units(rng.below(1_000)),
  }
}

fn random_season(edit rng: random.Rng) -> Season {
  orchard = Orchard {
    name: "Mixed",
    mean_mm: 75,
    spread_mm: 2,
    drift_mm: 2,
    fancy_percent: 70,
    choice_percent: 20,
  }

  days = List.filled_by(rng.between(1, 6), _ => Picking { orchard, oranges: rng.between(1, 25) })
  equipment = Equipment {
    packing_ticks: rng.between(1, 5),
    table_size: 1,
    max_laps: 1,
    storage_size: [0, 3, 50][rng.below(3)],
    shelf_days: rng.between(1, 3),
  }

  orders = List.filled_by(rng.between(1, 8), _ => random_order(edit rng, days.size))
  Season {
    name: "Random",
    seed: rng.below(1_000),
    equipment,
    sample_size: 1,
    juice_price: 0.02,
    days,
    orders,
  }
}

fn random_plan(edit rng: random.Rng, season: Season, game: Game) -> Plan {
  var outlets = List<Outlet>()
  for _ in 0..rng.below(6) {
    (band, at, day) = (rng.between(1, 2), rng.below(season.orders.size), game.days_played + 1)
    if rng.chance(0.6) and season.orders[at].status(day, game.shipped[at]) is :open {
      outlets.push(:pack(Packing { band, order: at + 1, packers: 1 }))
    } else if rng.chance(0.5) {
      outlets.push(:store(Storing { band, grade: if rng.chance(0.8) { :fancy } else { :choice } }))
    }
  }

  Plan { boundaries_mm: [u8(rng.between(73, 77))], outlets }
}

pub fn random_game(edit rng: random.Rng) -> Played {
  season = random_season(edit rng)
  play_through(season, game => random_plan(edit rng, season, game))
}
