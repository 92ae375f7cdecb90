// Checks the debriefs of random games against a plain count, which places one orange at a time.
import random
import ./debrief { Debrief, Ledger }
import ./fruit { Orange, Orchard }
import ./game { Game, Shift }
import ./market { Buyer, CartonSpec, Money, Order }
import ./plan { Equipment, Outlet, Packing, Plan, Storing }
import ./season { Picking, Season }

const ranking: List<Text> = [
  "failed_inspection",
  "part_carton",
  "overflow",
  "spoiled",
  "outlet_closed",
  "no_outlet",
  "left_in_storage",
  "not_stored",
]

data Unpacked { orange: Orange, juiced: (Int, Text)? }  // The day and the reason.
data Missed { number: Int, order: Order, short: Int }

fn cause_for(item: Unpacked, order: Order, equipment: Equipment) -> Text? {
  (orange, wanted) = (item.orange, order.buyer.carton)
  if orange.grade != wanted.grade or orange.mm < wanted.min_mm or orange.mm > wanted.max_mm {
    return none
  }

  var is_in_time = false
  for day in Int(order.first_day)..=order.last_day {
    if day == orange.day { is_in_time = true }
    if equipment.storage_size > 0 and 0 < day - orange.day <= equipment.shelf_days {
      is_in_time = true
    }
  }

  if not is_in_time { return none }
  (day, reason) = item.juiced else return "left_in_storage"
  if day < order.first_day { "not_stored" } else { reason }
}

// Finds a place for one orange, moving others if it has to. `given` has each order's oranges.
fn place(
  orange: Int,
  choices: [List<Int>],
  missed: [Missed],
  edit given: List<List<Int>>,
  edit tried: Set<Int>,
) -> Bool {
  for order in choices[orange] {
    if tried.has(order) { continue }
    tried.add(order)
    if given[order].size < missed[order].short * missed[order].order.buyer.carton.count {
      given[order].push(orange)
      return true
    }

    for at in 0..given[order].size {
      if place(given[order][at], choices, missed, edit given, edit tried) {
        given[order][at] = orange
        return true
      }
    }
  }

  false
}

fn most_used(unpacked: [Unpacked], missed: [Missed], equipment: Equipment, causes: [Text]) -> Int {
  var choices = List.filled(unpacked.size, List<Int>())
  var given = List.filled(missed.size, List<Int>())
  for orange, item in unpacked {
    for at, short in missed {
      if cause_for(item, short.order, equipment) is some(cause) and causes.has(cause) {
        choices[orange].push(at)
      }
    }

    var tried = Set<Int>()
    _ = place(orange, choices, missed, edit given, edit tried)
  }

  given.sum(oranges => oranges.size)
}

fn random_order(edit rng: random.Rng, days: Int) -> Order {
  sizes = List.filled_by(2, _ => u8(rng.between(71, 79))).sorted()
  dates = List.filled_by(2, _ => u8(rng.between(1, days))).sorted()
  count = rng.between(1, 4)
  carton = CartonSpec {
    grade: if rng.chance(0.8) { :fancy } else { :choice },
    count,
    min_mm: sizes[0],
    max_mm: sizes[1],
    max_off_size: rng.below(count),
  }

  Order {
    buyer: Buyer { name: "Buyer", carton, carton_price: Money.units(rng.below(1_000)) },
    cartons: rng.between(1, 8),
    first_day: dates[0],
    last_day: dates[1],
    bonus: Money.units(rng.below(1_000)),
  }
}

fn random_season(edit rng: random.Rng) -> Season {
  orchard = Orchard {
    name: "Mixed",
    mean_mm: 75,
    spread_mm: 2,
    drift_mm: 2,
    fancy_percent: 70,
    choice_percent: 20,
  }

  days = List.filled_by(rng.between(1, 6), _ => Picking { orchard, oranges: rng.between(1, 25) })
  equipment = Equipment {
    packing_ticks: rng.between(1, 5),
    table_size: 1,
    max_laps: 1,
    storage_size: [0, 3, 50][rng.below(3)],
    shelf_days: rng.between(1, 3),
  }

  orders = List.filled_by(rng.between(1, 8), _ => random_order(edit rng, days.size))
  Season {
    name: "Random",
    seed: rng.below(1_000),
    equipment,
    sample_size: 1,
    juice_price: 0.02,
    days,
    orders,
  }
}

fn random_plan(edit rng: random.Rng, season: Season, game: Game) -> Plan {
  var outlets = List<Outlet>()
  for _ in 0..rng.below(6) {
    (band, at, day) = (rng.between(1, 2), rng.below(season.orders.size), game.days_played + 1)
    if rng.chance(0.6) and season.orders[at].status(day, game.shipped[at]) is :open {
      outlets.push(:pack(Packing { band, order: at + 1, packers: 1 }))
    } else if rng.chance(0.5) {
      outlets.push(:store(Storing { band, grade: if rng.chance(0.8) { :fancy } else { :choice } }))
    }
  }

  Plan { boundaries_mm: [u8(rng.between(73, 77))], outlets }
}

data Played { season: Season, game: Game, shifts: List<Shift>, debrief: Debrief }

fn play_through(season: Season, plan_for: fn(Game) -> Plan) -> Played {
  var game = Game(season), shifts = List<Shift>(), ledger = Ledger {}
  for day in 1..=season.days.size {
    shift = game.play(season, day, plan_for(game))
    ledger.add(u8(day), shift)
    shifts.push(shift)
  }

  Played { season, game, shifts, debrief: Debrief(season, game, ledger) }
}

fn random_game(edit rng: random.Rng) -> Played {
  season = random_season(edit rng)
  play_through(season, game => random_plan(edit rng, season, game))
}

fn Played.unpacked(self) -> List<Unpacked> {
  var items = @game.storage.map(orange => Unpacked { orange, juiced: none })
  for at, shift in @shifts {
    for juiced in shift.outcome.juice {
      items.push(Unpacked { orange: juiced.orange, juiced: (at + 1, Text(juiced.reason.name)) })
    }
  }

  items.filter(item => item.orange.grade is not :cull)
}

fn Played.missed(self) -> List<Missed> {
  List
    .filled_by(@season.orders.size, at => {
      order = @season.orders[at]
      short = order.cartons - @shifts.sum(shift => shift.outcome.cartons_for(at + 1))
      Missed { number: at + 1, order, short }
    })
    .filter(missed => missed.short > 0)
}

test "what's lost is the most that the missed orders could have used, cause by cause" {
  var seen = Set<Text>()
  for seed in 0..1_000 {
    var rng = random.new(seed), losses = List<(Text, Int)>()
    played = random_game(edit rng)
    (unpacked, missed) = (played.unpacked(), played.missed())
    var most = 0
    for rank, cause in ranking {
      now = most_used(unpacked, missed, played.season.equipment, ranking[..=rank])
      if now > most {
        losses.push((cause, now - most))
        seen.add(cause)
      }

      most = now
    }

    expect played.debrief.losses.map(loss => (Text(loss.cause.name), Int(loss.lost)))
      == losses.sorted_by(((_, lost)) => -lost)

    totals = played.debrief.oranges
    expect totals.lost == most and totals.surplus == unpacked.size - most
    expect totals.picked == totals.packed + totals.cull + totals.lost + totals.surplus
  }

  expect seen.size == ranking.size
}

test "each missed order shows its fruit, what that could have paid, and what was forgone" {
  for seed in 0..1_000 {
    var rng = random.new(seed)
    played = random_game(edit rng)
    (season, debrief, unpacked) = (played.season, played.debrief, played.unpacked())
    earned = debrief.earned_from
    expect debrief.earnings == earned.cartons + earned.bonuses + earned.juice
    expect earned.cartons + earned.bonuses + debrief.forgone
      == season.orders.sum(order => order.buyer.carton_price * order.cartons + order.bonus)

    expect debrief.missed.map(shown => (shown.order, Int(shown.short)))
      == played.missed().map(missed => (missed.number, missed.short))
    for shown in debrief.missed {
      order = season.orders[shown.order - 1]
      var counts = Map<(Int, Int), Int>()
      for item in unpacked {
        cause = cause_for(item, order, season.equipment) else continue
        day = if item.juiced is some((juiced_on, _)) { juiced_on } else { season.days.size }
        counts.increment((day, ranking.find(cause) else panic("every cause has a rank")))
      }

      expect shown.fruit.map(count => (count.day, Text(count.cause.name), Int(count.oranges)))
        == counts.keys().sorted().map(key => (key.0, ranking[key.1], counts[key]))

      cartons = min(counts.values().sum() / order.buyer.carton.count, shown.short)
      bonus = if cartons == shown.short { order.bonus } else { 0 }
      expect shown.within_reach == order.buyer.carton_price * cartons + bonus
    }
  }
}

test "the way that orders are listed never changes a season's losses" {
  for seed in 0..300 {
    var rng = random.new(seed)
    played = random_game(edit rng)
    var places = List.filled_by(played.season.orders.size, at => at)
    rng.shuffle(edit places)

    season = Season { ..played.season, orders: places.map(at => played.season.orders[at]) }
    relisted = play_through(season, game => {
      var plan = played.shifts[game.days_played].plan
      for edit outlet in plan.outlets {
        if edit outlet is :pack(job) {
          job.order = 1 + (places.find(job.order - 1) else panic("every order has a place"))
        }
      }

      plan
    })

    expect relisted.debrief.losses == played.debrief.losses
    expect relisted.debrief.oranges == played.debrief.oranges
  }
}
