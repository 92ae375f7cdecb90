// Checks the debriefs of random games against a plain count, which places one orange at a time.
import random
import ./fruit { Orange }
import ./market { Order }
import ./plan { Equipment }
import ./sample_games { Played, play_through, random_game }
import ./season { Season }

const ranking: List<Text> = [
  "failed_inspection",
  "part_carton",
  "overflow",
  "spoiled",
  "outlet_closed",
  "no_outlet",
  "left_in_storage",
  "not_stored",
]

data Unpacked {
  orange: Orange,
  juiced: (Int, Text)?,  // The day and the reason.
  stored_on: List<Int>,  // The days that ended with it in storage.
}

data Missed { number: Int, order: Order, short: Int }

// Returns the day and the cause.
fn blame_for(item: Unpacked, order: Order, equipment: Equipment) -> (Int, Text)? {
  (orange, wanted) = (item.orange, order.buyer.carton)
  if orange.grade != wanted.grade or orange.mm < wanted.min_mm or orange.mm > wanted.max_mm {
    return none
  }

  var is_in_time = false
  for day in Int(order.first_day)..=order.last_day {
    if day == orange.day { is_in_time = true }
    if equipment.storage_size > 0 and 0 < day - orange.day <= equipment.shelf_days {
      is_in_time = true
    }
  }

  if not is_in_time { return none }
  if item.stored_on.has(order.last_day) { return (order.last_day, "left_in_storage") }
  (day, reason) = item.juiced else panic("fruit that's never juiced is stored every day")
  (day, if day < order.first_day { "not_stored" } else { reason })
}

// Finds a place for one orange, moving others if it has to. `given` has each order's oranges.
fn place(
  orange: Int,
  choices: [List<Int>],
  missed: [Missed],
  edit given: List<List<Int>>,
  edit tried: Set<Int>,
) -> Bool {
  for order in choices[orange] {
    if tried.has(order) { continue }
    tried.add(order)
    if given[order].size < missed[order].short * missed[order].order.buyer.carton.count {
      given[order].push(orange)
      return true
    }

    for at in 0..given[order].size {
      if place(given[order][at], choices, missed, edit given, edit tried) {
        given[order][at] = orange
        return true
      }
    }
  }

  false
}

fn most_used(unpacked: [Unpacked], missed: [Missed], equipment: Equipment, causes: [Text]) -> Int {
  var choices = List.filled(unpacked.size, List<Int>())
  var given = List.filled(missed.size, List<Int>())
  for orange, item in unpacked {
    for at, short in missed {
      if blame_for(item, short.order, equipment) is some((_, cause)) and causes.has(cause) {
        choices[orange].push(at)
      }
    }

    var tried = Set<Int>()
    _ = place(orange, choices, missed, edit given, edit tried)
  }

  given.sum(oranges => oranges.size)
}

fn Played.history_of(self, orange: Orange, take juiced: (Int, Text)?) -> Unpacked {
  days = List.filled_by(@shifts.size, at => at + 1)
  Unpacked {
    orange,
    juiced,
    stored_on: days.filter(day => @shifts[day - 1].outcome.stored.has(orange)),
  }
}

fn Played.unpacked(self) -> List<Unpacked> {
  var items = @game.storage.map(orange => @history_of(orange, juiced: none))
  for at, shift in @shifts {
    for juiced in shift.outcome.juice {
      items.push(@history_of(juiced.orange, juiced: (at + 1, Text(juiced.reason.name))))
    }
  }

  items.filter(item => item.orange.grade is not :cull)
}

fn Played.missed(self) -> List<Missed> {
  List
    .filled_by(@season.orders.size, at => {
      order = @season.orders[at]
      short = order.cartons - @shifts.sum(shift => shift.outcome.cartons_for(at + 1))
      Missed { number: at + 1, order, short }
    })
    .filter(missed => missed.short > 0)
}

test "what's lost is the most that the missed orders could have used, cause by cause" {
  var seen = Set<Text>()
  for seed in 0..1_000 {
    var rng = random.new(seed), losses = List<(Text, Int)>()
    played = random_game(edit rng)
    (unpacked, missed) = (played.unpacked(), played.missed())
    var most = 0
    for rank, cause in ranking {
      now = most_used(unpacked, missed, played.season.equipment, ranking[..=rank])
      if now > most {
        losses.push((cause, now - most))
        seen.add(cause)
      }

      most = now
    }

    expect played.debrief.losses.map(loss => (Text(loss.cause.name), Int(loss.lost)))
      == losses.sorted_by(((_, lost)) => -lost)

    totals = played.debrief.oranges
    expect totals.lost == most and totals.surplus == unpacked.size - most
    expect totals.picked == totals.packed + totals.cull + totals.lost + totals.surplus
  }

  expect seen.size == ranking.size
}

test "each missed order shows its fruit, what that could have paid, and what was forgone" {
  for seed in 0..1_000 {
    var rng = random.new(seed)
    played = random_game(edit rng)
    (season, debrief, unpacked) = (played.season, played.debrief, played.unpacked())
    earned = debrief.earned_from
    expect debrief.earnings == earned.cartons + earned.bonuses + earned.juice
    expect earned.cartons + earned.bonuses + debrief.forgone
      == season.orders.sum(order => order.buyer.carton_price * order.cartons + order.bonus)

    expect debrief.missed.map(shown => (shown.order, Int(shown.short)))
      == played.missed().map(missed => (missed.number, missed.short))
    for shown in debrief.missed {
      order = season.orders[shown.order - 1]
      var counts = Map<(Int, Int), Int>()
      for item in unpacked {
        (day, cause) = blame_for(item, order, season.equipment) else continue
        counts.increment((day, ranking.find(cause) else panic("every cause has a rank")))
      }

      expect shown.fruit.map(count => (count.day, Text(count.cause.name), Int(count.oranges)))
        == counts.keys().sorted().map(key => (key.0, ranking[key.1], counts[key]))

      cartons = min(counts.values().sum() / order.buyer.carton.count, shown.short)
      bonus = if cartons == shown.short { order.bonus } else { 0 }
      expect shown.within_reach == order.buyer.carton_price * cartons + bonus
    }
  }
}

test "the way that orders are listed never changes a season's losses" {
  for seed in 0..300 {
    var rng = random.new(seed)
    played = random_game(edit rng)
    var places = List.filled_by(played.season.orders.size, at => at)
    rng.shuffle(edit places)

    season = Season { ..played.season, orders: places.map(at => played.season.orders[at]) }
    relisted = play_through(season, game => {
      var plan = played.shifts[game.days_played].plan
      for edit outlet in plan.outlets {
        if edit outlet is :pack(job) {
          job.order = 1 + (places.find(job.order - 1) else panic("every order has a place"))
        }
      }

      plan
    })

    expect relisted.debrief.losses == played.debrief.losses
    expect relisted.debrief.oranges == played.debrief.oranges
  }
}
