// Plays the games that the advice is about, and checks that it's true of them.
import random
import ./fixtures { pack, picking, store_at }
import ./plan { Equipment, Plan }
import ./sample_games {
  Played, debrief_losses, idle, order_for, packing, play_plans, report_losses, season_of,
}
import ./season { Season }

test "a report and a debrief each have their own advice" {
  played = play_plans(season_of([picking(10)], [order_for(1)]), [idle])
  expect report_losses(played.report(1)) == [(:no_outlet, 10, 0)]
  expect played.report(1).losses[0].advice
    == "No outlet was set for its band and grade. Move a boundary, or add an outlet."

  expect debrief_losses(played.debrief) == [(:no_outlet, 10)]
  expect played.debrief.losses[0].advice
    == "No outlet was set for fruit that an order needed. Each day, give every open order an "
      + "outlet for its sizes."
}

test "the debrief's advice on overflow doesn't send a player to a storing outlet that costs pay" {
  season = season_of([picking(100)], [order_for(10)], Equipment { packers: 1 })
  packed = play_plans(season, [packing])
  stored = play_plans(season, [Plan { ..idle, outlets: [pack(1, 1), store_at(1, :fancy)] }])
  expect packed.report(1).earned == 51
  expect stored.report(1).earned == 10.16 and stored.report(1).juice.lost == 8

  loss = packed.debrief.losses[0]
  expect loss.cause == :overflow and loss.lost == 49
  expect loss.advice
    == "Tables were full on every lap. Put any spare packers on the orders that end soonest. A "
      + "storing outlet behind them takes the fruit that would have gone around again, so they may "
      + "pack less."

  expect debrief_losses(stored.debrief) == [(:left_in_storage, 82), (:part_carton, 8)]
  expect stored.debrief.losses[0].advice
    == "Fruit was still in storage when its order closed. Pack it by the order's last day."
}

test "the advice on part cartons covers an order that was filled" {
  equipment = Equipment { table_size: 1, packing_ticks: 3 }
  season = season_of([picking(28)], List.filled(2, order_for(1)), equipment)
  played = play_plans(season, [packing_at(3)])
  report = played.report(1)
  expect report.oranges.packed == 10 and report.earned == 10.36
  expect report_losses(report) == [(:part_carton, 10, 8)]
  expect debrief_losses(played.debrief) == [(:part_carton, 10)]

  ending = " If the order was filled, fruit was left at its other outlets, so finish an order at "
    + "one outlet."
  for advice in played.advice() { expect advice.ends_with(ending) }
}

// All the advice in a one-day game's report and debrief.
fn Played.advice(self) -> List<Text> {
  @report(1).losses.map(loss => loss.advice) + @debrief.losses.map(loss => loss.advice)
}

// The first order may or may not be filled, and the second is never packed for.
fn random_day(edit rng: random.Rng) -> Season {
  equipment = Equipment {
    packing_ticks: rng.between(1, 16),
    table_size: rng.between(1, 12),
    max_laps: rng.between(1, 3),
  }

  orders = List.filled_by(2, _ => order_for(rng.between(1, 10)))
  season_of([picking(rng.between(1, 150))], orders, equipment)
}

fn packing_at(outlets: Size) -> Plan { Plan { ..idle, outlets: List.filled(outlets, pack(1, 1)) } }

test "no advice names a storing outlet without a warning, in a game where one would pack less" {
  var costly = 0
  for seed in 0..300 {
    var rng = random.new(seed)
    (season, plan) = (random_day(edit rng), packing_at(rng.between(1, 3)))
    played = play_plans(season, [plan])
    stored = play_plans(season, [Plan { ..plan, outlets: plan.outlets + [store_at(1, :fancy)] }])
    if stored.debrief.oranges.packed >= played.debrief.oranges.packed { continue }

    costly += 1
    for advice in played.advice() {
      if advice.contains("storing outlet") { expect advice.contains("may pack less") }
    }
  }

  expect costly > 0
}

fn Played.has_part_cartons(self) -> Bool {
  @shifts[0].outcome.juice.any(juiced => juiced.reason is :part_carton)
}

test "no advice just asks for more fruit when the order was filled, and one outlet would waste none" {
  var wasteful = 0
  for seed in 0..300 {
    var rng = random.new(seed)
    (season, outlets) = (random_day(edit rng), rng.between(1, 4))
    played = play_plans(season, [packing_at(outlets)])
    if played.report(1).orders[0].status is not :filled or not played.has_part_cartons() {
      continue
    }

    wasteful += 1
    expect outlets > 1
    for advice in played.advice() {
      if advice.contains("enough fruit") { expect advice.contains("finish an order at one outlet") }
    }
  }

  expect wasteful > 0
}
