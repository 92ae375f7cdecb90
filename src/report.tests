import ./fixtures { all_fancy, even_season, pack, picking, plan_of, short_season, store_at }
import ./fruit { CropSize, Orchard }
import ./game { Game }
import ./plan { Equipment, Outlet }
import ./sample_games {
  cull_day, hoarded_demo, idle, listed_each_way, order_for, packing, play_plans, report_losses,
  season_of, storing,
}
import ./season { Picking, max_orders }

fn Game.report_on(edit self, season: Season, take outlets: List<Outlet>) -> Report {
  day = @today(season) else panic("the season is over")
  Report(season, day, @play(season, day, plan_of(outlets)))
}

test "a report follows an order until it's filled" {
  var game = Game(even_season)
  first = game.report_on(even_season, [pack(2, 1, packers: 10)])
  expect first.orders[0]
    is OrderResult { status: :open, shipped_today: 5, shipped: 5, ordered: 8, .. }
  expect first.juice == JuiceTotals { cull: 0, surplus: 0, lost: 5 }
  expect first.losses.map(loss => loss.cause) == [:part_carton]
  expect first.bands == [BandResult { band: 2, grade: :fancy, packed: 50, juiced: 5 }]

  second = game.report_on(even_season, [store_at(1, :fancy), pack(2, 1, packers: 10)])
  expect second.orders[0] is OrderResult { status: :filled, shipped_today: 3, shipped: 8, .. }
  expect second.juice == JuiceTotals { cull: 0, surplus: 25, lost: 0 }
  expect second.outlets.map(outlet => outlet.cartons) == [0, 3] and second.earned == 24
}

test "an order that's short on its last day is missed, and the fruit that it wanted is lost" {
  var game = Game(even_season)
  _ = game.report_on(even_season, [pack(2, 1, packers: 10)])
  last = game.report_on(even_season, [])
  expect last.orders[0].status == :missed
  expect last.juice == JuiceTotals { cull: 0, surplus: 25, lost: 30 }
}

test "a report shows the fruit that an outlet turned away, and how much went around" {
  // The packer takes one orange in five, so 11 of the first lap's 55 and 9 of the second's 44.
  equipment = Equipment { packing_ticks: 5, table_size: 1, max_laps: 2 }
  season = Season { ..even_season, equipment }
  var game = Game(season)
  report = game.report_on(season, [pack(2, 1)])
  expect report.oranges.sent_around == 44
  expect json.encode(report)
    .contains(`[{"outlet":1,"cartons":2,"taken":20,"turned_away":79,"failed_cartons":0}]`)
}

test "a report lists the bands that had good fruit, by band and then by grade" {
  var days: List<Picking> = [picking(4, mm: 85), picking(5, mm: 65), picking(6, mm: 65), cull_day]
  days[1].orchard = Orchard { ..days[1].orchard, fancy_percent: 0, choice_percent: 100 }
  days[3].oranges = 7
  season = season_of(days, [order_for(1, (1, 4))], Equipment { shelf_days: 3 })
  store_all = Plan { ..idle, outlets: [store_at(1, :fancy), store_at(1, :choice)] }
  store_large = Plan { boundaries_mm: [70, 100], outlets: [store_at(2, :fancy)] }

  report = play_plans(season, [store_all, store_all, store_all, store_large]).report(4)
  expect report.bands == [
    BandResult { band: 1, grade: :fancy, juiced: 6 },
    BandResult { band: 1, grade: :choice, juiced: 5 },
    BandResult { band: 2, grade: :fancy, stored: 4 },
  ]
  expect report.juice == JuiceTotals { cull: 7, surplus: 5, lost: 6 }
}

test "a report's figures add up, whatever the fruit" (seed: Int) {
  season = Season { ..short_season, seed }
  var game = Game(season), stored = 0
  for outlet in [pack(2, 1), store_at(2, :fancy), pack(2, 2, packers: 2)] {
    report = game.report_on(season, [outlet, store_at(3, :choice)])
    (oranges, juice) = (report.oranges, report.juice)
    expect oranges.from_storage == stored
    expect oranges.picked + stored == oranges.packed + oranges.stored + oranges.juiced
    expect oranges.packed == 10 * report.orders.sum(order => order.shipped_today)
    expect oranges.juiced == juice.cull + juice.surplus + juice.lost
    expect report.bands.sum(band => band.packed) == oranges.packed
    expect report.bands.sum(band => band.stored) == oranges.stored
    expect report.bands.sum(band => band.juiced) == juice.surplus + juice.lost
    stored = oranges.stored
  }
}

// Takes as many of the outlets as can be used today, each turned to a band and an order that exist.
fn workable_plan(season: Season, game: Game, day: Day, wish: Plan) -> Plan {
  var plan = Plan { boundaries_mm: wish.boundaries_mm.sorted(), outlets: [] }
  plan.boundaries_mm.dedup()
  for outlet in wish.outlets {
    band = outlet.band().floor_mod(plan.band_count()) + 1
    plan.outlets.push(match outlet {
      :pack(job) => pack(
        band,
        job.order.floor_mod(max(season.orders.size, 1)) + 1,
        min(job.packers, season.equipment.packers),
      )
      :store(job) => store_at(band, job.grade)
    })

    plan.check(season.equipment, season.demands(day, game.shipped)) catch _ {
      _ = plan.outlets.pop()
    }
  }

  plan
}

// The claims say nothing of a call that panics.
test "any season can be played through and reported on" (drawn: Season, wish: Plan) {
  set_time_limit(120s)

  // A manager can't set more orders than this.
  season = Season { ..drawn, orders: copy drawn.orders.first_items(max_orders) }
  var game = Game(season)
  while game.today(season) is some(day) {
    shift = game.play(season, day, workable_plan(season, game, day, wish))
    oranges = Report(season, day, shift).oranges
    expect oranges.picked + oranges.from_storage == oranges.packed + oranges.stored + oranges.juiced
  }
}

fn one_day_report(take orders: List<Order>, plan: Plan, oranges: CropSize = 1_000) -> Report {
  play_plans(season_of([Picking { orchard: all_fancy, oranges }], orders), [plan]).report(1)
}

test "a wide order leaves a narrow one the fruit that it needs" {
  orders = listed_each_way([order_for(50), order_for(40, mm: (76, 90))])
  expect report_losses(one_day_report(orders, idle)) == [(:no_outlet, 900, 100)]
}

test "a narrow order loses no more than the crop held of its sizes" {
  orders = listed_each_way([order_for(50), order_for(60, mm: (76, 90))])
  expect report_losses(one_day_report(orders, idle)) == [(:no_outlet, 947, 53)]
}

test "an order for the same sizes in another grade loses nothing" {
  orders = listed_each_way([order_for(50), order_for(40, mm: (76, 90), grade: :choice)])
  expect report_losses(one_day_report(orders, idle)) == [(:no_outlet, 500, 500)]
}

test "orders whose sizes partly overlap share the fruit between them" {
  orders = listed_each_way([order_for(30, mm: (72, 80)), order_for(40, mm: (76, 90))])
  expect report_losses(one_day_report(orders, idle)) == [(:no_outlet, 700, 300)]
}

test "three orders whose sizes overlap share the fruit between them" {
  orders =
    listed_each_way([order_for(30), order_for(30, mm: (60, 75)), order_for(30, mm: (73, 78))])
  expect report_losses(one_day_report(orders, idle)) == [(:no_outlet, 900, 100)]
}

test "fruit of an earlier cause leaves room in the orders for a later cause's" {
  plan = Plan { boundaries_mm: [76, 91], outlets: [pack(2, 2)] }
  report = one_day_report([order_for(50), order_for(40, mm: (76, 90))], plan)
  expect report.orders[1].shipped_today == 14 and report.earned == 157.20
  expect report_losses(report)
    == [(:no_outlet, 453, 100), (:overflow, 305, 0), (:part_carton, 2, 0)]
  expect report.juice == JuiceTotals { cull: 0, surplus: 100, lost: 760 }
}

test "a hundred overlapping orders share the largest crop" {
  orders = List.filled(50, order_for(10)) + List.filled(50, order_for(8, mm: (76, 90)))
  expect report_losses(one_day_report(orders, idle, oranges: 10_000))
    == [(:no_outlet, 9_000, 1_000)]
}

// Ten oranges are stored on day 1, and spoil on day 3.
fn spoiling_for(order: Order) -> Report {
  season = season_of([picking(10), cull_day, cull_day], [order], Equipment { shelf_days: 1 })
  play_plans(season, [storing, storing, packing]).report(3)
}

test "spoiled fruit isn't lost to an order that opened too late for it" {
  report = spoiling_for(order_for(1, (3, 3)))
  expect report.juice == JuiceTotals { cull: 10, surplus: 10, lost: 0 }
  expect report_losses(report) == [(:spoiled, 0, 10)]
}

test "spoiled fruit is lost to an order that opened on its last sound day" {
  expect report_losses(spoiling_for(order_for(1, (2, 3)))) == [(:spoiled, 10, 0)]
}

test "spoiled fruit leaves an order that opened today to the fresh" {
  orders = listed_each_way([order_for(1, (2, 3)), order_for(2, (3, 3))])
  earlier = if orders[0].first_day == 2 { 1 } else { 2 }
  days: List<Picking> = [picking(30), cull_day, picking(8)]
  season = season_of(days, orders, Equipment { shelf_days: 1 })
  expect report_losses(play_plans(season, [storing, storing, idle]).report(3))
    == [(:spoiled, 10, 20), (:no_outlet, 8, 0)]

  plan = Plan { ..idle, outlets: [pack(1, earlier)] }
  expect report_losses(play_plans(season, [storing, storing, plan]).report(3))
    == [(:spoiled, 10, 20), (:part_carton, 8, 0)]
}

test "fruit that spoils in the demo season is lost only to the orders that were open in time" {
  expect report_losses(hoarded_demo().report(4)) == [(:no_outlet, 1_936, 756), (:spoiled, 179, 221)]
}
