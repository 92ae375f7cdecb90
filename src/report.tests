import ./fixtures { even_season, pack, plan_of, short_season, store_at }
import ./game { Game }
import ./plan { Outlet }

fn Game.report_on(edit self, season: Season, take outlets: List<Outlet>) -> Report {
  day = @today(season) else panic("the season is over")
  Report(season, day, @play(season, day, plan_of(outlets)))
}

test "a report follows an order until it's filled" {
  var game = Game(even_season)
  first = game.report_on(even_season, [pack(2, 1, packers: 10)])
  expect first.orders[0]
    is OrderResult { status: :open, shipped_today: 5, shipped: 5, ordered: 8, .. }
  expect first.juice == JuiceTotals { cull: 0, surplus: 0, lost: 5 }
  expect first.losses.map(loss => loss.cause) == [:part_carton]
  expect first.bands == [BandResult { band: 2, grade: :fancy, packed: 50, juiced: 5 }]

  second = game.report_on(even_season, [store_at(1, :fancy), pack(2, 1, packers: 10)])
  expect second.orders[0] is OrderResult { status: :filled, shipped_today: 3, shipped: 8, .. }
  expect second.juice == JuiceTotals { cull: 0, surplus: 25, lost: 0 }
  expect second.outlets.map(outlet => outlet.cartons) == [0, 3] and second.earned == 24
}

test "an order that's short on its last day is missed, and the fruit that it wanted is lost" {
  var game = Game(even_season)
  _ = game.report_on(even_season, [pack(2, 1, packers: 10)])
  last = game.report_on(even_season, [])
  expect last.orders[0].status == :missed
  expect last.juice == JuiceTotals { cull: 0, surplus: 25, lost: 30 }
}

test "a report's figures add up, whatever the fruit" (seed: Int) {
  season = Season { ..short_season, seed }
  var game = Game(season), stored = 0
  for outlet in [pack(2, 1), store_at(2, :fancy), pack(2, 2, packers: 2)] {
    report = game.report_on(season, [outlet, store_at(3, :choice)])
    (oranges, juice) = (report.oranges, report.juice)
    expect oranges.from_storage == stored
    expect oranges.picked + stored == oranges.packed + oranges.stored + oranges.juiced
    expect oranges.packed == 10 * report.orders.sum(order => order.shipped_today)
    expect oranges.juiced == juice.cull + juice.surplus + juice.lost
    expect report.bands.sum(band => band.packed) == oranges.packed
    expect report.bands.sum(band => band.stored) == oranges.stored
    expect report.bands.sum(band => band.juiced) == juice.surplus + juice.lost
    stored = oranges.stored
  }
}
