import ./fixtures { even_season, pack, picking, plan_of, store_at }
import ./line { Juiced, OutletTally }
import ./plan { Equipment }
import ./report { Report }
import ./sample_games { order_for, report_losses, season_of }

test "an order is filled over two days, and its bonus is paid once" {
  var game = Game(even_season)
  first = game.play(even_season, 1, plan_of([pack(2, 1, packers: 10)]))
  expect first.earnings == Earnings { cartons: 22.50, bonuses: 0, juice: 0.10 }

  second = game.play(even_season, 2, plan_of([pack(2, 1, packers: 10)]))
  expect second.earnings == Earnings { cartons: 13.50, bonuses: 10, juice: 0.50 }

  third = game.play(even_season, 3, plan_of([]))
  expect third.earnings == Earnings { cartons: 0, bonuses: 0, juice: 1.10 }
  expect game.shipped == [8, 0] and game.earnings == 47.70
}

test "stored fruit is packed on a later day, ahead of the fresh" {
  var game = Game(even_season)
  for day in 1..=2 {
    _ = game.play(even_season, day, plan_of([store_at(2, :fancy)]))
  }

  expect game.storage.size == 110 and game.earnings == 0

  shift = game.play(even_season, 3, plan_of([pack(2, 2, packers: 10)]))
  expect game.shipped == [0, 16] and game.storage.is_empty()
  expect shift.outcome.cartons[0].oranges.all(orange => orange.day == 1)
}

test "storing an orange again doesn't make it fresh" {
  var season = even_season, game = Game(even_season)
  season.equipment.shelf_days = 1
  for day in 1..=3 { _ = game.play(season, day, plan_of([store_at(2, :fancy)])) }

  expect game.storage.size == 110 and game.storage.all(orange => orange.day >= 2)
}

test "a shift from before part cartons were combined keeps its result, and the next combines" {
  equipment = Equipment { table_size: 1, packing_ticks: 2 }
  season = season_of(List.filled(2, picking(16)), [order_for(5, (1, 2))], equipment)
  turns = plan_of([pack(2, 1), pack(2, 1)])

  // This is the game and its first shift, as they were saved then.
  var game = Game { days_played: 1, shipped: [0], earnings: 0.32 }
  juice = season.crop(1)
    .sorted_by(orange => orange.number % 2 == 0)
    .map(orange => Juiced { orange, reason: :part_carton })
  tallies = [OutletTally { taken: 8, turned_away: 8 }, OutletTally { taken: 8 }]
  saved = Shift {
    plan: turns,
    from_storage: 0,
    outcome: Outcome { juice, tallies },
    shipped: [0],
    earnings: Earnings { cartons: 0, bonuses: 0, juice: 0.32 },
  }

  first = Report(season, 1, saved)
  expect first.earned == 0.32
  expect report_losses(first) == [(:part_carton, 16, 0)]
  expect game.play(season, 2, turns).outcome.cartons.size == 1 and game.earnings == 10.44
}

test "days are played once each, in order" {
  var game = Game(even_season)
  expect game.play(even_season, 2, plan_of([])) fails TurnError(:wrong_day(1))
  _ = game.play(even_season, 1, plan_of([]))
  expect game.play(even_season, 1, plan_of([])) fails TurnError(:wrong_day(2))
  for day in 2..=3 { _ = game.play(even_season, day, plan_of([])) }
  expect game.play(even_season, each(3, 4), plan_of([])) fails TurnError(:season_over)
}

test "a plan that's refused doesn't use up the day" {
  var game = Game(even_season)
  expect game.play(even_season, 1, plan_of([pack(2, 2)])) fails plan.PlanError(:order_not_open(1))
  expect game == Game(even_season)
}
