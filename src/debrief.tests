import ./fixtures { all_fancy, pack, picking, store_at }
import ./fruit { MeanSize }
import ./losses { Loss }
import ./plan { Equipment, Plan }
import ./report { Report }
import ./sample_games {
  cull_day, debrief_losses, demo_season, fast_packers, hoarded_demo, idle, listed_each_way,
  order_for, packing, play_plans, season_of, storing, two_days,
}
import ./season { Picking }

fn debrief_after(season: Season, plans: [Plan]) -> Debrief { play_plans(season, plans).debrief }

fn MissedOrder.fruit_figures(self) -> List<(Int, Cause, Size)> {
  @fruit.map(count => (count.day, count.cause, count.oranges))
}

test "an order that's short on two days is missed once" {
  debrief = debrief_after(two_days, [idle, idle])
  expect debrief.earnings == 4 and debrief.forgone == 70
  expect debrief.oranges == SeasonTotals { picked: 200, packed: 0, cull: 0, lost: 50, surplus: 150 }
  expect debrief_losses(debrief) == [(:no_outlet, 50)]
  expect debrief.missed is [MissedOrder { order: 1, buyer: "Grocer", short: 5, .. }]
  expect debrief.missed[0].within_reach == 70
  expect debrief.missed[0].fruit_figures() == [(1, :no_outlet, 100), (2, :no_outlet, 100)]
}

test "an order that's filled late isn't missed" {
  debrief = debrief_after(two_days, [idle, packing])
  expect debrief.earnings == 73 and debrief.forgone == 0
  expect debrief.earned_from == Earnings { cartons: 50, bonuses: 20, juice: 3 }
  expect debrief.oranges is SeasonTotals { packed: 50, lost: 0, surplus: 150, .. }
  expect debrief.losses.is_empty() and debrief.missed.is_empty()
}

test "a missed order keeps its number, and forgoes only the cartons that it didn't get" {
  orders = [order_for(2, (1, 1)), order_for(12, (1, 2), bonus: 7), order_for(1, (2, 2))]
  plans = [packing, Plan { ..idle, outlets: [pack(1, 2)] }]
  debrief = debrief_after(Season { ..two_days, orders }, plans)
  expect debrief.missed.map(order => (order.order, order.short, order.forgone))
    == [(2, 2, 27), (3, 1, 10)]
  expect debrief.forgone == 37
}

const early_fruit = season_of(
  [picking(100, mm: 85), picking(10, mm: 65), picking(10, mm: 65)],
  [order_for(6, (3, 3), mm: (80, 90))],
)

test "fruit that would have kept for a later order wasn't stored, however small the storage" {
  equipment = Equipment { ..early_fruit.equipment, storage_size: each(400, 5) }
  debrief = debrief_after(Season { ..early_fruit, equipment }, [idle, idle, idle])
  expect debrief.missed[0].within_reach == 60
  expect debrief.missed[0].fruit_figures() == [(1, :not_stored, 100)]
  expect debrief.oranges.surplus == 60 and debrief_losses(debrief) == [(:not_stored, 60)]
}

test "fruit that couldn't have been kept for an order couldn't have served it" {
  usual = early_fruit.equipment
  equipment = each(Equipment { ..usual, shelf_days: 1 }, Equipment { ..usual, storage_size: 0 })
  debrief = debrief_after(Season { ..early_fruit, equipment }, [idle, idle, idle])
  expect debrief.forgone == 60
  expect debrief.missed[0].within_reach == 0 and debrief.missed[0].fruit.is_empty()
  expect debrief.oranges is SeasonTotals { lost: 0, surplus: 120, .. } and debrief.losses.is_empty()
}

test "an order can miss fruit that wasn't stored and fruit in a part carton" {
  season = season_of([picking(100), picking(25)], [order_for(6, (2, 2), bonus: 20)], fast_packers)
  debrief = debrief_after(season, [idle, packing])
  expect debrief.earnings == 22.10
  expect debrief.oranges is SeasonTotals { packed: 20, lost: 40, surplus: 65, .. }
  expect debrief_losses(debrief) == [(:not_stored, 35), (:part_carton, 5)]
  expect debrief.losses[1].advice.contains("enough fruit to finish its last carton")
  order = debrief.missed[0]
  expect order.short == 4 and order.forgone == 60 and order.within_reach == 60
  expect order.fruit_figures() == [(1, :not_stored, 100), (2, :part_carton, 5)]
}

test "off-size fruit is surplus and out of reach, though the buyer's allowance would take it" {
  season = season_of([picking(2, mm: 55), picking(8)], [order_for(1, (2, 2), max_off_size: 2)])
  debrief = debrief_after(season, [idle, idle])
  expect debrief.oranges is SeasonTotals { lost: 8, surplus: 2, .. }
  expect debrief.missed[0].forgone == 10 and debrief.missed[0].within_reach == 0
  expect debrief.missed[0].fruit_figures() == [(2, :no_outlet, 8)]

  filled = play_plans(season, [storing, packing])
  expect filled.report(2).orders[0].status == :filled and filled.debrief.earnings == 10
}

// Three days each have 22 oranges, which keep for one night.
fn hoard_for(order: Order) -> Debrief {
  season = season_of(List.filled(3, picking(22)), [order], Equipment { shelf_days: 1 })
  debrief_after(season, [storing, storing, storing])
}

test "fruit that's stored and never packed spoils or is left in storage" {
  debrief = hoard_for(order_for(10, (1, 3), bonus: 20))
  expect debrief_losses(debrief) == [(:left_in_storage, 44), (:spoiled, 22)]
  order = debrief.missed[0]
  expect order.forgone == 120 and order.within_reach == 60
  expect order.fruit_figures() == [(3, :spoiled, 22), (3, :left_in_storage, 44)]
}

test "fruit that had spoiled by an order's first day couldn't have served it" {
  debrief = hoard_for(order_for(10, (3, 3), bonus: 20))
  expect debrief.missed[0].within_reach == 40
  expect debrief.oranges.surplus == 22 and debrief_losses(debrief) == [(:left_in_storage, 44)]
}

test "fruit that was stored when its order closed was left in storage, whatever became of it" {
  (shelf_days, later) = each((2, idle), (1, storing), (2, storing))
  season =
    season_of([picking(10), cull_day, cull_day], [order_for(1, (1, 1))], Equipment { shelf_days })
  debrief = debrief_after(season, [storing, later, later])
  expect debrief_losses(debrief) == [(:left_in_storage, 10)]
  expect debrief.missed[0].within_reach == 10
  expect debrief.missed[0].fruit_figures() == [(1, :left_in_storage, 10)]
}

test "the same fruit is left in storage for an order that had closed, and juiced for an open one" {
  orders = listed_each_way([order_for(1, (1, 1)), order_for(1, (2, 2))])
  earlier = if orders[0].first_day == 1 { 0 } else { 1 }
  debrief = debrief_after(season_of([picking(15), cull_day], orders), [storing, idle])
  expect debrief_losses(debrief) == [(:no_outlet, 10), (:left_in_storage, 5)]
  expect debrief.missed[earlier].fruit_figures() == [(1, :left_in_storage, 15)]
  expect debrief.missed[1 - earlier].fruit_figures() == [(2, :no_outlet, 15)]
}

test "fruit that spoils in the demo season was left in storage for the order that had closed" {
  debrief = hoarded_demo().debrief
  expect debrief.missed[0].fruit_figures().last() == (2, :left_in_storage, 179)
  expect debrief.missed[2].fruit_figures().has((4, :spoiled, 179))
  expect debrief_losses(debrief)
    == [(:no_outlet, 3_915), (:outlet_closed, 424), (:spoiled, 179), (:not_stored, 162)]
}

test "causes that lost the same are listed by rank" {
  season = season_of([picking(30), picking(30)], [order_for(10, (2, 2))])
  expect debrief_losses(debrief_after(season, [idle, idle]))
    == [(:no_outlet, 30), (:not_stored, 30)]
}

// Runs the test once with each order first.
fn rivals_with_second_day_of(mm: MeanSize) -> Debrief {
  orders = listed_each_way([order_for(3, (1, 2), mm: (70, 80)), order_for(3, (1, 1))])
  debrief_after(season_of([picking(30), picking(30, mm)], orders), [idle, idle])
}

test "an order that can wait leaves the first day's fruit to one that can't" {
  debrief = rivals_with_second_day_of(75)
  expect debrief.oranges.surplus == 0 and debrief_losses(debrief) == [(:no_outlet, 60)]
}

test "fruit that two orders could have used is lost once, but shown for both" {
  debrief = rivals_with_second_day_of(85)
  expect debrief.oranges.lost == 30 and debrief.oranges.surplus == 30
  expect debrief.missed.size == 2
  for order in debrief.missed {
    expect order.within_reach == 30 and order.fruit_figures() == [(1, :no_outlet, 30)]
  }
}

test "the demo season is debriefed after README.md's plan and four idle days" {
  first = Plan {
    boundaries_mm: [60, 70, 79],
    outlets: [
      pack(3, 1, packers: 4),
      pack(2, 2, packers: 3),
      pack(3, 2, packers: 3),
      store_at(4, :fancy),
    ],
  }

  season = demo_season()
  var game = Game(season)
  day_one = Report(season, 1, game.play(season, 1, first))
  expect day_one.orders[1].shipped_today == 3 and day_one.earned == 215.10
  expect day_one.losses.first_where(loss => loss.cause is :part_carton)
    is some(Loss { lost: 89, surplus: 5, .. })

  debrief = debrief_after(season, [first, idle, idle, idle, idle])
  expect debrief.earnings == 430.66 and debrief.forgone == 1_404
  expect debrief.oranges
    == SeasonTotals { picked: 12_500, packed: 867, cull: 1_580, lost: 3_813, surplus: 6_240 }
  expect debrief_losses(debrief) == [
    (:no_outlet, 3_472),
    (:not_stored, 162),
    (:part_carton, 89),
    (:failed_inspection, 85),
    (:overflow, 5),
  ]
  expect debrief.missed.map(order => order.short) == [1, 13, 18, 12]
  expect debrief.missed[3].within_reach == 534
  expect debrief.missed[3].fruit_figures()
    == [(2, :not_stored, 46), (3, :not_stored, 306), (4, :no_outlet, 389), (5, :no_outlet, 121)]
}

test "a hundred overlapping orders share the largest harvest" {
  set_time_limit(120s)
  orders = List.filled_by(100, at => {
    (day, mm) = (u8(1 + (at + 1) % 28), u8(60 + (at + 1) % 25))
    order_for(300, (day, day + 2), (mm, mm + 5))
  })

  season = season_of(List.filled(30, Picking { orchard: all_fancy, oranges: 10_000 }), orders)
  debrief = debrief_after(season, List.filled(30, idle))
  expect debrief.forgone == 300_000
  expect debrief_losses(debrief) == [(:no_outlet, 175_122), (:not_stored, 16_162)]
  expect debrief.missed[0].within_reach == 2_820
}
