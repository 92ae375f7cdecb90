// Plays whole shifts whose part cartons are combined, and reads their reports.
import ./fixtures { pack, picking }
import ./fruit { CropSize }
import ./plan { Equipment, Plan }
import ./sample_games { Played, idle, order_for, play_plans, report_losses, season_of, storing }

// There's an outlet for each item of `orders`, and oranges land at them in turn.
fn take_turns(orders: [Int], oranges: CropSize) -> Played {
  equipment = Equipment { table_size: 1, packing_ticks: orders.size }
  season = season_of([picking(oranges)], List.filled(orders.max() else 0, order_for(5)), equipment)
  play_plans(season, [Plan { ..idle, outlets: orders.map(order => pack(1, order)) }])
}

// Lists the order, outlet and oranges of each carton that shipped, on any day.
fn Played.cartons(self) -> List<(Int, Int, List<Int>)> {
  @shifts.flat_map(shift => shift.outcome.cartons).map(carton => {
    (carton.order, carton.outlet, carton.oranges.map(orange => Int(orange.number)))
  })
}

test "two outlets' part cartons make one, which belongs to the first" {
  played = take_turns([1, 1], oranges: 16)
  expect played.cartons() == [(1, 1, [1, 3, 5, 7, 9, 11, 13, 15, 2, 4])]
  expect report_losses(played.report(1)) == [(:part_carton, 6, 0)]
  expect played.report(1).earned == 10.12
  expect played.report(1).outlets.map(outlet => outlet.cartons) == [1, 0]
  expect played.shifts[0].outcome.tallies.map(tally => tally.taken) == [8, 8]
  expect played.report(1).losses[0].advice.contains("An order's part cartons are combined")
}

test "part cartons ship if they hold just a carton's worth, and not with one orange less" {
  exact = take_turns([1, 1], oranges: 10)
  expect exact.cartons().size == 1 and exact.report(1).earned == 10
  expect report_losses(exact.report(1)).is_empty()

  short = take_turns([1, 1], oranges: 9)
  expect short.cartons().is_empty() and short.report(1).earned == 0.18
}

test "an outlet's part carton may finish one combined carton and start the next" {
  played = take_turns([1, 1, 1], oranges: 27)
  expect played.cartons()
    == [(1, 1, [1, 4, 7, 10, 13, 16, 19, 22, 25, 2]), (1, 2, [5, 8, 11, 14, 17, 20, 23, 26, 3, 6])]
  expect report_losses(played.report(1)) == [(:part_carton, 7, 0)]
  expect played.report(1).earned == 20.14
}

test "two orders' part cartons aren't combined, even for one buyer" {
  played = take_turns([1, 2], oranges: 16)
  expect played.cartons().is_empty()
  expect report_losses(played.report(1)) == [(:part_carton, 16, 0)]
}

test "combined cartons are listed by order" {
  played = take_turns([2, 1, 2, 1], oranges: 24)
  expect played.cartons()
    == [(1, 2, [2, 6, 10, 14, 18, 22, 4, 8, 12, 16]), (2, 1, [1, 5, 9, 13, 17, 21, 3, 7, 11, 15])]
  expect played.report(1).earned == 20.08
}

// Day 1 stores 4 small oranges. On day 2 they're band 1, and 9 fresh ones are band 2.
fn pack_two_sizes(bands: [Int]) -> Played {
  season = season_of([picking(4, mm: 55), picking(9)], [order_for(5, (1, 2), max_off_size: 1)])
  plan = Plan { boundaries_mm: [60], outlets: bands.map(band => pack(band, 1)) }
  play_plans(season, [storing, plan])
}

test "a combined carton fails if the first outlet's fruit is off-size" {
  played = pack_two_sizes(bands: [1, 2])
  expect played.cartons().is_empty() and played.report(2).earned == 0.26
  expect report_losses(played.report(2)) == [(:failed_inspection, 6, 4), (:part_carton, 3, 0)]
  expect played.shifts[1].outcome.tallies.map(tally => tally.failed_cartons) == [1, 0]
}

test "a combined carton ships if it's topped up within the buyer's allowance" {
  played = pack_two_sizes(bands: [2, 1])
  expect played.cartons() == [(1, 1, [1, 2, 3, 4, 5, 6, 7, 8, 9, 1])]
  expect played.shifts[1].outcome.cartons[0].oranges[9].day == 1
  expect report_losses(played.report(2)) == [(:part_carton, 0, 3)]
  expect played.report(2).earned == 10.06
}
