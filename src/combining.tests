// Plays whole shifts whose part cartons are combined, and reads their reports.
import ./fixtures { pack, store_at }
import ./fruit { CropSize, MeanSize, Orchard }
import ./game { Game, Shift }
import ./line { JuiceReason }
import ./market { Buyer, CartonSpec, Order }
import ./plan { Equipment, Plan }
import ./report { Report }
import ./season { Picking, Season }

const ten_fancy = CartonSpec { grade: :fancy, count: 10, min_mm: 60, max_mm: 90 }
const grocer = Buyer { name: "Grocer", carton: ten_fancy, carton_price: 10 }
const five_cartons = Order { buyer: grocer, cartons: 5, first_day: 1, last_day: 1, bonus: 0 }

fn picking(oranges: CropSize, mm: MeanSize = 75) -> Picking {
  orchard = Orchard {
    name: "Even",
    mean_mm: mm,
    spread_mm: 0,
    fancy_percent: 100,
    choice_percent: 0,
  }

  Picking { orchard, oranges }
}

fn season_of(take days: List<Picking>, take orders: List<Order>, equipment: Equipment) -> Season {
  Season { name: "Navels", seed: 1, equipment, sample_size: 30, juice_price: 0.02, days, orders }
}

data Played { shift: Shift, report: Report }

fn play(edit game: Game, season: Season, plan: Plan) -> Played {
  day = game.today(season) else panic("the season is over")
  shift = game.play(season, day, plan)
  Played { shift, report: Report(season, day, shift) }
}

// There's an outlet for each item of `orders`, and oranges land at them in turn.
fn take_turns(orders: [Int], oranges: CropSize) -> Played {
  equipment = Equipment { table_size: 1, packing_ticks: orders.size }
  season = season_of([picking(oranges)], List.filled(orders.max() else 0, five_cartons), equipment)
  var game = Game(season)
  play(edit game, season, Plan { boundaries_mm: [], outlets: orders.map(order => pack(1, order)) })
}

// Lists each carton's order, outlet and oranges.
fn Played.cartons(self) -> List<(Int, Int, List<Int>)> {
  @shift.outcome.cartons.map(carton => {
    (carton.order, carton.outlet, carton.oranges.map(orange => Int(orange.number)))
  })
}

fn Played.losses(self) -> List<(JuiceReason, Size, Size)> {
  @report.losses.map(loss => (loss.cause, loss.lost, loss.surplus))
}

test "two outlets' part cartons make one, which belongs to the first" {
  played = take_turns([1, 1], oranges: 16)
  expect played.cartons() == [(1, 1, [1, 3, 5, 7, 9, 11, 13, 15, 2, 4])]
  expect played.losses() == [(:part_carton, 6, 0)] and played.report.earned == 10.12
  expect played.report.outlets.map(outlet => outlet.cartons) == [1, 0]
  expect played.shift.outcome.tallies.map(tally => tally.taken) == [8, 8]
  expect played.report.losses[0].advice.contains("An order's part cartons are combined")
}

test "part cartons ship if they hold just a carton's worth, and not with one orange less" {
  exact = take_turns([1, 1], oranges: 10)
  expect exact.cartons().size == 1 and exact.report.earned == 10 and exact.losses().is_empty()

  short = take_turns([1, 1], oranges: 9)
  expect short.cartons().is_empty() and short.report.earned == 0.18
}

test "an outlet's part carton may finish one combined carton and start the next" {
  played = take_turns([1, 1, 1], oranges: 27)
  expect played.cartons()
    == [(1, 1, [1, 4, 7, 10, 13, 16, 19, 22, 25, 2]), (1, 2, [5, 8, 11, 14, 17, 20, 23, 26, 3, 6])]
  expect played.losses() == [(:part_carton, 7, 0)] and played.report.earned == 20.14
}

test "two orders' part cartons aren't combined, even for one buyer" {
  played = take_turns([1, 2], oranges: 16)
  expect played.cartons().is_empty() and played.losses() == [(:part_carton, 16, 0)]
}

test "combined cartons are listed by order" {
  played = take_turns([2, 1, 2, 1], oranges: 24)
  expect played.cartons()
    == [(1, 2, [2, 6, 10, 14, 18, 22, 4, 8, 12, 16]), (2, 1, [1, 5, 9, 13, 17, 21, 3, 7, 11, 15])]
  expect played.report.earned == 20.08
}

// Day 1 stores 4 small oranges. On day 2 they're band 1, and 9 fresh ones are band 2.
fn pack_two_sizes(bands: [Int]) -> Played {
  buyer = Buyer { ..grocer, carton: CartonSpec { ..ten_fancy, max_off_size: 1 } }
  order = Order { ..five_cartons, buyer, last_day: 2 }
  season = season_of([picking(4, mm: 55), picking(9)], [order], Equipment {})
  var game = Game(season)
  _ = play(edit game, season, Plan { boundaries_mm: [], outlets: [store_at(1, :fancy)] })
  play(edit game, season, Plan { boundaries_mm: [60], outlets: bands.map(band => pack(band, 1)) })
}

test "a combined carton fails if the first outlet's fruit is off-size" {
  played = pack_two_sizes(bands: [1, 2])
  expect played.cartons().is_empty() and played.report.earned == 0.26
  expect played.losses() == [(:failed_inspection, 6, 4), (:part_carton, 3, 0)]
  expect played.shift.outcome.tallies.map(tally => tally.failed_cartons) == [1, 0]
}

test "a combined carton ships if it's topped up within the buyer's allowance" {
  played = pack_two_sizes(bands: [2, 1])
  expect played.cartons() == [(1, 1, [1, 2, 3, 4, 5, 6, 7, 8, 9, 1])]
  expect played.shift.outcome.cartons[0].oranges[9].day == 1
  expect played.losses() == [(:part_carton, 0, 3)] and played.report.earned == 10.06
}
