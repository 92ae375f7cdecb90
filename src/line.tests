import ./fixtures { oranges_of, pack, store_at, three_fancy }
import ./fruit { Grade }
import ./plan { Outlet }

// A packer keeps up with the belt.
const quick = Equipment { packing_ticks: 1, table_size: 1 }

// A packer takes one orange of every three.
const slow = Equipment { packing_ticks: 3, table_size: 1, max_laps: 1 }

// Band 2 is 70 to 84 mm, which is wider than the 70 to 79 mm of the one order.
fn setup_of(take outlets: List<Outlet>, equipment: Equipment = quick, cartons: Size = 9) -> Setup {
  plan = Plan { boundaries_mm: [70, 85], outlets }
  Setup { day: 1, equipment, plan, demands: [Demand { carton: three_fancy, cartons }] }
}

fn fancy(count: Size) -> List<Orange> { oranges_of(:fancy, List.filled(count, 75)) }

fn numbers(oranges: [Orange]) -> List<Int> { oranges.map(orange => Int(orange.number)) }

// Lists each carton's outlet and oranges.
fn Outcome.packed(self) -> Text {
  @cartons.map(carton => "{carton.outlet}: {numbers(carton.oranges)}").join(", ")
}

fn Outcome.juiced(self, reason: JuiceReason) -> List<Int> {
  numbers(@juice.filter(juiced => juiced.reason == reason).map(juiced => juiced.orange))
}

test "full cartons ship, and the part carton goes to juice" {
  outcome = run(setup_of([pack(2, 1)]), fancy(8))
  expect outcome.packed() == "1: [1, 2, 3], 1: [4, 5, 6]"
  expect outcome.juiced(:part_carton) == [7, 8] and outcome.juice.size == 2
}

test "a second outlet gets only what the first has no room for" {
  outlets: List<Outlet> = [pack(2, 1), pack(2, 1, packers: 3)]
  expect run(setup_of(outlets), fancy(6)).packed() == "1: [1, 2, 3], 1: [4, 5, 6]"

  outcome = run(setup_of(outlets, slow), fancy(9))
  expect outcome.packed() == "2: [2, 3, 5], 1: [1, 4, 7], 2: [6, 8, 9]"
  expect outcome.tallies == [OutletTally { taken: 3, turned_away: 6 }, OutletTally { taken: 6 }]
}

test "overflow goes around again, and to juice after the last lap" {
  outcome = run(setup_of([pack(2, 1)], Equipment { ..slow, max_laps: 2 }), fancy(5))
  expect outcome.packed() == "1: [1, 4, 2]"
  expect outcome.juiced(:overflow) == [3, 5] and outcome.sent_around == 3
}

test "fruit that matches no outlet goes straight to juice" {
  (grade, mm, reason) = each(
    (Grade.cull, 75, JuiceReason.cull),
    (Grade.choice, 75, JuiceReason.no_outlet),
    (Grade.fancy, 69, JuiceReason.no_outlet),
  )

  outcome = run(setup_of([pack(2, 1), store_at(2, :fancy)]), oranges_of(grade, [mm]))
  expect outcome.juiced(reason) == [1] and outcome.sent_around == 0
}

test "a band that's too wide costs a carton, and the order stays open" {
  outcome = run(setup_of([pack(2, 1)], cartons: 1), oranges_of(:fancy, [75, 80, 75, 70, 79, 75]))
  expect outcome.juiced(:failed_inspection) == [1, 2, 3] and outcome.tallies[0].failed_cartons == 1
  expect outcome.packed() == "1: [4, 5, 6]"
}

test "fruit flows on to storage once the order is filled, and to juice once that is" {
  equipment = Equipment { ..quick, storage_size: 2 }
  outcome = run(setup_of([pack(2, 1), store_at(2, :fancy)], equipment, cartons: 1), fancy(7))
  expect outcome.packed() == "1: [1, 2, 3]" and numbers(outcome.stored) == [4, 5]
  expect outcome.juiced(:outlet_closed) == [6, 7] and outcome.sent_around == 0
}

test "storage ahead of the packers starves them" {
  outcome = run(setup_of([store_at(2, :fancy), pack(2, 1)]), fancy(3))
  expect outcome.stored.size == 3 and outcome.cartons.is_empty()
}

test "two outlets can't both ship an order's last carton" {
  outcome = run(setup_of([pack(2, 1), pack(2, 1, packers: 3)], slow, cartons: 1), fancy(9))
  expect outcome.packed() == "2: [2, 3, 5]" and outcome.juiced(:part_carton) == [1, 4]
}

// There's an outlet for each item of `orders`, and oranges land at them in turn.
fn taking_turns(orders: [Int], sizes: [Int], cartons: Size = 9) -> Outcome {
  equipment = Equipment { ..slow, packing_ticks: orders.size }
  var setup = setup_of(orders.map(order => pack(2, order)), equipment)
  setup.demands = List.filled(2, Demand { carton: three_fancy, cartons })
  run(setup, oranges_of(:fancy, sizes))
}

test "part cartons are combined by outlet, and then as their fruit landed" {
  outcome = taking_turns([1, 1, 1, 1], List.filled(8, 75))
  expect outcome.packed() == "1: [1, 5, 2], 2: [6, 3, 7]" and outcome.juiced(:part_carton) == [4, 8]
  expect outcome.tallies.map(tally => tally.taken) == [2, 2, 2, 2]
}

test "a combined carton isn't picked over, and the next may ship though it failed" {
  outcome = taking_turns([1, 1, 1], [80, 75, 75, 75, 75, 75], cartons: 1)
  expect outcome.juiced(:failed_inspection) == [1, 4, 2] and outcome.packed() == "2: [5, 3, 6]"
  expect outcome.tallies.map(tally => tally.failed_cartons) == [1, 0, 0]
}

test "combining ships no more cartons than the order still wants" {
  outcome = taking_turns([1, 1, 1], List.filled(6, 75), cartons: 1)
  expect outcome.packed() == "1: [1, 4, 2]" and outcome.juiced(:part_carton) == [5, 3, 6]
}

test "nothing more ships for an order that was filled during the laps" {
  outcome = taking_turns([1, 1, 1], List.filled(7, 75), cartons: 1)
  expect outcome.packed() == "1: [1, 4, 7]" and outcome.juiced(:part_carton) == [2, 5, 3, 6]
}

test "a combined carton fails inspection even if its order is filled" {
  outcome = taking_turns([1, 1, 1], [75, 80, 75, 75, 75, 75, 75], cartons: 1)
  expect outcome.packed() == "1: [1, 4, 7]" and outcome.juiced(:failed_inspection) == [2, 5, 3]
  expect outcome.juiced(:part_carton) == [6] and outcome.tallies[1].failed_cartons == 1
}

test "part cartons that make no carton go to juice by outlet, whatever their orders" {
  outcome = taking_turns([2, 1, 2, 1], List.filled(4, 75))
  expect outcome.cartons.is_empty() and outcome.juiced(:part_carton) == [1, 2, 3, 4]
}

test "stored fruit keeps for its shelf life and no longer" {
  setup = setup_of([pack(2, 1)], Equipment { ..quick, shelf_days: 2 })
  expect run(Setup { ..setup, day: 3 }, fancy(3)).cartons.size == 1
  expect run(Setup { ..setup, day: 4 }, fancy(3)).juiced(:spoiled) == [1, 2, 3]
}

test "a shift may have no fruit, or no outlets" {
  expect run(setup_of([pack(2, 1)]), []) == Outcome { tallies: [OutletTally {}] }
  expect run(setup_of([]), fancy(2)).juiced(:no_outlet) == [1, 2]
}
