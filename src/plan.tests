import ./fixtures { oranges_of, pack, store_at, three_fancy }

// Checks a plan for two outlets and five packers, on a day when order 1 is open and order 2 isn't.
fn check_plan(take boundaries_mm: List<Millimetres>, take outlets: List<Outlet>) {
  demands = [Demand { carton: three_fancy, cartons: 1 }, Demand { carton: three_fancy, cartons: 0 }]
  Plan { boundaries_mm, outlets }.check(Equipment { outlets: 2, packers: 5 }, demands)
}

test "an orange on a boundary is in the larger band" {
  plan = Plan { boundaries_mm: [70, 80], outlets: [] }
  bands = oranges_of(:fancy, [1, 69, 70, 79, 80, 255]).map(orange => plan.band_of(orange))
  expect bands == [1, 1, 2, 2, 3, 3]
}

test "an orange is in just the band that it's reported in" (
  sizes: List<Millimetres>,
  orange: Orange,
) {
  var plan = Plan { boundaries_mm: sizes.sorted(), outlets: [] }
  plan.boundaries_mm.dedup()
  for band in 1..=plan.band_count() {
    expect plan.is_in_band(band, orange) == (band == plan.band_of(orange))
  }
}

test "a plan may use all of the line, or none of it" {
  check_plan([70, 80], [pack(1, 1, packers: 2), pack(3, 1, packers: 3)])
  check_plan([], [pack(1, 1, packers: 5), store_at(1, :choice)])
  check_plan([], [])
}

test "boundaries have to rise" {
  expect check_plan([70, each(u8(69), u8(70))], []) fails :boundaries_out_of_order
}

test "a plan can't use more than the packhouse has" {
  expect check_plan([], [pack(1, 1), pack(1, 1), store_at(1, :fancy)]) fails :too_many_outlets
  expect check_plan([], [pack(1, 1, packers: 3), pack(1, 1, packers: 3)]) fails :too_many_packers
}

test "an outlet needs a band that exists" {
  expect check_plan([70], [pack(1, 1), store_at(each(0, 3), :fancy)]) fails :no_such_band(2)
}

test "an outlet can only pack for an open order" {
  expect check_plan([], [pack(1, each(Int.min_value(), 0, 2, 3))]) fails :order_not_open(1)
}
