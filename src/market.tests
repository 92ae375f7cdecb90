import ./fixtures { grocer, oranges_of, three_fancy }

test "a carton needs the exact count" {
  expect three_fancy.accepts(oranges_of(:fancy, [75, 75, 75]))
  expect not three_fancy.accepts(oranges_of(:fancy, [75, 75]))
  expect not three_fancy.accepts(oranges_of(:fancy, [75, 75, 75, 75]))
  expect not three_fancy.accepts([])
}

test "a carton needs the exact grade, and a better one won't do" {
  mixed = oranges_of(:fancy, [75, 75]) + oranges_of(:choice, [75])
  expect not three_fancy.accepts(mixed)
  expect not CartonSpec { ..three_fancy, grade: :choice }.accepts(oranges_of(:fancy, [75, 75, 75]))
}

test "a size range includes both ends, and a buyer may forgive a few outside it" {
  expect three_fancy.accepts(oranges_of(:fancy, [70, 75, 79]))
  expect not three_fancy.accepts(oranges_of(:fancy, [70, 75, each(69, 80)]))

  lenient = CartonSpec { ..three_fancy, max_off_size: 1 }
  expect lenient.accepts(oranges_of(:fancy, [69, 75, 79]))
  expect not lenient.accepts(oranges_of(:fancy, [69, 75, 80]))
}

test "an order is open from its first day through its last, until it's filled" {
  order = Order { buyer: grocer, cartons: 5, first_day: 2, last_day: 3, bonus: 0 }
  days: List<Day> = [1, 2, 3, 4]
  expect days.map(day => order.status(day, shipped: 4)) == [:upcoming, :open, :open, :missed]
  expect days.map(day => order.demand(day, shipped: 2).cartons) == [0, 3, 3, 0]
  expect order.status(each(3, 4), shipped: 5) == :filled
  expect order.demand(3, shipped: 5).cartons == 0
}
