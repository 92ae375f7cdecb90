import ./fixtures { oranges_of, three_fancy }

test "a carton needs the exact count" {
  expect three_fancy.accepts(oranges_of(:fancy, [75, 75, 75]))
  expect not three_fancy.accepts(oranges_of(:fancy, [75, 75]))
  expect not three_fancy.accepts(oranges_of(:fancy, [75, 75, 75, 75]))
  expect not three_fancy.accepts([])
}

test "a carton needs the exact grade, and a better one won't do" {
  mixed = oranges_of(:fancy, [75, 75]) + oranges_of(:choice, [75])
  expect not three_fancy.accepts(mixed)
  expect not CartonSpec { ..three_fancy, grade: :choice }.accepts(oranges_of(:fancy, [75, 75, 75]))
}

test "a size range includes both ends, and a buyer may forgive a few outside it" {
  expect three_fancy.accepts(oranges_of(:fancy, [70, 75, 79]))
  expect not three_fancy.accepts(oranges_of(:fancy, [70, 75, each(69, 80)]))

  lenient = CartonSpec { ..three_fancy, max_off_size: 1 }
  expect lenient.accepts(oranges_of(:fancy, [69, 75, 79]))
  expect not lenient.accepts(oranges_of(:fancy, [69, 75, 80]))
}
