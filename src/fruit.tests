import ./fixtures { river_block }

fn mean_mm(oranges: [Orange]) -> F64 {
  F64(oranges.sum(orange => Int(orange.mm))) / F64(oranges.size)
}

fn sizes(seed: Int, day: Day) -> List<Int> {
  river_block.pick(seed, day, 8).map(orange => Int(orange.mm))
}

// Games that are under way rely on this staying the same from one release to the next.
test "the seed and the day decide the fruit" {
  expect sizes(7, 1) == [80, 74, 87, 81, 82, 85, 82, 80]
  expect sizes(7, 1) != sizes(7, 2) and sizes(7, 1) != sizes(8, 1)
}

test "a large crop has the orchard's sizes and grades" {
  oranges = Orchard { ..river_block, drift_mm: 0 }.pick(1, 1, 10_000)
  expect 75.8 < mean_mm(oranges) < 76.2
  expect 7_050 < oranges.count(orange => 70 <= orange.mm <= 82) < 7_350  // 72% are within 6.5 mm.
  expect 5_850 < oranges.count(orange => orange.grade is :fancy) < 6_150
  expect 2_850 < oranges.count(orange => orange.grade is :choice) < 3_150
}

test "some days run small and others large, as far as the orchard drifts" {
  means = List.filled_by(max_days, at => mean_mm(river_block.pick(1, u8(at + 1), 5_000)))
  expect means.all(mean => 71.5 < mean < 80.5)
  expect means.any(mean => mean < 74.0) and means.any(mean => mean > 78.0)
}

test "an orchard of one grade grows no other" {
  (fancy_percent, choice_percent, grade) =
    each((100, 0, Grade.fancy), (0, 100, Grade.choice), (0, 0, Grade.cull))
  orchard = Orchard { ..river_block, fancy_percent, choice_percent }
  expect orchard.pick(1, 1, 1_000).all(orange => orange.grade == grade)
}

test "any orchard grows oranges of a possible size" (orchard: Orchard, seed: Int, day: Day) {
  expect orchard.pick(seed, day, 200).all(orange => 20 <= orange.mm <= 200)
}
