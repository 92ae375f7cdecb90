import ./fixtures { river_block, short_season }

test "the sample is part of that day's crop" {
  day = u8(each(1..=3))
  season = Season { ..short_season, sample_size: 20 }
  (sample, crop) = (season.sample(day), season.crop(day))
  expect sample.size == 20 and crop.size == 200
  expect sample.all(orange => crop.has(orange))
  expect sample.map(orange => orange.mm).is_sorted()
}

test "a crop that's smaller than a sample is shown whole" {
  season = Season { ..short_season, days: [Picking { orchard: river_block, oranges: 3 }] }
  expect season.sample(1).size == 3
}
