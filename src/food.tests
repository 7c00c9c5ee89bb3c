test "every game has the same good and bad years" (seed: u32) {
  var rng = random.new(seed)
  crops = deal_crops(edit rng)
  expect crops.size == calendar.last_year + 1 and crops[1] is :fair
  for crop in Crop.all {
    expect crops[1..].count(dealt => dealt == crop) == crop.years
  }
}

expect Crop.all.map(crop => crop.years) == [3, 4, 6, 4, 3]

test "the order of the crops depends on the seed" {
  var first = random.new(1), second = random.new(2)
  expect deal_crops(edit first) != deal_crops(edit second)
}

test "there's wild food in every week" {
  week: Week = each(0..=calendar.last_week)
  wild: List<Kind> = [:meadow, :berries, :pines]
  expect wild.any(kind => is_in_season(kind, week))
}

test "planted bushes don't fail with the wild ones" {
  expect spread(:berries, :failed).portions < spread(:berries, :fair).portions
  expect spread(:clearing, :failed) == spread(:clearing, :fair)
}
