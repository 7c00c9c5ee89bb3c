fn after_grants(count: Int) -> Warden {
  var keeper = Warden.new()
  for _ in 0..count { keeper.start_year() }
  keeper
}

test "each job has its price, and costs half as much again out of winter" {
  keeper = Warden.new()
  expect keeper.quote(:inn, 1, true) == Quote { job: :latch, price: 24 }
  expect keeper.quote(:inn, 1, false) == Quote { job: :latch, price: 36 }
  expect keeper.quote(:cider, 1, true) == Quote { job: :fence, price: 48 }
  expect keeper.quote(:burn, 1, true) == Quote { job: :plant, price: 36 }
}

test "a job is refused with its reason" {
  var keeper = after_grants(1)
  _ = keeper.build(:inn, 1, true)
  _ = keeper.build(:burn, 1, true)
  expect keeper.build(:inn, 1, true) fails :already_new
  expect keeper.build(:burn, 1, true) fails :already_planted
  expect keeper.build(:quarry, 1, false) fails :not_winter
  expect keeper.build(:quarry, 1, true) fails :too_dear
  expect keeper.build(:bog, 1, true) fails :wild
  expect keeper.sell(:burn) fails :nothing_built
}

test "in the last year an empty clearing is too late to plant, whatever the season or the purse" {
  var keeper = Warden { purse: each(0, 100), plantings: Map.of_pairs([(:burn, 19)]) }
  is_winter = each(true, false)
  expect keeper.build(:quarry, 20, is_winter) fails :too_late
  expect keeper.build(:burn, 20, is_winter) fails :already_planted
}

test "the last coin can be spent" {
  var keeper = Warden { purse: 24 }
  _ = keeper.build(:inn, 1, true)
  expect keeper.purse == 0
}

test "a latch is sound for four summers, worn for two, and then gone" {
  var keeper = after_grants(1), summers = List<Protection>()
  _ = keeper.build(:inn, 1, true)
  for _ in 0..7 {
    summers.push(keeper.protection(:inn))
    keeper.start_year()
  }

  expect summers == [:sound, :sound, :sound, :sound, :worn, :worn, :open]
}

test "mending costs only what has worn away" {
  var keeper = after_grants(1)
  _ = keeper.build(:cider, 1, true)
  keeper.wear(:cider)
  keeper.wear(:cider)
  expect keeper.build(:cider, 1, true) == Quote { job: :mend, price: 16 }
}

test "every mend and sale is priced by the share that's left" {
  (place, full): (Place, Int) = each((:inn, 24), (:cider, 48))
  left = each(1..6)
  var keeper = Warden { conditions: Map.of_pairs([(place, left)]) }
  expect keeper.quote(place, 1, true) == Quote { job: :mend, price: full * (6 - left) / 6 }
  expect keeper.quote(place, 1, false) == Quote { job: :mend, price: full * (6 - left) / 4 }
  expect keeper.sell(place) == full * left / 12
}

test "bushes fruit from the year after they're planted" {
  var keeper = after_grants(1)
  _ = keeper.build(:burn, 3, true)
  expect not keeper.has_bushes_in_fruit(:burn, 3) and keeper.has_bushes_in_fruit(:burn, 4)
}

test "mending something to sell it never pays" {
  place: Place = each(:inn, :cider)
  var keeper = Warden { purse: 100, conditions: Map.of_pairs([(place, each(0..like_new))]) }
  worth = keeper.purse + keeper.resale_price(place)
  _ = keeper.build(place, 1, each(true, false))
  _ = keeper.sell(place)
  expect keeper.purse < worth
}

test "the trap is refused outside the village, whatever is in the purse" {
  var keeper = Warden { purse: each(0, 100) }
  expect keeper.set_trap(each(:burn, :bog, :tarn, :crag)) fails :not_village
}

test "the trap takes the last $10, at bins or an orchard, and stays through the winter" {
  place: Place = each(:inn, :cider)
  var keeper = Warden { purse: each(10, 19) }
  keeper.set_trap(place)
  expect keeper.set_trap(:mill) fails :too_dear
  keeper.start_year()
  expect keeper.trap == place
}
