const bins = Prospect { place: :inn, reward: 80, distance: 20, disturbance: 20 }
const berries = Prospect { place: :bog, reward: 50, distance: 15, disturbance: 0 }

test "reward, distance and disturbance can each decide it" {
  expect pick([berries, bins]) == :inn
  expect pick([berries, Prospect { ..bins, reward: 70 }]) == :bog
  expect pick([berries, Prospect { ..bins, distance: 30 }]) == :bog
  expect pick([berries, Prospect { ..bins, disturbance: 30 }]) == :bog
}

test "the earlier place wins a tie" {
  expect pick([berries, Prospect { ..bins, reward: 75 }]) == :bog
  expect pick([Prospect { ..bins, reward: 75 }, berries]) == :inn
}

test "a bear picks nothing if it knows nothing worth the trouble" {
  expect pick([]) is none and pick([Prospect { ..bins, reward: 40 }]) is none
}
