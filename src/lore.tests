const today = Date { year: 1, week: 0 }

// Bear 0 is the mother of bear 1, which is the mother of bear 2.
fn three_generations() -> Lore {
  var known = Lore.new()
  _ = known.add_bear(known.add_bear(known.add_bear(none)))
  known
}

// Returns 0 for a place that the bear doesn't know.
pub fn reward_at(known: Lore, bear: BearId, place: Place) -> Int {
  if known.recall(bear, place) is some(id) { known.habits[id].reward } else { 0 }
}

test "meals deepen a habit up to twice their worth, and a poor one doesn't weaken it" {
  var known = three_generations(), rewards = List<Int>()
  for meal in [40, 40, 40, 40, 40, 40, 5] {
    _ = known.eat(0, :inn, meal, today)
    rewards.push(reward_at(known, 0, :inn))
  }

  expect rewards == [60, 70, 80, 80, 80, 80, 80] and known.habits.size == 1
}

test "four failed visits break the deepest habit" {
  var known = three_generations(), rewards = List<Int>()
  for _ in 0..9 { _ = known.eat(0, :inn, max_meal, today) }
  for _ in 0..5 {
    known.go_hungry(0, :inn)
    rewards.push(reward_at(known, 0, :inn))
  }

  expect rewards == [66, 44, 29, 0, 0]
}

test "a habit outlives its finder's, and still traces to her discovery" {
  var known = three_generations()
  first = known.eat(0, :inn, 18, today)
  known.teach(1, first, 18, today)
  known.go_hungry(0, :inn)
  known.teach(2, known.eat(1, :inn, 18, today), 18, today)
  expect known.recall(0, :inn) is none and known.recall(2, :inn) == 2
  expect known.lineage(2) == [2, 1, 0] and known.discovery(2) == first
}

test "a place that's found again is a new discovery, and a cub keeps its old lesson" {
  var known = three_generations()
  first = known.eat(0, :inn, 18, today)
  known.teach(1, first, 18, today)
  known.go_hungry(0, :inn)
  second = known.eat(0, :inn, 18, today)
  known.teach(1, second, 18, today)
  expect second != first and known.discovery(second) == second
  expect known.recall(1, :inn) is some(id) and known.discovery(id) == first
}
