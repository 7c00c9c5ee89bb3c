import ./wardens { Strategy }

test "the years add up to the total" {
  game = wardens.play(3, :idle)
  years = List.filled_by(calendar.last_year, at => year_tally(game, at + 1))
  expect total(game).raids == years.sum(year => year.raids) and year_tally(game, 0).raids == 1
  expect total(game).raids + 1 == game.bears.sum(bear => bear.raids)
  expect total(game).shot == game.bears.count(bear => bear.fate == :shot)
  expect total(game).born == game.lore.mothers.count(mother => mother is not none)
}

test "the score counts each bear that starved" {
  game = wardens.play(1, :idle)
  starved = game.bears.count(bear => bear.fate == :starved)
  expect starved > 0 and total(game).starved == starved
}

test "the score counts each bear that settled" {
  game = wardens.play(1, :trapper)
  moved = game.bears.count(bear => bear.fate == :moved)
  expect moved > 0 and total(game).moved == moved
}

// The trouble and the bears' fat at the end of valleys 0 to 4, taken before there was a trap.
const recorded_endings: List<(Strategy, List<(Int, Int)>)> = [
  (:idle, [(1880, 22152), (2283, 27456), (1985, 24452), (1739, 23913), (2156, 23520)]),
  (:barriers_only, [(642, 12859), (779, 15683), (609, 11743), (635, 13510), (608, 13120)]),
  (:berries_only, [(1967, 24754), (2136, 26700), (1788, 23660), (2154, 27480), (1402, 16540)]),
  (:balanced, [(198, 11886), (297, 12572), (173, 11105), (126, 12354), (157, 12326)]),
]

test "a game without the trap ends as it always did" {
  (strategy, endings) = each(recorded_endings)
  for seed, ending in endings {
    game = wardens.play(u32(seed), strategy)
    expect (total(game).trouble(), game.bears.sum(bear => Int(bear.fat))) == ending
  }
}

fn over_ten_games(strategy: Strategy, amount: fn(Tally) -> Int) -> Int {
  List.filled_by(10, seed => total(wardens.play(u32(seed), strategy))).sum(amount)
}

// These keep the game worth playing when its numbers are tuned.
test "no one tool is enough" {
  set_time_limit(120s)
  raids = over_ten_games(:balanced, sum => sum.raids)
  expect 2 * raids < over_ten_games(:barriers_only, sum => sum.raids)
  expect 5 * raids < over_ten_games(:berries_only, sum => sum.raids)
  expect 5 * raids < over_ten_games(:idle, sum => sum.raids)
}

test "bears that are shut out of the village need berries" {
  set_time_limit(120s)
  expect over_ten_games(:balanced, sum => sum.starved)
    < over_ten_games(:barriers_only, sum => sum.starved)
}

test "every raid and every habit in the village is in exactly one story" {
  game = wardens.play(each(1, 2, 3), each(Strategy.all))
  all = stories(game)
  expect all.sum(story => story.raids()) == total(game).raids + 1

  for id, habit in game.lore.habits {
    homes = all.filter(story => story.heirs.any(heir => heir.habit == id))
    expected: List<HabitId> = if habit.place.kind.is_village {
      [game.lore.discovery(id)]
    } else {
      []
    }

    expect homes.map(story => story.discovery) == expected
  }

  // In the tree, the nearest bear above of the generation before is the one that did the teaching.
  for story in all {
    for at, heir in story.heirs {
      above = story.heirs[..at].last_where(other => other.generation == heir.generation - 1)
      expect above?.habit == game.lore.habits[heir.habit].taught_by
    }
  }
}

expect Tally { raids: 7, born: 9, shot: 1, starved: 2 }.trouble() == 82
expect Tally { raids: 7, moved: 2 }.trouble() == 13
expect [0, 149, 150, 350, 900].map(verdict) == [:keeper, :keeper, :neighbor, :uneasy, :overrun]
