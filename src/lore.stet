// What the bears know, and how each came to know it.
//
// Nothing is ever removed. A habit that has faded, or whose bear has died or moved, stays in the
// record, so that the habits that were learned from it can still be traced.
import ./calendar { Date }
import ./places { Place }

pub const max_meal = 50

// A habit whose reward would fall below this is forgotten.
const faintest_reward = 20

pub type BearId = Size   // A position in `Lore.mothers`, in order of birth or arrival.
pub type HabitId = Size  // A position in `Lore.habits`.
pub type Meal = Int where 1 <= it <= max_meal
pub type Reward = Int where 0 <= it <= 2 * max_meal

// One bear's knowledge of one place.
pub data Habit {
  bear: BearId,
  place: Place,
  learned: Date,
  // The mother's habit that this was learned from, or none if it's the bear's own discovery.
  taught_by: HabitId?,
  // This is 0 once the bear has forgotten the place.
  reward: Reward,
}

pub fn Habit.is_remembered(self) -> Bool { @reward > 0 }

pub type Lore {
  // A bear that came from outside the valley has no known mother.
  pub readonly mothers: List<BearId?> = [],
  pub readonly habits: List<Habit> = [],
}
  claim every habit in @habits { habit.bear < @mothers.size }
  // A habit that was taught comes from an earlier one, of the bear's own mother, at the same place.
  claim every id in 0..@habits.size {
    if @habits[id].taught_by is some(source) {
      source < id and is_handed_down(@mothers, @habits[source], @habits[id])
    }
  }
  // A bear never knows one place in two ways.
  claim every a in 0..@habits.size {
    every b in 0..a {
      not (@habits[b].reward > 0
        and @habits[a].bear == @habits[b].bear
        and @habits[a].place == @habits[b].place)
    }
  }
  claim every method { keeps_history(old self, self) }
  claim every method except [go_hungry] { nothing_fades(old self, self) }

spec fn is_handed_down(mothers: [BearId?], from: Habit, to: Habit) -> Bool {
  from.place == to.place and to.bear < mothers.size and mothers[to.bear] == from.bear
}

// Who learned what, when and from whom is never rewritten.
pub spec fn keeps_history(was: Lore, now: Lore) -> Bool {
  was.mothers.size <= now.mothers.size
    and was.habits.size <= now.habits.size
    and (every bear in 0..was.mothers.size { now.mothers[bear] == was.mothers[bear] })
    and every id in 0..was.habits.size {
      now.habits[id] == Habit { ..was.habits[id], reward: now.habits[id].reward }
    }
}

pub spec fn nothing_fades(was: Lore, now: Lore) -> Bool {
  was.habits.size <= now.habits.size
    and every id in 0..was.habits.size { now.habits[id].reward >= was.habits[id].reward }
}

// How strongly a bear remembers a place, which is 0 if it doesn't know it.
pub spec fn memory(known: Lore, bear: BearId, place: Place) -> Int {
  opaque

  claim 0 <= result <= 2 * max_meal

  id = known.habits.find_where(
    habit => habit.bear == bear and habit.place == place and habit.reward > 0
  ) else return 0
  known.habits[id].reward
}

pub spec fn changes_only(was: Lore, now: Lore, bear: BearId, place: Place) -> Bool {
  every other: BearId {
    every spot: Place {
      (other == bear and spot == place) or memory(now, other, spot) == memory(was, other, spot)
    }
  }
}

pub fn Lore.new() -> Lore { Lore {} }

// A new bear knows nothing, even if its mother does.
pub fn Lore.add_bear(edit self, mother: BearId?) -> BearId {
  claim result == (old @mothers).size and @mothers == old @mothers + [mother]
  claim @habits == old @habits

  @mothers.push(mother)
  @mothers.size - 1
}

// Returns the habit by which this bear knows this place today.
pub fn Lore.recall(self, bear: BearId, place: Place) -> HabitId? {
  @habits.find_where(habit => habit.bear == bear and habit.place == place and habit.is_remembered())
}

// Records a meal, which is a discovery unless the bear knows the place already.
pub fn Lore.eat(edit self, bear: BearId, place: Place, meal: Meal, today: Date) -> HabitId {
  require bear < @mothers.size
  claim result < @habits.size and @habits[result].reward >= meal
  claim @habits[result].bear == bear and @habits[result].place == place
  claim if (old self).recall(bear, place) is none { @habits[result].taught_by is none }
  claim @mothers == old @mothers and changes_only(old self, self, bear, place)
  claim every habit in @habits[(old @habits).size..] {
    habit.bear == bear and habit.learned == today and habit.taught_by is none
  }

  remember(
    edit @habits,
    Habit { bear, place, learned: today, taught_by: none, reward: first_impression(meal) },
    meal,
  )
}

// Records a meal that a cub shares with its mother, whose habit is `lesson`.
pub fn Lore.teach(edit self, cub: BearId, lesson: HabitId, meal: Meal, today: Date) {
  require lesson < @habits.size and cub < @mothers.size and @mothers[cub] == @habits[lesson].bear
  claim @recall(cub, @habits[lesson].place) is not none
  claim every id in (old @habits).size..@habits.size {
    @habits[id].bear == cub and @habits[id].learned == today and @habits[id].taught_by == lesson
  }

  claim @mothers == old @mothers and changes_only(old self, self, cub, (old @habits)[lesson].place)

  place = @habits[lesson].place
  habit = Habit {
    bear: cub,
    place,
    learned: today,
    taught_by: lesson,
    reward: first_impression(meal),
  }

  _ = remember(edit @habits, habit, meal)
}

// Deepens the bear's habit at that place, or adds `fresh` if it has none.
fn remember(edit habits: List<Habit>, fresh: Habit, meal: Meal) -> HabitId {
  known = habits.find_where(habit => {
    habit.bear == fresh.bear and habit.place == fresh.place and habit.is_remembered()
  })

  id = known else {
    habits.push(fresh)
    return habits.size - 1
  }

  habits[id].reward = deepened(habits[id].reward, meal)
  id
}

// One meal goes a long way.
fn first_impression(meal: Meal) -> Reward { meal + meal / 2 }

// Each later meal adds a quarter of its worth, up to twice its worth. A poor one takes nothing
// away.
fn deepened(reward: Reward, meal: Meal) -> Reward {
  max(reward, min(max(reward + meal / 4, meal), 2 * meal))
}

// Records a failed visit, which takes a third off the remembered reward.
pub fn Lore.go_hungry(edit self, bear: BearId, place: Place) {
  claim @mothers == old @mothers and @habits.size == (old @habits).size

  // The habit that led here fades, and no other does.
  claim every id in 0..@habits.size {
    was = (old @habits)[id]
    if was.bear == bear and was.place == place and was.reward > 0 {
      @habits[id].reward < was.reward
    } else {
      @habits[id] == was
    }
  }

  claim changes_only(old self, self, bear, place)
  claim memory(self, bear, place) <= memory(old self, bear, place) * 2 / 3

  id = @recall(bear, place) else return
  left = @habits[id].reward * 2 / 3
  @habits[id].reward = if left < faintest_reward { 0 } else { left }
}

// Returns the habits by which this one was handed down, from itself back to the discovery.
pub fn Lore.lineage(self, id: HabitId) -> List<HabitId> {
  require id < @habits.size
  claim terminates
  claim result.size > 0 and result[0] == id
  claim every step in result {
    step < @habits.size and @habits[step].place == @habits[id].place
  }

  // Each bear learned from the next, which is its mother, apart from the last, which discovered it.
  claim every at in 1..result.size {
    @habits[result[at - 1]].taught_by == result[at]
      and is_handed_down(@mothers, @habits[result[at]], @habits[result[at - 1]])
  }

  claim @habits[result[result.size - 1]].taught_by is none

  var steps: List<HabitId> = [id], earliest = id
  while @habits[earliest].taught_by is some(source) {
    invariant steps.size > 0 and steps[steps.size - 1] == earliest
    decreases earliest

    steps.push(source)
    earliest = source
  }

  steps
}

// Returns the discovery that this habit comes from, which may be the habit itself.
pub fn Lore.discovery(self, id: HabitId) -> HabitId {
  require id < @habits.size
  claim @lineage(id).has(result) and @habits[result].taught_by is none

  steps = @lineage(id)
  steps[steps.size - 1]
}
