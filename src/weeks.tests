// What README.md and NOTES.md say a week of foraging does, for other tests to check each week
// against.
//
// The rules and their numbers are written out again here on purpose. Don't share them with the
// game, or one slip would change both.
import random { Rng }
import ./bears { Bear }
import ./calendar { Week }
import ./food
import ./lore { BearId }
import ./places { Place }
import ./valley { Event, Outcome, Valley, Visit }

fn visit_of(now: Valley, id: BearId) -> Visit? { now.visits.first_where(visit => visit.bear == id) }

fn meal_of(visit: Visit?) -> Int {
  if visit?.outcome is some(:fed(meal)) { meal } else { 0 }
}

fn is_raid(visit: Visit) -> Bool {
  visit.outcome is :fed(_) and visit.place.kind is :bins | :orchard and not visit.is_cub
}

// Says whether the bear spends the week after `was` over the pass.
fn is_away(was: Valley, id: BearId) -> Bool { was.bears[id].caught?.year == was.year }

// Returns 0 for a place that the bear doesn't know.
fn reward_at(game: Valley, id: BearId, place: Place) -> Int {
  game.lore.habits.sum(habit => {
    if habit.bear == id and habit.place == place { Int(habit.reward) } else { 0 }
  })
}

fn reward_after(reward: Int, outcome: Outcome) -> Int {
  :fed(meal) = outcome else return if reward * 2 / 3 < 20 { 0 } else { reward * 2 / 3 }
  if reward == 0 { return meal * 3 / 2 }
  if reward >= 2 * meal { reward } else { (reward + meal / 4).clamp(meal, 2 * meal) }
}

fn is_hungry(bear: Bear, week: Week) -> Bool {
  bear.has_missed_meal or bear.fat * 28 < 220 * (week + 1)
}

fn may_visit(was: Valley, bear: Bear, place: Place, week: Week) -> Bool {
  (first, last) = food.season(place.kind)
  has_fruit = was.warden.plantings.get(place) is some(planted) and planted < was.year
  first <= week <= last and bear.place != place and (has_fruit or place.kind is not :clearing)
}

// Returns the distance and the disturbance together. `earlier` has one visit for each family.
fn trouble(was: Valley, bear: Bear, place: Place, week: Week, earlier: [Visit]) -> Int {
  var people = match place.kind {
    :bins => 30
    :orchard => 26
    else => 0
  }

  if was.warden.post is some(post) {
    if post == place {
      people += 60
    } else if places.distance(post.point(), place.point()) <= 13 {
      people += 25
    }
  }

  if is_hungry(bear, week) { people /= 2 }
  from = if bear.place is some(last) { last.point() } else { bears.den_point(bear.den) }
  places.distance(from, place.point()) / 2
    + people
    + 10 * earlier.count(visit => visit.place == place)
}

// Returns the known places that are worth the trouble, each with what it's worth.
fn options(was: Valley, id: BearId, week: Week, earlier: [Visit]) -> List<(Place, Int)> {
  bear = was.bears[id]
  was.lore.habits
    .filter(habit => habit.bear == id and may_visit(was, bear, habit.place, week))
    .map(habit => (habit.place, habit.reward - trouble(was, bear, habit.place, week, earlier)))
    .filter(((_, worth)) => worth > 0)
}

fn check_choice(was: Valley, visit: Visit, week: Week, earlier: [Visit]) {
  bear = was.bears[visit.bear]
  expect may_visit(was, bear, visit.place, week)
  match visit.guide {
    :memory => {
      known = options(was, visit.bear, week, earlier)
      best = known.map(((_, worth)) => worth).max() else panic("nothing was worth the trouble")
      expect known.has((visit.place, best))
    }
    :scent => expect trouble(was, bear, visit.place, week, earlier) < 45
  }
}

// Returns where a bear that's the first to go would wander, with scents drawn from `rng`.
pub fn wander(was: Valley, id: BearId, week: Week, edit rng: Rng) -> Place? {
  var best: Place? = none, most = 0
  for place in Place.all {
    worth = rng.between(0, 45) - trouble(was, was.bears[id], place, week, [])
    if may_visit(was, was.bears[id], place, week) and worth > most { (best, most) = (place, worth) }
  }

  best
}

pub data Choice { is_hungry: Bool, has_wandered: Bool }

// Returns what each grown bear did this week, if it knew a place that was worth the trouble
// whichever families went before it.
pub fn free_choices(was: Valley, now: Valley) -> List<Choice> {
  :awake(week) = now.season else return []
  families = now.visits.filter(visit => not visit.is_cub)
  was.residents()
    .filter(id => was.bears[id].born < was.year and not is_away(was, id))
    .filter(id => not options(was, id, week, families.filter(visit => visit.bear != id)).is_empty())
    .map(id => Choice {
      is_hungry: is_hungry(was.bears[id], week),
      has_wandered: visit_of(now, id)?.guide != :memory,
    })
}

// Says whether the trap is meant for the family that this bear leads.
fn is_trap_for(was: Valley, id: BearId) -> Bool {
  wanted = was.warden.wanted else return true
  if was.bears[wanted].born == was.year { was.lore.mothers[wanted] == id } else { wanted == id }
}

fn check_outcome(was: Valley, visit: Visit, earlier: [Visit]) {
  is_set = was.warden.trap == visit.place and earlier.all(other => other.outcome is not :caught)
  expect (visit.outcome is :caught)
    == (is_set and was.bears[visit.bear].caught is none and is_trap_for(was, visit.bear))
  if visit.outcome is :caught { return }

  condition = was.warden.condition(visit.place)
  if visit.outcome is :shut_out {
    expect condition > 0
    return
  }

  spread = food.spread(visit.place.kind, was.crops[was.year])
  meals = earlier.count(other => other.place == visit.place and other.outcome is :fed(_))
  expected: Outcome = if meals < spread.portions { :fed(spread.meal) } else { :picked_bare }
  expect condition < 3 and visit.outcome == expected
}

fn check_bear(was: Valley, now: Valley, id: BearId) {
  (before, visit) = (was.bears[id], visit_of(now, id))
  if before.fate is not none {
    expect now.bears[id] == before and visit is none
    return
  }

  if before.born == was.year {
    mother = was.lore.mothers[id] else panic("a cub has a mother")
    hers = visit_of(now, mother)
    expect visit?.from == hers?.from
      and visit?.place == hers?.place
      and visit?.guide == hers?.guide
      and visit?.outcome == hers?.outcome
    expect is_away(now, id) == is_away(now, mother)
  }

  expect now.is_away_this_week(id) == is_away(was, id)
  if is_away(was, id) {
    fat = min(before.fat + 8, 600)
    expect now.bears[id] == Bear { ..before, fat, place: none, has_missed_meal: false }
    expect visit is none
    return
  }

  is_caught = visit?.outcome == :caught
  if is_caught { expect before.caught is none }
  expect now.bears[id] == Bear {
    ..before,
    caught: if is_caught { now.today() } else { before.caught },
    fat: (before.fat + meal_of(visit) - 12).clamp(0, 600),
    place: visit?.place,
    has_missed_meal: meal_of(visit) == 0,
    raids: before.raids + if visit is some(made) and is_raid(made) { 1 } else { 0 },
  }

  made = visit else return
  expect made.is_cub == (before.born == was.year)
  if not made.is_cub { expect made.from == before.point() }
  expect reward_at(now, id, made.place)
    == reward_after(reward_at(was, id, made.place), made.outcome)
}

// Returns what the warden should hear of one visit.
fn news_of(was: Valley, now: Valley, visit: Visit) -> List<Event> {
  if not visit.place.kind.is_village { return [] }
  known = was.lore.recall(visit.bear, visit.place)
  kept = now.lore.recall(visit.bear, visit.place)

  var events = List<Event>()
  if known is some(habit) and kept is none { events.push(:forgot(habit)) }
  if visit.is_cub {
    if known is none and kept is some(habit) { events.push(:taught(habit)) }
  } else if visit.outcome is :shut_out {
    events.push(:shut_out(visit.bear, visit.place))
  } else if visit.outcome is :caught {
    cubs = now.visits.count(other => other.is_cub and was.lore.mothers[other.bear] == visit.bear)
    events.push(:caught(visit.bear, visit.place, cubs))
  } else if is_raid(visit) and kept is some(habit) {
    events.push(:raid(habit, was.warden.protection(visit.place)))
    if now.bears[visit.bear].raids == 25 { events.push(:condemned(visit.bear)) }
  }

  events
}

fn check_news(was: Valley, now: Valley) {
  entries = now.journal[was.journal.size..]
  expected = now.visits.flat_map(visit => news_of(was, now, visit))
  expect entries.size == expected.size and entries.all(entry => entry.date == now.today())
  for event in expected { expect entries.any(entry => entry.event == event) }
}

// Only a family that's shut out does damage, and a point at most.
fn check_warden(was: Valley, now: Valley) {
  expect now.warden.purse == was.warden.purse
    and now.warden.post == was.warden.post
    and now.warden.plantings == was.warden.plantings
  is_sprung = now.visits.any(visit => visit.outcome is :caught)
  expect now.warden.trap == if is_sprung { none } else { was.warden.trap }
  is_found = now.visits.any(visit => visit.outcome is :caught and visit.bear == was.warden.wanted)
  expect now.warden.wanted == if is_found { none } else { was.warden.wanted }
  if was.warden.wanted is not none and not is_found { expect now.warden.trap == was.warden.trap }
  for place in Place.all {
    lost = was.warden.condition(place) - now.warden.condition(place)
    expect 0 <= lost <= families_shut_out(now, place)
  }
}

fn families_shut_out(now: Valley, place: Place) -> Int {
  now.visits.count(
    visit => visit.place == place and visit.outcome is :shut_out and not visit.is_cub
  )
}

// `now` is the game one week after `was`.
pub fn check(was: Valley, now: Valley, week: Week) {
  expect now.bears.size == was.bears.size
  for id in 0..was.bears.size { check_bear(was, now, id) }

  families = now.visits.filter(visit => not visit.is_cub)
  expect families.map(visit => (was.bears[visit.bear].born, visit.bear)).is_sorted()
  for at, visit in families {
    check_choice(was, visit, week, families[..at])
    check_outcome(was, visit, families[..at])
  }

  check_news(was, now)
  check_warden(was, now)
}
