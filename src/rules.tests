// Whole games with any decisions at all, checked week by week against the rules in README.md and
// NOTES.md.
import ./lore { Habit }
import ./places { Place }
import ./valley { Valley }
import ./warden
import ./wardens
import ./weeks
import ./winters

// `want` picks one of twelve rows on the page of bears, and calls it off if that row is empty.
type Decision = build(Place) | sell(Place) | trap(Place) | watch(Place?) | want(u8) | wait

// Finds a discovery by going up through the mothers, and not by the links between habits.
fn finder_by_mothers(game: Valley, habit: Habit) -> Habit {
  var heir = habit
  while heir.taught_by is not none {
    mother = game.lore.mothers[heir.bear] else panic("a bear with no mother was taught")
    heir = game.lore.habits.last_where(hers => {
      hers.bear == mother
        and hers.place == habit.place
        and (hers.learned.year, hers.learned.week) <= (heir.learned.year, heir.learned.week)
    }) else panic("a mother taught what she never knew")
  }

  heir
}

fn check_week(was: Valley, now: Valley) {
  for id, habit in now.lore.habits {
    before = if id < was.lore.habits.size { Int(was.lore.habits[id].reward) } else { 0 }
    if habit.reward == before { continue }

    // Nothing but the bear's own visit changes a habit, and only a meal strengthens one.
    visit = now.visits.first_where(each => each.bear == habit.bear) else panic("it didn't go out")
    expect visit.place == habit.place and (visit.outcome is :fed(_)) == (habit.reward > before)
    if before == 0 {
      expect habit.learned == now.today() and (habit.taught_by is not none) == visit.is_cub
    }
  }

  for visit in now.visits {
    expect now.bears[visit.bear].is_resident()
      and now.visits.count(each => each.bear == visit.bear) == 1
    if was.warden.protection(visit.place) is :sound { expect visit.outcome is :shut_out | :caught }
    if visit.outcome is :fed(_) { expect now.lore.recall(visit.bear, visit.place) is not none }
    if visit.is_cub {
      expect now.visits.any(
        hers => now.lore.mothers[visit.bear] == hers.bear and hers.place == visit.place
      )
    }
  }

  expect Set.of(now.residents().map(id => now.bears[id].den)).size == now.residents().size
  if now.season is :awake(week) { weeks.check(was, now, week) } else { winters.check(was, now) }
}

// The decisions are repeated, one before each week, until the game is over.
fn play(seed: u32, decisions: [Decision], is_checked: Bool) -> Valley {
  var game = Valley.new(seed), turn = 0, spent = 0
  while game.season is not :over {
    match if decisions.is_empty() { Decision.wait } else { decisions[turn % decisions.size] } {
      :build(place) => spent += (game.build(place).price catch _ { 0 })
      :sell(place) => spent -= (game.sell(place) catch _ { 0 })
      :trap(place) => {
        is_for_sale = place.kind is :bins | :orchard and game.warden.trap != place
        if is_for_sale and game.warden.purse >= 10 { spent += 10 }
        game.toggle_trap(place) catch _ {}
      }
      :watch(post) => game.stand_watch(post)
      :want(pick) => game.want(game.residents().get(pick % 12))
      :wait => {}
    }

    expect game.warden.purse == game.year * warden.yearly_grant - spent
    was = copy game
    game.advance()
    if is_checked { check_week(was, game) }
    turn += 1
  }

  game
}

test "every week of a game keeps the rules" (seed: u32, decisions: List<Decision>) {
  set_time_limit(120s)
  game = play(seed, decisions, true)
  for id, habit in game.lore.habits {
    expect game.lore.habits[game.lore.discovery(id)] == finder_by_mothers(game, habit)
  }
}

fn each_week(seed: u32, strategy: wardens.Strategy, look: fn(Valley, Valley)) {
  var game = Valley.new(seed)
  while game.season is not :over {
    wardens.take_turn(edit game, strategy)
    was = copy game
    game.advance()
    look(was, game)
  }
}

// Decisions at random seldom keep the village shut, so these wardens meet more failed visits.
test "every week keeps the rules under each simple warden" {
  set_time_limit(120s)
  each_week(each(1, 2, 3), each(wardens.Strategy.all), (was, now) => check_week(was, now))
}

test "the stalker's games have catches of wanted bears and cubs, and others that pass the trap" {
  set_time_limit(120s)
  var grown = 0, cubs = 0, passed = 0
  for seed in 1..=3 {
    each_week(u32(seed), :stalker, (was, now) => {
      for visit in now.visits.filter(made => made.place == was.warden.trap) {
        if visit.outcome is not :caught {
          if was.bears[visit.bear].caught is none { passed += 1 }
        } else if visit.bear == was.warden.wanted {
          if visit.is_cub { cubs += 1 } else { grown += 1 }
        }
      }
    })
  }

  expect grown >= 10 and cubs >= 3 and passed >= 10
}

// Passes if about one in `odds` is true, to within three standard deviations.
fn expect_one_in(odds: Int, trials: [Bool]) {
  (hits, total) = (trials.count(is_hit => is_hit), trials.size)
  expect total >= 100 * odds and (hits * odds - total).pow(2) <= 9 * total * (odds - 1)
}

test "a bear with somewhere to go wanders one week in twelve, or in three if it's hungry" {
  set_time_limit(120s)
  var fed = List<Bool>(), hungry = List<Bool>()
  for seed in 0..3 {
    each_week(u32(seed), :balanced, (was, now) => {
      for choice in weeks.free_choices(was, now) {
        if choice.is_hungry {
          hungry.push(choice.has_wandered)
        } else {
          fed.push(choice.has_wandered)
        }
      }
    })
  }

  expect_one_in(12, fed)
  expect_one_in(3, hungry)
}

test "the same seed and decisions give the same game" {
  decisions: List<Decision> = [:build(:inn), :watch(:mill), :build(:burn), :wait, :sell(:inn)]
  first = play(5, decisions, false)
  expect first.journal == play(5, decisions, false).journal
  expect first.journal != play(6, decisions, false).journal
}
