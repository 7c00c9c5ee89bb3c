// The rules of a week and a winter, as Valley's claims state them. None of this is built into the
// game. The basic terms come first, then the list of a week's rules, and then each rule by its
// subject. proof_steps.stet has the terms that only their proofs need.
//
// The numbers are from README.md and NOTES.md, and are written out again so that a slip can't
// change both a rule and its code.
part of valley

// ---- Basic terms

spec fn is_grown(valley: Valley, id: BearId) -> Bool {
  id < valley.bears.size and valley.bears[id].born != valley.year
}

// The bear that chooses where this one goes, which is itself unless it's a cub.
spec fn leader(valley: Valley, id: BearId) -> BearId? {
  if id >= valley.bears.size { return none }
  if valley.bears[id].born != valley.year { return id }
  if id < valley.lore.mothers.size { valley.lore.mothers[id] } else { none }
}

// From its catch until the year ends.
spec fn is_out_for_the_year(valley: Valley, id: BearId) -> Bool {
  id < valley.bears.size and valley.bears[id].caught is some(date) and date.year == valley.year
}

spec fn is_family_out_for_the_year(valley: Valley, id: BearId) -> Bool {
  leader(valley, id) is some(her) and is_out_for_the_year(valley, her)
}

// The wanted bear is this one, or a living cub of hers.
spec fn leads_the_wanted(valley: Valley, id: BearId) -> Bool {
  wanted = valley.warden.wanted else return false
  wanted == id or (leader(valley, wanted) == id and valley.bears[wanted].fate is none)
}

// ---- A week

// What holds of each week, where `was` is the valley as the week began. Valley.advance claims this,
// beside the few rules that hold of a winter too.
spec fn keeps_the_rules_of_a_week(was: Valley, now: Valley, week: Week) -> Bool {
  (every visit in now.visits { leaves_its_mark(was, now, visit) })
    and absent_bears_gain_nothing(was, now)
    and memory_leads_to_the_best(was, week, now.visits)
    and cubs_go_with_mothers(was, now.visits)
    and sound_barriers_hold(was.warden, now.visits)
    and wears_only_by_shutting_out(was.warden, now.warden, now.visits)
    and only_the_trap_catches(was.warden, now.warden, now.visits)
    and the_trap_waits(was.warden, now.warden, now.visits)
    and (every visit in now.visits { heeds_the_wanted(was, visit) })
    and if families_are_whole(was) {
      nobody_is_caught_twice(was, now.visits) and the_pass_keeps_its_bears(was, now)
    }
}

// ---- Habits and meals

// Each new habit is dated today. It's a discovery if its bear is grown, and a lesson if it's a cub.
spec fn credits_new_habits(was: Valley, now: Valley) -> Bool {
  every id in was.lore.habits.size..now.lore.habits.size {
    habit = now.lore.habits[id]
    habit.learned == now.today()
      and habit.bear < was.bears.size
      and (habit.taught_by is not none) == (was.bears[habit.bear].born == was.year)
  }
}

// Each habit that's weaker than it was has a visit to blame: one on which its own bear went to that
// place, and got nothing.
spec fn fades_only_by_failure(was: Lore, now: Lore, visits: [Visit]) -> Bool {
  was.habits.size <= now.habits.size and every id in 0..was.habits.size {
    now.habits[id].reward >= was.habits[id].reward or any visit in visits {
      visit.bear == was.habits[id].bear
        and visit.place == was.habits[id].place
        and visit.outcome is not :fed(_)
    }
  }
}

// The bear is at the place, and remembers every other place as it did. If it didn't eat, it's no
// fatter, has made no raid, and has lost a third or more of its habit.
spec fn leaves_its_mark(was: Valley, now: Valley, visit: Visit) -> Bool {
  id = visit.bear
  id < was.bears.size
    and id < now.bears.size
    and now.bears[id].place == visit.place
    and (if visit.outcome is :caught {
      is_out_for_the_year(now, id)
    } else {
      now.bears[id].caught == was.bears[id].caught
    })
    and visit.is_cub == (was.bears[id].born == was.year)
    and (every other: Place {
      other == visit.place or lore.memory(now.lore, id, other) == lore.memory(was.lore, id, other)
    })
    and if visit.outcome is not :fed(_) {
      now.bears[id].fat <= was.bears[id].fat
        and now.bears[id].raids == was.bears[id].raids
        and lore.memory(now.lore, id, visit.place) <= lore.memory(was.lore, id, visit.place) * 2 / 3
    }
}

// A bear that made no visit has made no raid, wasn't caught, and remembers just what it did. It's
// no fatter, but for the 8 that a week over the pass gives.
spec fn absent_bears_gain_nothing(was: Valley, now: Valley) -> Bool {
  was.bears.size == now.bears.size and every id in 0..was.bears.size {
    gains_nothing(was, now, id) or any visit in now.visits { visit.bear == id }
  }
}

spec fn gains_nothing(was: Valley, now: Valley, id: BearId) -> Bool {
  id < was.bears.size
    and id < now.bears.size
    and now.bears[id].fat
      <= was.bears[id].fat + (if is_family_out_for_the_year(was, id) { 8 } else { 0 })
    and now.bears[id].caught == was.bears[id].caught
    and now.bears[id].raids == was.bears[id].raids
    and every place: Place {
      lore.memory(now.lore, id, place) == lore.memory(was.lore, id, place)
    }
}

// ---- Choosing a place

// Each grown bear that went by memory made its best choice, given the families that went before it.
spec fn memory_leads_to_the_best(was: Valley, week: Week, visits: [Visit]) -> Bool {
  every at in 0..visits.size {
    if visits[at].guide is :memory and not visits[at].is_cub {
      is_best_choice(was, visits[at].bear, visits[at].place, week, visits[..at])
    }
  }
}

// The place is worth the trouble, and no other that the bear may visit is worth more.
spec fn is_best_choice(
  was: Valley,
  id: BearId,
  place: Place,
  week: Week,
  earlier: [Visit],
) -> Bool {
  bear = was.bears.get(id) else return false
  worth = lore.memory(was.lore, id, place) - trouble(was, bear, place, week, earlier)
  may_visit(was, bear, place, week) and worth > 0 and every other: Place {
    if may_visit(was, bear, other, week) {
      lore.memory(was.lore, id, other) - trouble(was, bear, other, week, earlier) <= worth
    }
  }
}

// A bear may go to a place that's in season, unless it was there last week.
spec fn may_visit(was: Valley, bear: Bear, place: Place, week: Week) -> Bool {
  has_fruit = was.warden.plantings.get(place) is some(planted) and planted < was.year
  food.is_in_season(place.kind, week)
    and bear.place != place
    and (has_fruit or place.kind is not :clearing)
}

// The distance and the disturbance together, for a bear that goes after the `earlier` visits.
spec fn trouble(was: Valley, bear: Bear, place: Place, week: Week, earlier: [Visit]) -> Int {
  from = if bear.place is some(last) { last.point() } else { bears.den_point(bear.den) }
  families = earlier.count(visit => visit.place == place and not visit.is_cub)
  people = was.human_disturbance(place)
  places.distance(from, place.point()) / 2
    + 10 * families
    + if bear.is_hungry(week) { people / 2 } else { people }
}

// ---- Cubs

// A cub's visit is its mother's too. A grown bear's is its own.
spec fn cubs_go_with_mothers(was: Valley, visits: [Visit]) -> Bool {
  every visit in visits {
    any hers in visits {
      leader(was, visit.bear) == hers.bear
        and not hers.is_cub
        and hers.from == visit.from
        and hers.place == visit.place
        and hers.outcome == visit.outcome
    }
  }
}

// Each cub is where its mother is, in the valley or over the pass. This is true of a new valley,
// and every public method keeps it true. It can't be a claim of the type, since a family's members
// are moved one at a time.
spec fn families_are_whole(valley: Valley) -> Bool {
  valley.season is :over
    or (has_sound_records(valley)
      and every id in 0..valley.bears.size { is_grown(valley, id) or is_with_mother(valley, id) })
}

spec fn is_with_mother(valley: Valley, cub: BearId) -> Bool {
  mother = leader(valley, cub) else return false
  is_grown(valley, mother)
    and valley.bears[cub].fate is none
    and valley.bears[mother].fate is none
    and valley.bears[cub].place == valley.bears[mother].place
    and is_out_for_the_year(valley, cub) == is_out_for_the_year(valley, mother)
}

// Every bear has its entry among the mothers, and no birth or catch is dated in a year to come.
spec fn has_sound_records(valley: Valley) -> Bool {
  valley.lore.mothers.size == valley.bears.size and every bear in valley.bears {
    bear.born <= valley.year
      and if bear.caught is some(date) { bear.born <= date.year <= valley.year }
  }
}

// ---- Latches and fences

// No bear gets past a latch or a fence that had three points or more.
spec fn sound_barriers_hold(keeper: Warden, visits: [Visit]) -> Bool {
  every visit in visits {
    keeper.condition(visit.place) < 3 or visit.outcome is :shut_out | :caught
  }
}

// A barrier is damaged only where a bear was shut out, and nothing else of the warden's changes,
// apart from the trap and the wanted bear.
spec fn wears_only_by_shutting_out(was: Warden, now: Warden, visits: [Visit]) -> Bool {
  now.purse == was.purse
    and now.post == was.post
    and identical(now.plantings, was.plantings)
    and every place: Place {
      now.condition(place) == was.condition(place)
        or (now.condition(place) < was.condition(place)
          and any visit in visits { visit.place == place and visit.outcome is :shut_out })
    }
}

// ---- The trap

// A bear is caught only where the trap was set, and the trap stays set unless one is.
spec fn only_the_trap_catches(was: Warden, now: Warden, visits: [Visit]) -> Bool {
  (every visit in visits {
    if visit.outcome is :caught { was.trap == visit.place and now.trap is none }
  }) and (now.trap == was.trap or any visit in visits { visit.outcome is :caught })
}

// The trap and the wanted bear stay as they were, unless that very bear is caught. Then none is
// wanted.
spec fn the_trap_waits(was: Warden, now: Warden, visits: [Visit]) -> Bool {
  wanted = was.wanted else return now.wanted is none
  if any visit in visits { visit.bear == wanted and visit.outcome is :caught } {
    now.wanted is none
  } else {
    now.wanted == wanted and now.trap == was.trap
  }
}

// While a bear is wanted, a visit ends in a catch just if it's to the trap, by that bear's family,
// and the one that leads them has never been caught.
spec fn heeds_the_wanted(was: Valley, visit: Visit) -> Bool {
  her = leader(was, visit.bear) else return false
  her < was.bears.size
    and if was.warden.wanted is not none {
      (visit.outcome is :caught)
        == (was.warden.trap == visit.place
          and leads_the_wanted(was, her)
          and was.bears[her].caught is none)
    }
}

// If the wanted bear is said to ignore the trap, the next week catches nobody. If not, it's caught
// when it comes to the trap. A winter between the two doesn't change the answer.
spec fn cant_catch_comes_true(was: Valley, now: Valley) -> Bool {
  wanted = was.warden.wanted else return true
  if wanted >= was.bears.size { return true }
  match now.season {
    :awake(_) => every visit in now.visits {
      if was.would_ignore_trap(wanted) {
        visit.outcome is not :caught
      } else {
        visit.bear != wanted or visit.place != was.warden.trap or visit.outcome is :caught
      }
    }
    :winter => was.would_ignore_trap(wanted) == now.would_ignore_trap(wanted)
    :over => true
  }
}

spec fn nobody_is_caught_twice(was: Valley, visits: [Visit]) -> Bool {
  every visit in visits {
    visit.bear < was.bears.size
      and if visit.outcome is :caught { was.bears[visit.bear].caught is none }
  }
}

spec fn stay_trap_wise(was: [Bear], now: [Bear]) -> Bool {
  was.size <= now.size
    and every id in 0..was.size { was[id].caught is none or now[id].caught is not none }
}

// A bear that's over the pass makes no visit, remembers just what it did, and stays there.
spec fn the_pass_keeps_its_bears(was: Valley, now: Valley) -> Bool {
  every id in 0..was.bears.size {
    if is_out_for_the_year(was, id) {
      gains_nothing(was, now, id) and every visit in now.visits { visit.bear != id }
    }
  }
}

// ---- The calendar

// Each year is a winter and then every week in turn, and the game ends with the twentieth.
spec fn follows_the_calendar(was: Valley, now: Valley) -> Bool {
  match was.season {
    :winter => now.year == was.year and now.season is :awake(0)
    :awake(27) if was.year == 20 => now.year == 20 and now.season is :over
    :awake(27) => now.year == was.year + 1 and now.season is :winter
    :awake(week) => now.year == was.year and now.season is :awake(next) and next == week + 1
    :over => identical(now, was)
  }
}
