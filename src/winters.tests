// What README.md and NOTES.md say a winter does, for other tests to check each winter against. As
// in weeks.tests, the rules are written out again on purpose.
import ./bears { Bear, Fate }
import ./lore { BearId }
import ./places { Place }
import ./valley { Event, Valley }

fn check_sleeper(was: Valley, now: Valley, id: BearId) {
  (before, after) = (was.bears[id], now.bears[id])
  expect after == Bear {
    ..before,
    fat: after.fat,
    fate: after.fate,
    place: none,
    has_missed_meal: after.has_missed_meal,
  }

  fates: List<Fate?> = if before.fate is not none {
    [before.fate]
  } else if before.caught?.year == was.year and was.year - before.born is 1 | 2 {
    [:moved]
  } else if before.raids >= 25 {
    [:shot]
  } else if before.fat < 220 {
    [:starved]
  } else if was.year - before.born >= 12 {
    [:old_age, none]
  } else {
    [none]
  }

  expect fates.has(after.fate)
  if after.fate is none { expect after.fat == before.fat - 220 }
  if now.season is :winter { expect not after.has_missed_meal }
}

fn litter(now: Valley, mother: BearId, year: Int) -> Int {
  List
    .filled_by(now.bears.size, id => id)
    .count(id => now.lore.mothers[id] == mother and now.bears[id].born == year)
}

fn check_births(was: Valley, now: Valley) {
  // This leaves out a newcomer, who arrives after the births.
  fit = was.residents().filter(id => {
    bear = now.bears[id]
    bear.is_resident()
      and bear.is_female
      and now.year - bear.born >= 3
      and bear.fat >= 100
      and litter(now, id, now.year - 1) == 0
  })

  for id in 0..now.bears.size {
    expect litter(now, id, now.year) <= if fit.has(id) { 2 } else { 0 }
  }

  // A female that could have had cubs goes without only if fatter ones took the last dens.
  for id in fit.filter(mother => litter(now, mother, now.year) == 0) {
    expect now.residents().size == 12
    expect fit.all(
      other => litter(now, other, now.year) == 0 or now.bears[other].fat >= now.bears[id].fat
    )
  }
}

fn check_newcomer(was: Valley, now: Valley) {
  strangers = now.residents().filter(id => id >= was.bears.size and now.lore.mothers[id] is none)
  others = now.residents().filter(id => not strangers.has(id))
  is_due = others.size < 12 and (others.size < 4 or others.all(id => not now.bears[id].is_female))
  expect strangers.size == if is_due { 1 } else { 0 }
  for id in strangers {
    expect now.bears[id].is_female and now.bears[id].born == now.year - 3
  }
}

fn check_warden(was: Valley, now: Valley) {
  expect now.warden.purse == was.warden.purse + 65
    and now.warden.post == was.warden.post
    and now.warden.trap == was.warden.trap
    and now.warden.plantings == was.warden.plantings
  for place in Place.all {
    expect now.warden.condition(place) == max(was.warden.condition(place) - 1, 0)
  }
}

fn check_news(was: Valley, now: Valley) {
  var expected = List<(Int, Event)>()
  for id, bear in now.bears {
    if id >= was.bears.size {
      expected.push((now.year, if bear.born == now.year { :born(id) } else { :arrived(id) }))
    } else if was.bears[id].fate is none and bear.fate is some(fate) {
      expected.push((was.year, :gone(id, fate)))
    }
  }

  expect now.journal[was.journal.size..].map(entry => (Int(entry.date.year), entry.event))
    == expected
}

// `was` is the game in the last week of October, and `now` is what follows it.
pub fn check(was: Valley, now: Valley) {
  for id in 0..was.bears.size { check_sleeper(was, now, id) }
  check_news(was, now)
  expect now.lore.habits == was.lore.habits
  is_gone = was.warden.wanted is some(wanted) and now.bears[wanted].fate is not none
  expect now.warden.wanted == if is_gone { none } else { was.warden.wanted }
  if was.year == 20 {
    expect now.season is :over and now.bears.size == was.bears.size
    return
  }

  expect now.season is :winter and now.year == was.year + 1
  for id in was.bears.size..now.bears.size {
    expect (now.lore.mothers[id] is not none) == (now.bears[id].born == now.year)
  }

  check_births(was, now)
  check_newcomer(was, now)
  check_warden(was, now)
}
