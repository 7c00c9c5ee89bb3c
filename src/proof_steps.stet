// Terms that carry a proof from one step of a week to the next. They aren't rules of the game,
// which are in promises.stet, so change them as the code needs.
part of valley

spec fn is_untouched(was: Valley, now: Valley, id: BearId) -> Bool {
  now.bears.get(id) == was.bears.get(id) and every place: Place {
    lore.memory(now.lore, id, place) == lore.memory(was.lore, id, place)
  }
}

// The same bears, born in the same years to the same mothers.
spec fn has_same_families(was: Valley, now: Valley) -> Bool {
  now.year == was.year
    and now.lore.mothers == was.lore.mothers
    and now.bears.size == was.bears.size
    and every id in 0..was.bears.size { now.bears[id].born == was.bears[id].born }
}

// This holds while a new valley is being settled.
spec fn has_only_founders(valley: Valley) -> Bool {
  has_sound_records(valley) and every bear in valley.bears { bear.born < 0 }
}

// No family that's away makes a visit, and none that's led by a trap-wise bear is caught.
spec fn heeds_past_catches(was: Valley, visit: Visit) -> Bool {
  her = leader(was, visit.bear) else return false
  her < was.bears.size
    and not is_out_for_the_year(was, her)
    and if visit.outcome is :caught { was.bears[her].caught is none }
}

// The list has each of this bear's cubs once, and no other bear.
spec fn are_her_cubs(valley: Valley, id: BearId, cubs: [BearId]) -> Bool {
  (every cub in cubs {
    leader(valley, cub) == id and valley.bears[cub].born == valley.year
  })
    and (every cub in 0..valley.bears.size {
      if leader(valley, cub) == id
          and valley.bears[cub].born == valley.year
          and valley.bears[cub].fate is none {
        cubs.has(cub)
      }
    })
    and every a in 0..cubs.size {
      every b in 0..a { cubs[b] != cubs[a] }
    }
}

// The new visits are this bear's and then these cubs', all alike. No other bear has changed.
spec fn have_arrived(
  was: Valley,
  now: Valley,
  id: BearId,
  cubs: [BearId],
  place: Place,
  guide: Guide,
  outcome: Outcome,
) -> Bool {
  hers = was.visits.size
  has_same_families(was, now)
    and now.lore.habits.size == was.lore.habits.size
    and now.visits.size == hers + 1 + cubs.size
    and now.visits[..hers] == was.visits
    and now.visits[hers].bear == id
    and now.visits[hers].guide == guide
    and (every at in hers + 1..now.visits.size { now.visits[at].is_cub })
    and (every at in 0..cubs.size { now.visits[hers + 1 + at].bear == cubs[at] })
    and (every at in hers..now.visits.size {
      now.visits[at].from == now.visits[hers].from
        and now.visits[at].place == place
        and now.visits[at].outcome == outcome
        and (now.visits[at].bear == id or cubs.has(now.visits[at].bear))
    })
    and (every other: BearId {
      other == id or cubs.has(other) or is_untouched(was, now, other)
    })
    and if is_grown(was, id) {
      every at in hers..now.visits.size { leaves_its_mark(was, now, now.visits[at]) }
    }
}

// Each new habit is today's lesson to one of these cubs, and no memory has changed but theirs, of
// the lesson's place.
spec fn have_learned(was: Valley, now: Valley, cubs: [BearId], lesson: HabitId) -> Bool {
  place = was.lore.habits.get(lesson)?.place else return false
  now.lore.mothers == was.lore.mothers
    and now.lore.habits.get(lesson)?.place == place
    and (every id in was.lore.habits.size..now.lore.habits.size {
      habit = now.lore.habits[id]
      habit.learned == now.today() and cubs.has(habit.bear) and habit.taught_by is not none
    })
    and every other: BearId {
      every spot: Place {
        (cubs.has(other) and spot == place)
          or lore.memory(now.lore, other, spot) == lore.memory(was.lore, other, spot)
      }
    }
}
