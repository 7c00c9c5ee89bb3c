// What happens while the bears sleep: deaths, moves, births and newcomers.
part of valley

const old_age = 12
const old_bear_dies = 3  // One winter in so many.
const cub_fat = 60
const newcomer_age = 3
const fewest_bears = 4

fn Valley.end_year(edit self) {
  require @season is not :over

  for id in @residents() { @sleep(id) }
  if @year == calendar.last_year {
    @season = :over
    @visits.clear()
    return
  }

  @start_year()
  @give_birth()
  @admit_newcomer()
}

// A death or a move is dated in the year whose summer led to it.
fn Valley.sleep(edit self, id: BearId) {
  edit bear = @bears[id]
  is_worn_out = @year - bear.born >= old_age and @rng.below(old_bear_dies) == 0
  bear.place = none
  bear.fate = bear.peril() else if is_worn_out { bears.Fate.old_age } else { none }
  if bear.fate is some(fate) { @note(:gone(id, fate)) } else { bear.fat -= bears.winter_burn }
  if @warden.wanted == id and not @bears[id].is_resident() { @warden.wanted = none }
}

// The fattest mothers get the free dens, which is how a raider's line can take over the valley.
fn Valley.give_birth(edit self) {
  mothers = @residents()
    .filter(id => @bears[id].is_fit_to_breed(@year) and not @raised_cubs_last_year(id))
    .sorted_by(id => -@bears[id].fat)

  for mother in mothers {
    litter = @rng.between(1, 2)
    for _ in 0..litter {
      den = @free_den(@bears[mother].den) else return
      cub = Bear { is_female: @rng.below(3) > 0, born: @year, den, fat: cub_fat }
      id = @add_bear(cub, mother)
      @note(:born(id))
    }
  }
}

fn Valley.raised_cubs_last_year(self, id: BearId) -> Bool {
  any cub in 0..@bears.size { @lore.mothers[cub] == id and @bears[cub].born == @year - 1 }
}

// A young female comes over the pass if the valley's bears could otherwise die out.
fn Valley.admit_newcomer(edit self) {
  residents = @residents()
  if residents.size >= fewest_bears and residents.any(id => @bears[id].is_female) { return }

  den = @free_den(0) else return
  id = @add_bear(Bear { is_female: true, born: @year - newcomer_age, den, fat: arrival_fat }, none)
  @note(:arrived(id))
}

fn Valley.free_den(self, near: Den) -> Den? {
  dens: List<Den> = List.filled_by(bears.den_count, den => den)
  dens
    .filter(den => not @bears.any(bear => bear.is_resident() and bear.den == den))
    .min_by(den => (den - near).abs())
}
