// The whole game: the valley, its bears and its warden. It uses no ports, so a seed and the
// warden's decisions settle everything.
part foraging, wintering, promises, proof_steps

import random { Rng }
import ./bears { Bear, Den }
import ./calendar { Date, Week, Year }
import ./choice { Prospect }
import ./food { Crop }
import ./lore { BearId, HabitId, Lore, Meal }
import ./places { Kind, Place, Point }
import ./warden { Protection, Quote, Warden }

const founder_count = 5
const arrival_fat = 100  // For a founder or a newcomer.

// `awake` holds the week that was played last.
pub type Season = winter | awake(Week) | over

// What the warden hears of. The events that name a habit are all at places in the village.
pub type Event =
  | raid(HabitId, Protection)
  | taught(HabitId)
  | forgot(HabitId)
  | shut_out(BearId, Place)
  | caught(BearId, Place, cubs: Size)
  | condemned(BearId)
  | born(BearId)
  | arrived(BearId)
  | gone(BearId, bears.Fate)

pub data Entry { date: Date, event: Event }

pub type Valley {
  pub readonly year: Year,
  pub readonly season: Season = :winter,
  pub readonly warden: Warden,
  // This has those that died or moved too, and is in the same order as `lore.mothers`.
  pub readonly bears: List<Bear> = [],
  pub readonly lore: Lore,
  // The visits of the week that was played last.
  pub readonly visits: List<Visit> = [],
  pub readonly journal: List<Entry> = [],
  pub readonly crops: List<Crop>,
  rng: Rng,
}
  claim every method { lore.keeps_history(old @lore, @lore) }
  claim every method { stay_trap_wise(old @bears, @bears) }
  claim every method except [advance, play_week, visit, move_family, arrive] {
    lore.nothing_fades(old @lore, @lore)
  }
  claim every method except [
    settle_founder,
    add_bear,
    start_year,
    skip_visit,
    visit,
    move_family,
    arrive,
    sleep,
    give_birth,
  ] {
    if families_are_whole(old self) { families_are_whole(self) }
  }

// The same date, bears and history, and the same luck to come.
pub spec fn differs_only_in_warden(a: Valley, b: Valley) -> Bool {
  identical(Valley { ..a, warden: b.warden }, b)
}

pub fn Valley.new(seed: u32) -> Valley uses nothing {
  claim result.year == 1 and result.season is :winter
  claim families_are_whole(result)

  var rng = random.new(seed)
  crops = food.deal_crops(edit rng)
  var valley = Valley { year: 0, warden: Warden.new(), lore: Lore.new(), crops, rng }
  for founder in 0..founder_count {
    invariant has_only_founders(valley) and valley.bears.size == founder

    valley.settle_founder(founder)
  }

  // The eldest has had one lucky night already, so the first winter has a habit to deal with.
  bins = valley.rng.choice(Place.all.filter(place => place.kind is :bins)) else panic("no bins")
  valley.season = :awake(calendar.last_week)
  valley.visit(0, bins, :scent)
  valley.start_year()
  valley
}

// A founder knows the two nearest places of each wild kind.
fn Valley.settle_founder(edit self, founder: Size) {
  claim @bears.size == (old @bears).size + 1
  claim if founder < founder_count and has_only_founders(old self) { has_only_founders(self) }

  den = 2 * founder + 1
  born = 2 * founder - 9
  id = @add_bear(Bear { is_female: founder != 2, born, den, fat: arrival_fat }, none)

  wild: List<Kind> = [:meadow, :berries, :pines]
  for kind in wild {
    nearest = Place.all
      .filter(place => place.kind == kind)
      .sorted_by(place => places.distance(bears.den_point(den), place.point()))
    for place in nearest.first_items(2) {
      for _ in 0..3 {
        _ = @lore.eat(id, place, food.spread(kind, :fair).meal, @today())
      }
    }
  }
}

fn Valley.add_bear(edit self, bear: Bear, mother: BearId?) -> BearId {
  @bears.push(bear)
  @lore.add_bear(mother)
}

fn Valley.start_year(edit self) {
  claim if has_sound_records(old self) { families_are_whole(self) }

  @year += 1
  @season = :winter
  @visits.clear()
  @warden.start_year()
  for edit bear in @bears { (bear.place, bear.has_missed_meal) = (none, false) }
}

// Winter is dated as the year's first week.
pub fn Valley.today(self) -> Date {
  week = match @season {
    :winter => 0
    :awake(played) => played
    :over => calendar.last_week
  }

  Date { year: @year, week }
}

// Returns the date of the next week that will be played, which may be on the other side of a
// winter. It's none once the game's last week has been played.
pub fn Valley.next_week(self) -> Date? {
  match @season {
    :winter => Date { year: @year, week: 0 }
    :awake(week) if week < calendar.last_week => Date { year: @year, week: week + 1 }
    :awake(_) => Date { year: try Year.of(@year + 1), week: 0 }
    :over => none
  }
}

// Returns the bears that belong to the valley, including any that are over the pass this year.
pub fn Valley.residents(self) -> List<BearId> {
  claim every id in result { id < @bears.size }
  claim every id in 0..@bears.size { result.has(id) == (@bears[id].fate is none) }
  claim every a in 0..result.size {
    every b in 0..a { result[b] < result[a] }
  }

  var ids = List<BearId>()
  for id, bear in @bears {
    if bear.is_resident() { ids.push(id) }
  }

  ids
}

// From the moment of its catch until winter, a bear has no more visits to make.
pub fn Valley.is_out_for_the_year(self, id: BearId) -> Bool {
  @season is :awake(_) and @bears[id].was_caught_in(@year)
}

// Says whether the bear spent the week that was played last over the pass. This begins a week later
// than `is_out_for_the_year`, since a bear is still seen at the trap in the week of its catch.
pub fn Valley.is_away_this_week(self, id: BearId) -> Bool {
  @is_out_for_the_year(id) and @bears[id].caught != @today()
}

// Says whether the bear would settle over the pass, if it came to the trap in the next week played.
pub fn Valley.would_settle(self, id: BearId) -> Bool {
  next = @next_week() else return false
  not @bears[id].is_trap_wise() and @bears[id].is_of_settling_age(next.year)
}

// Says whether the bear would ignore the trap in the next week played, even if it were wanted.
pub fn Valley.would_ignore_trap(self, id: BearId) -> Bool {
  if @bears[id].is_trap_wise() { return true }
  is_cub = @next_week() is some(next) and @bears[id].is_cub(next.year)
  is_cub and @lore.mothers[id] is some(mother) and @bears[mother].is_trap_wise()
}

// Returns the habits by which this place is known to the bears that are in the valley this week,
// and to those that will come home to it.
pub fn Valley.regulars(self, place: Place) -> List<lore.Habit> {
  @lore.habits.filter(habit => {
    habit.place == place and @is_carried(habit) and not @is_away_for_good(habit.bear)
  })
}

fn Valley.is_away_for_good(self, id: BearId) -> Bool {
  @is_away_this_week(id) and @bears[id].will_settle()
}

pub fn Valley.is_carried(self, habit: lore.Habit) -> Bool {
  habit.is_remembered() and @bears[habit.bear].is_resident()
}

// This is about the week that was played last.
pub fn Valley.was_raided(self, place: Place) -> Bool {
  place.kind.is_village and @visits.any(visit => visit.place == place and visit.outcome is :fed(_))
}

pub fn Valley.quote(self, place: Place) -> Quote { @warden.quote(place, @year, @season is :winter) }

pub fn Valley.build(edit self, place: Place) -> Quote {
  claim succeeds == ((old self).quote(place) returns offer and offer.price <= (old @warden).purse)
  claim if fails {
    identical(self, old self)
  } else {
    result == (old self).quote(place) and @warden.purse == (old @warden).purse - result.price
  }

  @warden.build(place, @year, @season is :winter)
}

pub fn Valley.sell(edit self, place: Place) -> Size { @warden.sell(place) }

pub fn Valley.stand_watch(edit self, post: Place?) { @warden.post = post }

pub fn Valley.want(edit self, id: BearId?) { @warden.wanted = id }

// Sets the trap at this place, or takes it up if it's there already.
pub fn Valley.toggle_trap(edit self, place: Place) {
  if @warden.trap == place { @warden.take_up_trap() } else { @warden.set_trap(place) }
}

fn Valley.note(edit self, event: Event) { @journal.push(Entry { date: @today(), event }) }

// Plays the next week, or the winter if the last week has been played.
pub fn Valley.advance(edit self) uses nothing {
  // These hold of a week and of a winter alike. promises.stet says what each one means.
  claim follows_the_calendar(old self, self)
  claim credits_new_habits(old self, self)
  claim fades_only_by_failure(old @lore, @lore, @visits)
  claim if families_are_whole(old self) { cant_catch_comes_true(old self, self) }
  claim @warden.purse == (old @warden).purse + warden.yearly_grant * (@year - old @year)

  // A week has rules of its own, and a winter leaves the trap alone.
  claim if @season is :awake(week) { keeps_the_rules_of_a_week(old self, self, week) }
  claim if @season is not :awake(_) { @warden.trap == (old @warden).trap }

  match @season {
    :winter => @play_week(0)
    :awake(week) if week < calendar.last_week => @play_week(week + 1)
    :awake(_) => @end_year()
    :over => {}
  }
}
