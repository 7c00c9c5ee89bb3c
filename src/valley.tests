import ./lore { reward_at }
import ./wardens
import ./weeks

// Returns a valley in its first winter, whose only bear is a female who has eaten at `known`.
fn lone_bear(known: [Place]) -> Valley {
  var valley = Valley {
    year: 0,
    warden: Warden.new(),
    lore: Lore.new(),
    crops: List.filled(calendar.last_year + 1, Crop.fair),
    rng: random.new(1),
  }

  id = valley.add_bear(Bear { is_female: true, born: -5, den: 6, fat: 300 }, none)
  for place in known {
    for _ in 0..5 {
      _ = valley.lore.eat(id, place, food.spread(place.kind, :fair).meal, valley.today())
    }
  }

  valley.start_year()
  valley
}

fn Valley.add_cub(edit self) -> BearId {
  @add_bear(Bear { is_female: true, born: @year, den: 0, fat: 50 }, 0)
}

fn Valley.send(edit self, id: BearId, place: Place) { @visit(id, place, :scent) }

fn Valley.favorite(self, week: Week) -> Place? { choice.pick(@prospects(0, week, [])) }

test "a game begins in winter, with a grant and one raid on record" (seed: u32) {
  valley = Valley.new(seed)
  expect valley.year == 1
    and valley.season is :winter
    and valley.warden.purse == warden.yearly_grant
  expect valley.residents().size == founder_count
  expect valley.journal.map(entry => entry.event is :raid(_, :open)) == [true]
}

test "each founder has discovered six wild places, and the eldest one set of bins" (seed: u32) {
  valley = Valley.new(seed)
  expect valley.lore.habits.all(habit => habit.taught_by is none and habit.learned.year == 0)
  expect valley.bears.size == 5 and valley.bears.find_min_by(bear => bear.born) == 0
  for id in 0..5 {
    kinds = valley.lore.habits.filter(habit => habit.bear == id).map(habit => habit.place.kind)
    expect kinds.count(kind => not kind.is_village) == 6
    expect kinds.has(:bins) == (id == 0) and kinds.size == if id == 0 { 7 } else { 6 }
  }
}

test "a bear weighs only what it knows, in season, and not where it just was" {
  var valley = lone_bear([:tarn, :ridge, :inn])
  expect valley.prospects(0, 0, []) == [
    Prospect { place: :tarn, reward: 44, distance: 2, disturbance: 0 },
    Prospect { place: :inn, reward: 100, distance: 12, disturbance: 30 },
  ]
  valley.send(0, :inn)
  expect valley.prospects(0, 13, []).map(prospect => prospect.place) == [:ridge]
}

test "the watch, rivals and hunger change the disturbance" {
  var valley = lone_bear([:inn])
  valley.stand_watch(:cider)
  expect valley.prospects(0, 0, [])[0].disturbance == 55
  valley.stand_watch(:inn)
  expect valley.prospects(0, 0, [])[0].disturbance == 90
  valley.bears[0].fat = 0
  expect valley.prospects(0, 0, [])[0].disturbance == 45

  rival = Visit {
    bear: 1,
    from: Place.inn.point(),
    place: :inn,
    guide: :scent,
    outcome: :shut_out,
    is_cub: false,
  }

  expect valley.prospects(0, 0, [rival, Visit { ..rival, is_cub: true }])[0].disturbance == 55
}

test "the watch keeps a bear away, but leaves its habit as it was" {
  var valley = lone_bear([:tarn, :larch, :long_meadow, :inn])
  expect valley.favorite(0) == :inn
  valley.stand_watch(:inn)
  expect valley.favorite(0) == :tarn
  for _ in 0..10 { valley.advance() }
  expect valley.journal.all(entry => entry.event is not :shut_out(_, _))
  expect reward_at(valley.lore, 0, :inn) == 100
}

// Returns how many times in 1,200 the bear sets out for the place that it favors.
fn Valley.times_by_memory(edit self) -> Int {
  List.filled_by(1200, _ => @destination(0, 0)).count(route => route?.0 == @favorite(0))
}

test "a bear goes by memory most weeks, and wanders more when it's hungry" {
  var valley = lone_bear([:tarn, :inn])
  expect valley.favorite(0) == :inn and 1050 <= valley.times_by_memory() <= 1150
  valley.bears[0].has_missed_meal = true
  expect 740 <= valley.times_by_memory() <= 860
}

// Returns where bear `id` goes by memory, in many tries at the next week.
fn Valley.places_by_memory(self, id: BearId) -> List<Place> {
  var found = List<Place>()
  for seed in 0..40 {
    var trial = Valley { ..self, rng: random.new(seed) }
    trial.advance()
    for visit in trial.visits {
      if visit.bear == id and visit.guide is :memory { found.push_unique(visit.place) }
    }
  }

  found
}

test "distance is from where the bear was last week, and not from its den" {
  var valley = lone_bear([:larch, :long_meadow])
  expect valley.places_by_memory(0) == [:long_meadow]
  valley.send(0, :widow)
  expect valley.places_by_memory(0) == [:larch]
}

test "a family that went earlier in the week turns a bear to its second choice" {
  var valley = lone_bear([:tarn, :long_meadow])
  expect valley.favorite(0) == :tarn
  valley.visits.clear()
  valley.send(valley.add_bear(valley.bears[0], none), :tarn)
  routes = List.filled_by(40, _ => valley.destination(0, 0))
  expect routes.has((:long_meadow, :memory)) and not routes.has((:tarn, :memory))
}

test "a wandering bear finds each place as often as the rule says" {
  var valley = lone_bear([]), rng = random.new(2)
  valley.bears[0].place = each(none, :inn, :farm, :fox)
  valley.bears[0].has_missed_meal = each(false, true)
  week: Week = each(5, 22)
  found = List.filled_by(2000, _ => valley.destination(0, week)?.0)
  expected = List.filled_by(2000, _ => weeks.wander(valley, 0, week, edit rng))
  for place in Place.all {
    (times, due) = (found.count(each => each == place), expected.count(each => each == place))

    // That's four standard deviations.
    expect (times - due).pow(2) <= 16 * (times + due)
  }
}

test "a latch breaks a habit, in the mother and in her cub" {
  var valley = lone_bear([:inn])
  cub = valley.add_cub()
  valley.send(0, :inn)
  _ = valley.build(:inn)
  for _ in 0..4 { valley.send(0, :inn) }
  expect reward_at(valley.lore, 0, :inn) == 0 and reward_at(valley.lore, cub, :inn) == 0
  expect valley.journal.count(entry => entry.event is :forgot(_)) == 2
  expect valley.bears[0].raids == 1
}

test "a family that's shut out loses fat, and makes no raid" {
  place: Place = each(:inn, :cider)
  var valley = lone_bear([place])
  _ = valley.add_cub()
  _ = valley.build(place)
  valley.send(0, place)
  expect valley.bears.map(bear => (bear.fat, bear.raids)) == [(288, 0), (38, 0)]
}

test "a place that's picked bare weakens the habit, in the village as in the wild" {
  (place, faded): (Place, Int) = each((:inn, 66), (:cider, 58), (:bog, 40))
  var valley = lone_bear([place])
  for _ in 0..food.spread(place.kind, :fair).portions {
    valley.send(valley.add_bear(valley.bears[0], none), place)
  }

  valley.send(0, place)
  expect valley.visits.last()?.outcome == :picked_bare and reward_at(valley.lore, 0, place) == faded
}

test "a cub learns only where it has eaten with its mother" {
  var valley = lone_bear([:inn, :mill, :farm])
  cub = valley.add_cub()
  _ = valley.build(:mill)
  valley.send(0, :inn)
  valley.send(0, :mill)
  learned = valley.lore.habits.filter(habit => habit.bear == cub)
  expect learned.map(habit => (habit.place, habit.taught_by)) == [(:inn, 0)]
}

test "a failed crop feeds one family at each patch" {
  var valley = lone_bear([])
  valley.crops[1] = :failed
  _ = valley.add_cub()
  rival = valley.add_bear(valley.bears[0], none)
  valley.send(0, :bog)
  valley.send(rival, :bog)
  expect valley.visits.map(visit => visit.outcome) == [:fed(18), :fed(18), :picked_bare]
  expect valley.lore.recall(rival, :bog) is none
}

test "a worn latch or fence lets some bears in, and stops others" {
  place: Place = each(:inn, :cider)
  var valley = lone_bear([])
  _ = valley.build(place)
  for _ in 0..each(4, 5) { valley.warden.wear(place) }
  let_in = List.filled_by(300, _ => valley.try_for_food(place)).count(outcome => outcome is :fed(_))
  expect 70 <= let_in <= 130
}

test "a bear that's shut out leaves its meal for the next" {
  var valley = lone_bear([])
  _ = valley.build(:inn)
  for _ in 0..4 { valley.warden.wear(:inn) }
  for _ in 0..40 { valley.send(0, :inn) }
  got_in = valley.visits.map(visit => visit.outcome).filter(outcome => outcome is not :shut_out)
  expect got_in[..3] == [:fed(50), :fed(50), :picked_bare]
}

test "every fourth family that's shut out costs a latch or a fence a point, sound or worn" {
  place: Place = each(:inn, :cider)
  var valley = lone_bear([place])
  if each(false, true) { _ = valley.add_cub() }
  _ = valley.build(place)
  for _ in 0..each(0, 3, 4, 5) { valley.warden.wear(place) }
  valley.season = :awake(19)

  var shut_out = 0, lost = 0, seed = 0
  while shut_out < 800 and seed < 4000 {
    var trial = Valley { ..valley, rng: random.new(seed) }
    trial.advance()
    if trial.visits.first()?.outcome == :shut_out { shut_out += 1 }
    lost += valley.warden.condition(place) - trial.warden.condition(place)
    seed += 1
  }

  expect shut_out == 800 and 165 <= lost <= 235
}

test "a barrier that's barely sound holds all week, however many bears try it" (seed: u32) {
  place: Place = each(:inn, :cider)
  var valley = Valley { ..lone_bear([place]), rng: random.new(seed) }
  for _ in 0..5 {
    id = valley.add_bear(valley.bears[0], none)
    for _ in 0..5 {
      _ = valley.lore.eat(id, place, lore.max_meal, valley.today())
    }
  }

  _ = valley.build(place)
  for _ in 0..3 { valley.warden.wear(place) }
  valley.season = :awake(19)
  valley.advance()
  expect valley.visits.all(visit => visit.place != place or visit.outcome is :shut_out)
}

test "a clearing has food only once its bushes bear" {
  var valley = lone_bear([])
  for _ in 0..each(0, 5) { valley.start_year() }
  _ = valley.build(:burn)
  expect not valley.has_food(:burn, 12)
  valley.start_year()
  expect valley.has_food(:burn, 12) and not valley.has_food(:quarry, 12)
}

test "once the bears are awake, work costs half as much again and nothing can be planted" {
  var valley = lone_bear([])
  valley.advance()
  expect valley.build(:burn) fails :not_winter
  expect valley.build(:inn).price == 36 and valley.warden.purse == 29
}

fn Valley.events(self) -> List<Event> { @journal.map(entry => entry.event) }

test "a catch takes the whole family, and leaves the meals to those that come after" {
  var valley = lone_bear([:inn])
  for _ in 0..2 { _ = valley.add_cub() }
  rivals = List.filled_by(3, _ => valley.add_bear(valley.bears[0], none))
  valley.toggle_trap(:inn)
  valley.send(0, :inn)
  expect valley.events() == [:caught(0, :inn, 2)] and valley.warden.trap is none
  expect valley.prospect(rivals[0], :inn, 0, 0, valley.visits).disturbance == 40

  for rival in rivals { valley.send(rival, :inn) }
  expect valley.visits.map(visit => visit.outcome)
    == [:caught, :caught, :caught, :fed(50), :fed(50), :picked_bare]
}

test "a trap-wise mother takes her new cub past the trap, and it stays set" {
  var valley = lone_bear([:inn])
  valley.toggle_trap(:inn)
  valley.send(0, :inn)
  valley.start_year()
  cub = valley.add_cub()
  valley.toggle_trap(:inn)
  valley.send(0, :inn)
  expect valley.visits.map(visit => visit.outcome) == [:fed(50), :fed(50)]
  expect valley.warden.trap == :inn and not valley.bears[cub].is_trap_wise()
}

fn Valley.next_luck(self) -> Int {
  var rng = copy @rng
  rng.below(1_000_000_000)
}

test "neither a catch at a worn latch nor the weeks away use any luck, and fat stops at 600" {
  var valley = lone_bear([:inn])
  valley.bears[0].fat = 500
  _ = valley.build(:inn)
  for _ in 0..4 { valley.warden.wear(:inn) }
  valley.toggle_trap(:inn)
  valley.season = :awake(0)
  luck = valley.next_luck()
  valley.send(0, :inn)
  for _ in 0..27 { valley.advance() }
  expect valley.next_luck() == luck and valley.bears[0].fat == 600
}

fn expect_same_for_bears(valley: Valley, other: Valley) {
  expect valley.bears == other.bears and valley.lore == other.lore
  expect valley.visits == other.visits and valley.journal == other.journal
  expect valley.warden.conditions == other.warden.conditions
  expect valley.next_luck() == other.next_luck()
}

test "a week or a winter in which the trap catches nothing goes as it would with none" (seed: u32) {
  set_time_limit(120s)
  strategy: wardens.Strategy = each(:trapper, :stalker)
  var valley = Valley.new(seed)
  while valley.season is not :over {
    wardens.take_turn(edit valley, strategy)
    var without = copy valley
    without.warden.take_up_trap()
    without.advance()
    valley.advance()
    if valley.visits.any(visit => visit.outcome is :caught) { continue }

    expect_same_for_bears(valley, without)
  }
}

test "with no trap set, a week or a winter goes as it would with no bear wanted" (seed: u32) {
  set_time_limit(120s)
  strategy: wardens.Strategy = each(:idle, :balanced)
  var valley = Valley.new(seed), without = Valley.new(seed), rng = random.new(seed)
  while valley.season is not :over {
    wardens.take_turn(edit valley, strategy)
    wardens.take_turn(edit without, strategy)
    valley.want(rng.choice(valley.residents()))
    valley.advance()
    without.advance()
    expect_same_for_bears(valley, without)
  }
}

test "the trap lets the others by, and takes the wanted bear with her cubs" {
  var valley = lone_bear([:inn])
  _ = valley.add_cub()
  rival = valley.add_bear(valley.bears[0], none)
  valley.want(0)
  valley.toggle_trap(:inn)
  valley.send(rival, :inn)
  expect valley.warden.trap == :inn and valley.warden.wanted == 0
  valley.send(0, :inn)
  expect valley.visits.map(visit => visit.outcome) == [:fed(50), :caught, :caught]
  expect valley.warden.trap is none and valley.warden.wanted is none
}

test "a wanted cub is caught with its whole family" {
  var valley = lone_bear([:inn])
  cubs = List.filled_by(2, _ => valley.add_cub())
  valley.want(cubs[each(0, 1)])
  valley.toggle_trap(:inn)
  valley.send(0, :inn)
  expect valley.events() == [:caught(0, :inn, 2)] and valley.bears.all(bear => bear.is_trap_wise())
  expect valley.warden.trap is none and valley.warden.wanted is none
}

test "a trap-wise mother's wanted cub passes the trap, until it comes alone the next year" {
  var valley = lone_bear([:inn])
  valley.bears[0].caught = Date { year: 0, week: 0 }
  cub = valley.add_cub()
  valley.want(cub)
  valley.toggle_trap(:inn)
  valley.send(0, :inn)
  expect valley.visits.map(visit => visit.outcome) == [:fed(50), :fed(50)]
  valley.start_year()
  valley.send(cub, :inn)
  expect valley.visits.map(visit => visit.outcome) == [:caught] and valley.warden.wanted is none
}

test "while a trap-wise bear is wanted, the trap catches nobody" {
  var valley = lone_bear([:inn])
  rival = valley.add_bear(valley.bears[0], none)
  valley.bears[0].caught = Date { year: 0, week: 0 }
  valley.want(0)
  valley.toggle_trap(:inn)
  for id in [0, rival] { valley.send(id, :inn) }
  expect valley.visits.map(visit => visit.outcome) == [:fed(50), :fed(50)]
  expect valley.warden.trap == :inn and valley.warden.wanted == 0
}

test "a bear stays wanted when the trap is moved or taken up, and through a winter that it survives" {
  var valley = Valley { ..lone_bear([]), year: each(1, 20) }
  (fat, raids, is_settler): (bears.Fat, Size, Bool) =
    each((300, 0, false), (0, 0, false), (300, 25, false), (300, 0, true))
  caught = if is_settler { valley.today() } else { none }
  valley.bears[0] = Bear { ..valley.bears[0], born: valley.year - 2, fat, raids, caught }
  valley.want(0)
  for place in [Place.inn, Place.mill, Place.mill] { valley.toggle_trap(place) }
  expect valley.warden.wanted == 0
  valley.end_year()
  expect (valley.warden.wanted == 0) == (fat == 300 and raids == 0 and not is_settler)
}

test "a fat female has cubs every other winter, and they know nothing at birth" {
  var valley = lone_bear([:inn]), birth_years = List<Int>()
  for _ in 0..4 {
    for edit bear in valley.bears {
      bear.fat = if bear.born < 0 { bears.max_fat } else { 220 }
    }

    valley.end_year()
    for id, bear in valley.bears {
      if valley.lore.mothers[id] == 0 { birth_years.push_unique(bear.born) }
    }
  }

  expect birth_years == [2, 4] and valley.lore.habits.size == 1
}

test "the last free den goes to the fattest mother's cub" {
  var valley = lone_bear([])
  for den in 0..bears.den_count - 1 {
    if den != 6 {
      _ = valley.add_bear(Bear { ..valley.bears[0], den, fat: 400 + den }, none)
    }
  }

  valley.end_year()
  expect valley.events() == [:born(11)] and valley.lore.mothers[11] == 10
}

test "a raider is shot, and her cub lives on with the habit" {
  var valley = lone_bear([:inn])
  cub = valley.add_cub()
  for _ in 0..bears.fatal_raids {
    valley.visits.clear()
    valley.send(0, :inn)
  }

  valley.end_year()
  expect valley.events().has(:gone(0, :shot)) and valley.residents().has(cub)
  expect valley.lore.recall(cub, :inn) is some(habit) and valley.lore.discovery(habit) == 0
}

test "only a bear of one or two settles, however thin or troublesome, and in year 20 too" {
  (age, year): (Int, Year) = (each(0..5), each(1, 20))
  (fat, raids, usual): (bears.Fat, Size, bears.Fate?) =
    each((300, 0, none), (300, 25, :shot), (0, 0, :starved))
  var valley = Valley { ..lone_bear([]), year }
  caught = Date { year, week: each(0, 27) }
  valley.bears[0] = Bear { ..valley.bears[0], born: year - age, fat, raids, caught }
  valley.end_year()
  expect valley.bears[0].fate == if age is 1 | 2 { bears.Fate.moved } else { usual }
}

test "a settler's den is free for that winter's births" {
  var valley = lone_bear([])
  valley.bears[0].fat = 600
  for den in 0..bears.den_count {
    if den != 6 {
      _ = valley.add_bear(Bear { is_female: false, born: 0, den, fat: 300 }, none)
    }
  }

  valley.toggle_trap(:inn)
  valley.send(3, :inn)
  valley.end_year()
  expect valley.events() == [:caught(3, :inn, 0), :gone(3, :moved), :born(12)]
  expect valley.bears[12].den == valley.bears[3].den
}

// Returns what the next winter leaves, for each of 600 runs of luck.
fn Valley.possible_winters(self) -> List<Valley> {
  List.filled_by(600, seed => {
    var trial = Valley { ..self, rng: random.new(seed) }
    trial.end_year()
    trial
  })
}

test "old age takes one bear in three from the age of twelve, and none before" {
  var valley = lone_bear([])
  valley.bears[0].born = valley.year - 11
  expect valley.possible_winters().all(after => after.bears[0].is_resident())
  valley.bears[0].born -= 1
  expect 165 <= valley.possible_winters().count(after => after.bears[0].fate == :old_age) <= 235
}

test "a litter is one cub or two, and two cubs in three are female" {
  var valley = lone_bear([])
  valley.bears[0].fat = 320
  litters = valley.possible_winters().map(after => after.cubs(0).map(id => after.bears[id]))
  expect Set.of(litters.map(litter => litter.size)).keys().sorted() == [1, 2]
  expect 365 <= litters.count(litter => litter[0].is_female) <= 435
}

test "a valley of males gets a female, unless every den is taken" {
  males = each(4, 11, 12)
  var valley = lone_bear([])
  valley.bears[0] = Bear { ..valley.bears[0], is_female: false, den: 0 }
  for den in 1..males { _ = valley.add_bear(Bear { ..valley.bears[0], den }, none) }
  valley.end_year()
  expected: List<Event> = if males < 12 { [:arrived(males)] } else { [] }
  expect valley.events() == expected
}

test "a thin bear starves, and a stranger comes to the empty valley" {
  var valley = lone_bear([:bog])
  valley.bears[0].fat = bears.winter_burn - 1
  valley.end_year()
  expect valley.events() == [:gone(0, :starved), :arrived(1)]
  expect valley.lore.recall(1, :bog) is none
}

test "a newcomer goes before the younger bears that were born in the valley" {
  var valley = lone_bear([:tarn])
  yearling = valley.add_cub()
  valley.bears[yearling].fat = 300
  valley.end_year()
  expect valley.events() == [:arrived(2)]
  valley.advance()
  expect valley.visits.map(visit => visit.bear) == [0, 2, yearling]
}

test "the game is over after twenty years, and then nothing moves" {
  var valley = Valley.new(7), weeks = 0
  while valley.season is not :over {
    valley.advance()
    if valley.season is :awake(_) { weeks += 1 }
  }

  expect weeks == 20 * 28 and valley.year == 20
  ended = copy valley
  valley.advance()
  expect valley.journal == ended.journal and valley.bears == ended.bears and valley.year == 20
}

// Whole games seldom have a cub learn a place twice, so the family trees' tests send the bears by
// hand. Each number picks a bear, counting back from the youngest.
pub type Turn = raid(u8) | give_up(u8) | give_birth(u8) | next_year

fn Valley.take_turn(edit self, turn: Turn) {
  grown = @foragers().reversed()
  match turn {
    :raid(pick) => {
      @visits.clear()
      @send(grown[pick % grown.size], :cider)
    }
    :give_up(pick) => {
      id = @residents().reversed()[pick % @bears.size]
      while @lore.recall(id, :cider) is not none { @lore.go_hungry(id, :cider) }
    }
    :give_birth(pick) => {
      cub = Bear { is_female: true, born: @year, den: 0, fat: 50 }
      _ = @add_bear(cub, grown[pick % grown.size])
    }
    :next_year => if @year < calendar.last_year { @start_year() }
  }
}

pub fn after_turns(turns: [Turn]) -> Valley {
  var valley = lone_bear([])
  for turn in turns { valley.take_turn(turn) }
  valley
}
