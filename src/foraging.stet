// A week of foraging: where each bear goes, and what it finds there.
part of valley

// What adds to a place's disturbance.
const bins_bustle = 30
const orchard_bustle = 26
const per_rival = 10
const at_the_post = 60
const near_the_post = 25

// How far from the post the warden's lantern and dog still unsettle a bear.
const watch_range = 13

// A wandering bear smells each place at random, up to this strongly.
const strongest_scent = 45

// Each of these happens one time in so many.
const wanders_when_fed = 12
const wanders_when_hungry = 3
const worn_gives_way = 3
const shut_out_does_damage = 4

pub type Outcome = fed(Meal) | shut_out | picked_bare | caught

// What led a bear to a place. One that wanders goes by scent.
pub type Guide = memory | scent

// A cub's visit has the same start, place, guide and outcome as its mother's.
pub data Visit {
  bear: BearId,
  from: Point,
  place: Place,
  guide: Guide,
  outcome: Outcome,
  is_cub: Bool,
}

fn Valley.play_week(edit self, week: Week) {
  require @season is not :over
  claim @year == old @year and @season == :awake(week)

  // These are in the order of promises.stet.
  claim credits_new_habits(old self, self)
  claim fades_only_by_failure(old @lore, @lore, @visits)
  claim every visit in @visits { leaves_its_mark(old self, self, visit) }
  claim absent_bears_gain_nothing(old self, self)
  claim memory_leads_to_the_best(old self, week, @visits)
  claim cubs_go_with_mothers(old self, @visits)
  claim sound_barriers_hold(old @warden, @visits)
  claim wears_only_by_shutting_out(old @warden, @warden, @visits)
  claim only_the_trap_catches(old @warden, @warden, @visits)
  claim the_trap_waits(old @warden, @warden, @visits)
  claim every visit in @visits { heeds_the_wanted(old self, visit) }

  // It follows from this that nobody is caught twice, and that the pass keeps its bears.
  claim every visit in @visits { heeds_past_catches(old self, visit) }

  @season = :awake(week)
  @visits.clear()

  order = @foragers()
  for turn, id in order {
    invariant has_same_families(old self, self)
    invariant every visit in @visits { leaves_its_mark(old self, self, visit) }
    invariant absent_bears_gain_nothing(old self, self)
    invariant cubs_go_with_mothers(old self, @visits) and credits_new_habits(old self, self)
    invariant memory_leads_to_the_best(old self, week, @visits)
    invariant every visit in @visits { heeds_past_catches(old self, visit) }
    invariant only_the_trap_catches(old @warden, @warden, @visits)
    invariant the_trap_waits(old @warden, @warden, @visits)
    invariant every visit in @visits { heeds_the_wanted(old self, visit) }
    invariant if families_are_whole(old self) { families_are_whole(self) }

    // Each family has one turn. So no later turn undoes a visit's mark, and a family that's still
    // to go is as it was when the week began.
    invariant every visit in @visits {
      every later in turn..order.size { leader(old self, visit.bear) != order[later] }
    }

    invariant every other: BearId {
      every later in turn..order.size {
        if leader(old self, other) == order[later] { is_untouched(old self, self, other) }
      }
    }

    if @is_out_for_the_year(id) {
      @skip_visit(id, bears.meal_over_the_pass)
    } else if @destination(id, week) is some((place, guide)) {
      @visit(id, place, guide)
    } else {
      @skip_visit(id, none)
    }
  }

  // Damage waits until the week is over, so that what the warden saw as sound holds all week.
  for visit in @visits {
    invariant wears_only_by_shutting_out(old @warden, @warden, @visits)

    if visit.outcome is :shut_out and not visit.is_cub and @rng.below(shut_out_does_damage) == 0 {
      @warden.wear(visit.place)
    }
  }
}

// Returns the grown bears, which each lead a family. The eldest go first, so it's the young that
// find the berries gone.
fn Valley.foragers(self) -> List<BearId> {
  claim every id in result { is_grown(self, id) }
  claim every a in 0..result.size {
    every b in 0..a { result[b] != result[a] }
  }

  @residents().filter(id => not @bears[id].is_cub(@year)).sorted_by(id => @bears[id].born)
}

fn Valley.destination(edit self, id: BearId, week: Week) -> (Place, Guide)? {
  claim if result is some((place, :memory)) { is_best_choice(old self, id, place, week, @visits) }

  odds = if @bears[id].is_hungry(week) { wanders_when_hungry } else { wanders_when_fed }
  is_restless = @rng.below(odds) == 0
  if not is_restless and choice.pick(@prospects(id, week, @visits)) is some(place) {
    return (place, :memory)
  }

  var scents = List<Prospect>()
  for place in Place.all {
    if not @is_worth_a_look(id, place, week) { continue }
    scent = @rng.below(strongest_scent + 1)
    scents.push(@prospect(id, place, scent, week, @visits))
  }

  (try choice.pick(scents), :scent)
}

// Returns the remembered places that the bear would weigh, if it went after the `earlier` visits.
pub fn Valley.prospects(self, id: BearId, week: Week, earlier: [Visit]) -> List<Prospect> {
  require id < @bears.size
  claim every weighed in result {
    may_visit(self, @bears[id], weighed.place, week)
      and weighed.reward == lore.memory(@lore, id, weighed.place)
      and weighed.distance + weighed.disturbance
        == trouble(self, @bears[id], weighed.place, week, earlier)
  }

  claim every place: Place {
    if lore.memory(@lore, id, place) > 0 and may_visit(self, @bears[id], place, week) {
      any weighed in result { weighed.place == place }
    }
  }

  @lore.habits
    .filter(habit => habit.bear == id and habit.is_remembered())
    .filter(habit => @is_worth_a_look(id, habit.place, week))
    .map(habit => @prospect(id, habit.place, habit.reward, week, earlier))
}

// Bears know the seasons, and move on each week.
fn Valley.is_worth_a_look(self, id: BearId, place: Place, week: Week) -> Bool {
  @has_food(place, week) and @bears[id].place != place
}

pub fn Valley.has_food(self, place: Place, week: Week) -> Bool {
  food.is_in_season(place.kind, week)
    and (place.kind is not :clearing or @warden.has_bushes_in_fruit(place, @year))
}

fn Valley.prospect(
  self,
  id: BearId,
  place: Place,
  reward: lore.Reward,
  week: Week,
  earlier: [Visit],
) -> Prospect {
  bear = @bears[id]
  rivals = earlier.count(visit => visit.place == place and not visit.is_cub)
  bustle = @human_disturbance(place)
  Prospect {
    place,
    reward,
    distance: places.distance(bear.point(), place.point()) / 2,
    // Hunger makes a bear bolder with people.
    disturbance: per_rival * rivals + if bear.is_hungry(week) { bustle / 2 } else { bustle },
  }
}

pub fn Valley.human_disturbance(self, place: Place) -> Size {
  bustle = match place.kind {
    :bins => bins_bustle
    :orchard => orchard_bustle
    :meadow | :berries | :pines | :clearing => 0
  }

  post = @warden.post else return bustle
  if post == place { return bustle + at_the_post }
  is_near = places.distance(post.point(), place.point()) <= watch_range
  if is_near { bustle + near_the_post } else { bustle }
}

// Returns the cubs that follow this bear.
pub fn Valley.cubs(self, id: BearId) -> List<BearId> {
  claim every cub in result { leader(self, cub) == id and @bears[cub].born == @year }
  claim every cub in 0..@bears.size {
    if leader(self, cub) == id and @bears[cub].born == @year and @bears[cub].fate is none {
      result.has(cub)
    }
  }

  claim every a in 0..result.size {
    every b in 0..a { result[b] != result[a] }
  }

  @residents().filter(cub => @lore.mothers[cub] == id and @bears[cub].is_cub(@year))
}

// The family makes no visit this week. It rests with no meal, or else it's fed over the pass.
fn Valley.skip_visit(edit self, id: BearId, meal: Meal?) {
  claim if meal is none
      or (meal == bears.meal_over_the_pass
        and is_grown(old self, id)
        and is_out_for_the_year(old self, id)) {
    every other in 0..@bears.size { gains_nothing(old self, self, other) }
  }

  claim has_same_families(old self, self)
  claim if is_grown(old self, id) and families_are_whole(old self) { families_are_whole(self) }
  claim every other: BearId {
    other == id or leader(old self, other) == id or is_untouched(old self, self, other)
  }

  family = [id] + @cubs(id)
  for done, member in family {
    invariant every other in 0..@bears.size {
      family[..done].has(other) or @bears[other] == (old @bears)[other]
    }

    invariant every other in 0..@bears.size {
      if family[..done].has(other) { @bears[other].place is none }
    }

    invariant has_same_families(old self, self) and every other in 0..@bears.size {
      @bears[other].caught == (old @bears)[other].caught
        and @bears[other].fate == (old @bears)[other].fate
    }

    @bears[member].place = none
    @bears[member].live_a_week(meal)
  }
}

// Takes a bear and her cubs to a place, and settles all that comes of it.
fn Valley.visit(edit self, id: BearId, place: Place, guide: Guide) {
  claim (old @visits).size <= @visits.size and @visits[..(old @visits).size] == old @visits
  claim fades_only_by_failure(old @lore, @lore, @visits)
  claim if sound_barriers_hold(@warden, old @visits) { sound_barriers_hold(@warden, @visits) }
  claim has_same_families(old self, self)
  claim if is_grown(old self, id) and families_are_whole(old self) { families_are_whole(self) }

  // Only this family changes, and each of them that does has a visit on record.
  claim every other: BearId {
    other == id or leader(old self, other) == id or is_untouched(old self, self, other)
  }

  claim every other: BearId {
    is_untouched(old self, self, other) or any visit in @visits { visit.bear == other }
  }

  // The first new visit is this bear's, and the rest are her cubs'.
  claim @visits.get((old @visits).size) is some(first)
    and first.bear == id
    and first.place == place
    and first.guide == guide
    and (first.outcome is :caught)
      == ((old @warden).trap == place
        and (old @bears)[id].caught is none
        and ((old @warden).wanted is none or leads_the_wanted(old self, id)))
  claim every at in (old @visits).size + 1..@visits.size {
    @visits[at].is_cub
      and @visits[at].from == @visits[(old @visits).size].from
      and @visits[at].place == place
      and @visits[at].outcome == @visits[(old @visits).size].outcome
  }

  claim @warden.trap
    == if @visits[(old @visits).size].outcome is :caught { none } else { (old @warden).trap }
  claim @warden.wanted
    == if @visits[(old @visits).size].outcome is :caught { none } else { (old @warden).wanted }
  claim if leads_the_wanted(old self, id) {
    any at in (old @visits).size..@visits.size { @visits[at].bear == (old @warden).wanted }
  }

  claim if is_grown(old self, id) { credits_new_habits(old self, self) }
  claim if is_grown(old self, id) {
    every at in (old @visits).size..@visits.size {
      leader(old self, @visits[at].bear) == id and leaves_its_mark(old self, self, @visits[at])
    }
  }

  cubs = @cubs(id)
  outcome: Outcome = if @springs_trap(id, cubs, place) { :caught } else { @try_for_food(place) }
  @move_family(id, cubs, place, guide, outcome)
  match outcome {
    :caught => @record_catch(id, place, cubs.size)
    :shut_out => @note(:shut_out(id, place))
    :picked_bare => {}
    :fed(meal) => {
      lesson = @lore.eat(id, place, meal, @today())
      if place.kind.is_village { @count_raid(id, place, lesson) }
      @teach_cubs(cubs, lesson, meal)
    }
  }
}

// The cubs set off from where their mother does, and fare as she does.
fn Valley.move_family(
  edit self,
  id: BearId,
  cubs: [BearId],
  place: Place,
  guide: Guide,
  outcome: Outcome,
) {
  proved require are_her_cubs(self, id, cubs)
  claim have_arrived(old self, self, id, cubs, place, guide, outcome)
  claim fades_only_by_failure(old @lore, @lore, @visits)
  claim if is_grown(old self, id) and families_are_whole(old self) { families_are_whole(self) }

  from = @bears[id].point()
  @arrive(id, from, place, guide, outcome)
  for done, cub in cubs {
    invariant have_arrived(old self, self, id, cubs[..done], place, guide, outcome)
    invariant @visits[(old @visits).size].from == from

    @arrive(cub, from, place, guide, outcome)
  }
}

// A catch uses up the trap, and any wanted bear is among those that were caught.
fn Valley.record_catch(edit self, id: BearId, place: Place, cubs: Size) {
  @warden.take_up_trap()
  @warden.wanted = none
  @note(:caught(id, place, cubs))
}

// A raid counts against the mother, and not her cubs.
fn Valley.count_raid(edit self, id: BearId, place: Place, habit: HabitId) {
  @bears[id].raids += 1
  @note(:raid(habit, @warden.protection(place)))
  if @bears[id].raids == bears.fatal_raids { @note(:condemned(id)) }
}

// `lesson` is their mother's habit at the place where they've all just eaten.
fn Valley.teach_cubs(edit self, cubs: [BearId], lesson: HabitId, meal: Meal) {
  claim have_learned(old self, self, cubs, lesson)

  place = @lore.habits[lesson].place
  for cub in cubs {
    next = @lore.habits.size
    @lore.teach(cub, lesson, meal, @today())
    is_new = @lore.habits.size > next
    if is_new and place.kind.is_village { @note(:taught(next)) }
  }
}

// A family is caught whole or not at all. So a wanted cub takes its mother with it, unless she's
// trap-wise.
fn Valley.springs_trap(self, id: BearId, cubs: [BearId], place: Place) -> Bool {
  if @warden.trap != place or @bears[id].is_trap_wise() { return false }
  wanted = @warden.wanted else return true
  wanted == id or cubs.has(wanted)
}

fn Valley.try_for_food(edit self, place: Place) -> Outcome {
  gets_in = match @warden.protection(place) {
    :open => true
    :worn => @rng.below(worn_gives_way) == 0
    :sound => false
  }

  if not gets_in { return :shut_out }
  spread = food.spread(place.kind, @crops[@year])
  eaten =
    @visits.count(visit => visit.place == place and visit.outcome is :fed(_) and not visit.is_cub)
  if eaten < spread.portions { :fed(spread.meal) } else { :picked_bare }
}

// Moves one bear to a place, where it eats, goes without or is caught.
fn Valley.arrive(edit self, id: BearId, from: Point, place: Place, guide: Guide, outcome: Outcome) {
  claim @visits.size == (old @visits).size + 1 and @visits[..(old @visits).size] == old @visits
  claim @visits.last() is some(last)
    and last.bear == id
    and last.from == from
    and last.place == place
    and last.guide == guide
    and last.outcome == outcome
    and last.is_cub == (@bears[id].born == @year)
  claim fades_only_by_failure(old @lore, @lore, @visits)
  claim has_same_families(old self, self)
    and leaves_its_mark(old self, self, @visits[@visits.size - 1])
  claim every other: BearId { other == id or is_untouched(old self, self, other) }
  claim @lore.habits.size == (old @lore).habits.size

  today = @today()
  edit bear = @bears[id]
  @visits.push(Visit { bear: id, from, place, guide, outcome, is_cub: bear.is_cub(@year) })
  bear.place = place
  if outcome is :fed(meal) { return bear.live_a_week(meal) }

  if outcome is :caught { bear.caught = today }
  bear.live_a_week(none)
  habit = @lore.recall(id, place) else return
  @lore.go_hungry(id, place)
  if place.kind.is_village and not @lore.habits[habit].is_remembered() { @note(:forgot(habit)) }
}
