// The warden's money, what it has built, its watch and its trap.
import ./calendar { Year }
import ./lore { BearId }
import ./places { Place }

pub const yearly_grant = 65
pub const planting_price = 36
pub const trap_price = 10

pub const like_new = 6

// A latch or a fence that's in a worse condition than this may give way.
pub const least_sound = 3

// The condition of a latch or a fence. At 0, there isn't one.
pub type Condition = Int where 0 <= it <= like_new
pub type Protection = open | worn | sound

pub type Job = latch | fence | mend | plant
pub data Quote { job: Job, price: Size }

pub table Refusal | message: Str {
  wild            | "This place is wild, and needs nothing from you."
  already_new     | "That's as good as new."
  already_planted | "That's planted already."
  too_late        | "Berries planted now would never bear."
  not_winter      | "Berries can only be planted in winter."
  too_dear        | "You can't afford that."
  nothing_built   | "There's no latch or fence here to sell."
  not_village     | "The trap belongs in the village."
}

pub type Warden {
  pub readonly purse: Int = 0,
  pub readonly conditions: Map<Place, Condition> = Map(),
  pub readonly plantings: Map<Place, Year> = Map(),
  // Where the warden stands watch.
  pub post: Place? = none,
  // Where the trap is set.
  pub readonly trap: Place? = none,
  // The bear that the trap is saved for, whether or not it's set.
  pub wanted: BearId? = none,
}
  claim @purse >= 0
  // Nobody pays for bushes that won't bear by the twentieth year.
  claim every place: Place {
    if @plantings.get(place) is some(planted) { planted < 20 }
  }
  claim if @trap is some(place) { place.kind is :bins | :orchard }
  claim every method except [start_year, sell] { @purse <= old @purse }

// Work at one place changes no other, and leaves the watch, the trap and the wanted bear.
spec fn leaves_the_rest(was: Warden, now: Warden, place: Place) -> Bool {
  now.post == was.post
    and now.trap == was.trap
    and now.wanted == was.wanted
    and every other: Place {
      other == place
        or (now.condition(other) == was.condition(other)
          and now.plantings.get(other) == was.plantings.get(other))
    }
}

pub fn Warden.new() -> Warden { Warden {} }

pub fn Warden.condition(self, place: Place) -> Condition { @conditions.get(place) else 0 }

pub fn Warden.protection(self, place: Place) -> Protection {
  // What the player is shown as sound is what a week's claims say will hold.
  claim (result is :sound) == (@condition(place) >= 3)

  condition = @condition(place)
  if condition == 0 { :open } else if condition < least_sound { :worn } else { :sound }
}

// Bushes take a year to bear fruit.
pub fn Warden.has_bushes_in_fruit(self, place: Place, year: Year) -> Bool {
  @plantings.get(place) is some(planted) and planted < year
}

pub fn is_too_late_to_plant(year: Year) -> Bool { year == calendar.last_year }

// What one point of condition costs in winter.
fn rate(place: Place) -> Int {
  if place.kind is :orchard { 8 } else { 4 }
}

// Returns the job that this place needs, whether or not the warden can afford it.
pub fn Warden.quote(self, place: Place, year: Year, is_winter: Bool) -> Quote {
  // Berries are on offer in every winter but the last.
  claim if place.kind is :clearing {
    succeeds == (is_winter and year < 20 and not @plantings.has(place))
  }

  if place.kind is :clearing {
    if @plantings.has(place) { fail Refusal.already_planted }
    if is_too_late_to_plant(year) { fail Refusal.too_late }
    if not is_winter { fail Refusal.not_winter }
    return Quote { job: :plant, price: planting_price }
  }

  if not place.kind.is_village { fail Refusal.wild }
  condition = @condition(place)
  if condition == like_new { fail Refusal.already_new }

  job: Job = if condition > 0 { :mend } else if place.kind is :orchard { :fence } else { :latch }
  price = (like_new - condition) * rate(place)

  // Hands are scarce once the snow has gone.
  Quote { job, price: if is_winter { price } else { price + price / 2 } }
}

pub fn Warden.build(edit self, place: Place, year: Year, is_winter: Bool) -> Quote {
  claim if fails { identical(self, old self) }
  claim if succeeds {
    result == (old self).quote(place, year, is_winter) and @purse == old @purse - result.price
  }

  // A clearing gets bushes, anywhere else gets a barrier, and neither gets both.
  claim if succeeds and place.kind is :clearing {
    @plantings.get(place) == year and identical(@conditions, old @conditions)
  }

  claim if succeeds and place.kind is not :clearing {
    @condition(place) == like_new and identical(@plantings, old @plantings)
  }

  claim leaves_the_rest(old self, self, place)

  quote = @quote(place, year, is_winter)
  if quote.price > @purse { fail Refusal.too_dear }
  @purse -= quote.price
  if quote.job is :plant { @plantings[place] = year } else { @conditions[place] = like_new }
  quote
}

pub fn Warden.resale_price(self, place: Place) -> Size { @condition(place) * rate(place) / 2 }

// Takes down a latch or a fence, and returns what it sold for.
pub fn Warden.sell(edit self, place: Place) -> Size {
  claim fails == ((old self).condition(place) == 0)
  claim if fails { identical(self, old self) }
  claim if succeeds { @purse == old @purse + result and @condition(place) == 0 }
  claim leaves_the_rest(old self, self, place)

  if @condition(place) == 0 { fail Refusal.nothing_built }
  price = @resale_price(place)
  @purse += price
  @conditions[place] = 0
  price
}

// There's only one trap, so this moves it from wherever it stood.
pub fn Warden.set_trap(edit self, place: Place) {
  claim succeeds == (place.kind is :bins | :orchard and old @purse >= 10)
  claim if fails { identical(self, old self) } else { @trap == place and @purse == old @purse - 10 }
  claim identical(@conditions, old @conditions) and identical(@plantings, old @plantings)

  if not place.kind.is_village { fail Refusal.not_village }
  if trap_price > @purse { fail Refusal.too_dear }
  @purse -= trap_price
  @trap = place
}

pub fn Warden.take_up_trap(edit self) { @trap = none }

pub fn Warden.wear(edit self, place: Place) {
  claim @purse == old @purse

  if @condition(place) > 0 { @conditions[place] = @condition(place) - 1 }
}

// The frost wears everything, and the grant comes in.
pub fn Warden.start_year(edit self) {
  claim @purse == old @purse + yearly_grant

  for place in Place.all { @wear(place) }
  @purse += yearly_grant
}
