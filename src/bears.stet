// One bear's body and life. What it knows is in lore.stet.
import ./calendar { Date, Week, Year }
import ./lore { BearId, Meal }
import ./places { Place, Point }

// The valley holds one bear for each den.
pub const den_count = 12

pub const max_fat = 600
pub const winter_burn = 220
const weekly_burn = 12

// What a bear eats each week over the pass, which leaves it 8 fatter.
pub const meal_over_the_pass = weekly_burn + 8

// The village has a bear shot in the winter after it has made this many raids in its life,
// unless it settles over the pass.
pub const fatal_raids = 25

const breeding_age = 3
const breeding_fat = 100

// Names go round the alphabet, so that bears of the same time seldom share a letter on the map.
const names = [
  "Alder", "Bramble", "Clover", "Dusk", "Ember", "Fern", "Gorse", "Hazel", "Ivy", "Juniper",
  "Kestrel", "Linden", "Moss", "Nettle", "Olive", "Pebble", "Quince", "Rowan", "Sorrel", "Thistle",
  "Umber", "Vetch", "Willow", "Yarrow", "Aspen", "Burr", "Cinder", "Damson", "Elm", "Flint",
  "Garnet", "Heather", "Iris", "Jasper", "Kale", "Lichen", "Maple", "Nutmeg", "Ochre", "Poppy",
  "Quill", "Russet", "Sedge", "Tansy", "Una", "Violet", "Wren", "Yew",
]

pub type Den = Int where 0 <= it < den_count
pub type Fat = Int where 0 <= it <= max_fat

pub table Fate | label: Str | phrase: Str {
  old_age      | "died old" | "died of old age"
  starved      | "starved"  | "starved"
  shot         | "shot"     | "was shot"
  moved        | "moved"    | "has settled over the pass"
}

pub data Bear {
  is_female: Bool,
  // This is negative for a bear that was born well before the warden came.
  born: Int,
  den: Den,
  fat: Fat,
  // Where it went this week. It's none in winter, and if the bear rested or was over the pass.
  place: Place? = none,
  has_missed_meal: Bool = false,
  raids: Size = 0,
  // When the trap caught it.
  caught: Date? = none,
  // How it left the valley for good, if it has.
  fate: Fate? = none,
}

pub fn name(id: BearId) -> Text {
  (round, given) = (id / names.size, names[id % names.size])
  if round == 0 { given } else { "{given} {round + 1}" }
}

pub fn den_point(den: Den) -> Point { Point { x: 4 + 4 * den, y: 2 } }

// Returns where it sets off from next.
pub fn Bear.point(self) -> Point {
  if @place is some(place) { place.point() } else { den_point(@den) }
}

// A bear belongs to the valley until it dies, or until the winter in which it settles over the
// pass.
pub fn Bear.is_resident(self) -> Bool { @fate is none }

// A cub follows its mother for its first year.
pub fn Bear.is_cub(self, year: Year) -> Bool { @born == year }

pub fn Bear.is_trap_wise(self) -> Bool { @caught is not none }

pub fn Bear.was_caught_in(self, year: Year) -> Bool { @caught is some(date) and date.year == year }

// A bear of one or two doesn't come back from over the pass.
pub fn Bear.is_of_settling_age(self, year: Year) -> Bool { 1 <= year - @born <= 2 }

pub fn Bear.will_settle(self) -> Bool { @caught is some(date) and @is_of_settling_age(date.year) }

// Says whether it would have been shot, had it not been caught in time to settle.
pub fn Bear.is_spared(self) -> Bool { @raids >= fatal_raids and @will_settle() }

// A bear is hungry if it went without last week, or is behind on the fat that it needs for the
// winter.
pub fn Bear.is_hungry(self, week: Week) -> Bool {
  @has_missed_meal or @fat * (calendar.last_week + 1) < winter_burn * (week + 1)
}

// A bear can get only so fat or so thin, and none starves while it's awake.
pub fn Bear.live_a_week(edit self, meal: Meal?) {
  @fat = (@fat + (meal else 0) - weekly_burn).clamp(0, max_fat)
  @has_missed_meal = meal is none
}

// Returns what this winter would do to the bear, leaving aside old age.
pub fn Bear.peril(self) -> Fate? {
  if @will_settle() { return :moved }
  if @raids >= fatal_raids { return :shot }
  if @fat < winter_burn { :starved } else { none }
}

// This is asked after the winter's fat has been burned.
pub fn Bear.is_fit_to_breed(self, year: Year) -> Bool {
  @is_resident() and @is_female and year - @born >= breeding_age and @fat >= breeding_fat
}
