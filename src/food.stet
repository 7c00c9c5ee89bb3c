// What there is to eat, and when.
import random { Rng }
import ./calendar { Week }
import ./lore { Meal }
import ./places { Kind }

// What a place offers in one week. A portion feeds one bear, along with any cubs that she has.
pub data Spread { meal: Meal, portions: Size }

// `years` is how many of a game's twenty years have that berry crop.
pub table Crop | meal: Meal | portions: Size | years: Size {
  failed       | 18         | 1              | 3
  poor         | 22         | 2              | 4
  fair         | 30         | 3              | 6
  good         | 33         | 4              | 4
  bumper       | 36         | 5              | 3
}

// Returns the crop of each year from 0 to the last. Every game has the same crops in a different
// order, and begins with a fair one.
pub fn deal_crops(edit rng: Rng) -> List<Crop> {
  var later = Crop.all.flat_map(crop => {
    List.filled(if crop is :fair { crop.years - 1 } else { crop.years }, crop)
  })

  rng.shuffle(edit later)

  first: List<Crop> = [:fair, :fair]
  first + later
}

pub table season(kind: Kind) -> (Week, Week) {
  :meadow               => (0, 10)
  :berries or :clearing => (9, 23)
  :pines                => (22, 27)
  :orchard              => (16, 27)
  :bins                 => (0, 27)
}

pub fn is_in_season(kind: Kind, week: Week) -> Bool {
  (first, last) = season(kind)
  first <= week <= last
}

// Returns what a place offers while it's in season.
pub fn spread(kind: Kind, crop: Crop) -> Spread {
  match kind {
    :meadow => Spread { meal: 22, portions: 4 }
    :berries => Spread { meal: crop.meal, portions: crop.portions }
    // The warden waters the planted bushes, so they bear in any year.
    :clearing => Spread { meal: 30, portions: 3 }
    :pines => Spread { meal: 32, portions: 5 }
    :orchard => Spread { meal: 44, portions: 3 }
    :bins => Spread { meal: 50, portions: 2 }
  }
}
