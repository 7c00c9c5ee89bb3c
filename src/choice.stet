// How a bear picks among the places that it remembers or smells.
import ./lore { Reward }
import ./places { Place }

// A place that a bear is thinking about. The three amounts are on one scale. For a wandering
// bear, the reward is the place's scent.
pub data Prospect { place: Place, reward: Reward, distance: Size, disturbance: Size }

pub fn Prospect.appeal(self) -> Int { Int(@reward) - @distance - @disturbance }

// Returns the most appealing place, or none if no place is worth the trouble. The earlier one wins
// a tie.
pub fn pick(prospects: [Prospect]) -> Place? {
  claim (result is none) == prospects.all(each => each.reward <= each.distance + each.disturbance)
  claim if result is some(place) {
    any best in prospects {
      best.place == place and every other in prospects {
        best.reward - best.distance - best.disturbance
          >= other.reward - other.distance - other.disturbance
      }
    }
  }

  best = try prospects.max_by(prospect => prospect.appeal())
  if best.appeal() > 0 { best.place } else { none }
}
