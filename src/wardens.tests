// Simple ways to play a whole game, for other tests to use.
import ./lore { Habit }
import ./places { Place }
import ./valley { Valley }

pub type Strategy = idle | barriers_only | berries_only | balanced | trapper | stalker

// Spends what it can on the places in the village that most need it.
fn protect(edit game: Valley, is_thorough: Bool) {
  village = Place.all.filter(place => place.kind.is_village).sorted_by(place => -pull(game, place))
  for place in village {
    is_due = game.warden.protection(place) is not :sound and (is_thorough or pull(game, place) > 0)
    if is_due {
      _ = game.build(place) catch _ { continue }
    }
  }
}

// These wardens pay no heed to a bear that's over the pass.
fn threats(game: Valley, place: Place) -> List<Habit> {
  game.regulars(place).filter(habit => not game.is_away_this_week(habit.bear))
}

// Returns how strongly the bears in the valley remember this place.
fn pull(game: Valley, place: Place) -> Int { threats(game, place).sum(habit => Int(habit.reward)) }

fn plant(edit game: Valley) {
  for place in Place.all {
    if place.kind is :clearing {
      _ = game.build(place) catch _ { continue }
    }
  }
}

// Picks the place that's known to the most bears that could be caught.
fn set_trap(edit game: Valley) {
  busiest = Place.all.filter(place => place.kind.is_village).max_by(place => {
    threats(game, place).count(habit => not game.bears[habit.bear].is_trap_wise())
  }) else panic("no village")

  game.toggle_trap(busiest) catch _ {}
}

// Wants each bear that knows the village in turn, cubs and the trap-wise too, and keeps the trap at
// the place that it remembers best.
fn stalk(edit game: Valley) {
  habits = game.lore.habits.filter(habit => habit.place.kind.is_village and game.is_carried(habit))
  if habits.is_empty() or game.today().week % 7 != 0 { return }
  id = habits[game.journal.size % habits.size].bear
  favorite = habits.filter(habit => habit.bear == id).max_by(habit => habit.reward)?.place
  game.want(id)
  if favorite is some(place) and game.warden.trap != place {
    game.toggle_trap(place) catch _ {}
  }
}

pub fn take_turn(edit game: Valley, strategy: Strategy) {
  is_winter = game.season is :winter
  match strategy {
    :idle => {}
    :barriers_only => protect(edit game, is_winter)
    :berries_only => plant(edit game)
    :balanced => {
      protect(edit game, false)
      plant(edit game)
      if is_winter and game.warden.plantings.size >= 2 { protect(edit game, true) }
      exposed = Place.all.filter(place => {
        place.kind.is_village and game.warden.protection(place) is not :sound
      })

      game.stand_watch(exposed.max_by(place => pull(game, place)))
    }
    // It builds only every other winter, so only some of its catches are at barriers.
    :trapper => {
      if is_winter and game.year % 2 == 0 { protect(edit game, false) }
      if game.warden.trap is none { set_trap(edit game) }
    }
    :stalker => stalk(edit game)
  }
}

// Plays until the winter that begins that year, or to the end.
pub fn play(seed: u32, strategy: Strategy, until_year: Int? = none) -> Valley {
  var game = Valley.new(seed)
  while game.season is not :over and game.year != until_year {
    take_turn(edit game, strategy)
    game.advance()
  }

  game
}
