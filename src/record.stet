// What the journal adds up to.
import ./calendar { Year }
import ./lore { HabitId }
import ./valley { Entry, Valley }

pub data Tally { raids: Size = 0, born: Size = 0, shot: Size = 0, starved: Size = 0 }

fn tally(entries: [Entry]) -> Tally {
  Tally {
    raids: entries.count(entry => entry.event is :raid(_, _)),
    born: entries.count(entry => entry.event is :born(_)),
    shot: entries.count(entry => entry.event is :died(_, :shot)),
    starved: entries.count(entry => entry.event is :died(_, :starved)),
  }
}

// The journal is in order of date.
fn entries_since(game: Valley, year: Int) -> [Entry] {
  game.journal[game.journal.partition_point(entry => entry.date.year < year)..]
}

pub fn year_entries(game: Valley, year: Year) -> [Entry] {
  later = entries_since(game, year)
  later[..later.partition_point(entry => entry.date.year == year)]
}

pub fn year_tally(game: Valley, year: Year) -> Tally { tally(year_entries(game, year)) }

// This leaves out the raid before the warden came.
pub fn total(game: Valley) -> Tally { tally(entries_since(game, 1)) }

// Returns the habit that began with this entry, if it's the raid on which a place was discovered.
pub fn first_meal(game: Valley, entry: Entry) -> HabitId? {
  :raid(id, _) = entry.event else return none
  habit = game.lore.habits[id]
  if habit.taught_by is none and habit.learned == entry.date { id } else { none }
}
