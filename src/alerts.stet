// The events that stop time, since the warden may want to act on them at once, and how they rank.
import ./lore { HabitId }
import ./places { Place }
import ./record
import ./valley { Entry, Valley }

pub type Alert = first_meal(HabitId) | caught(Place, Entry) | condemned

// The least urgent lines are the first to be pushed out of the news.
pub type Urgency = routine | warning | headline

pub table urgency(alert: Alert) -> Urgency {
  :first_meal(_) or :caught(_, _) => :headline
  :condemned                      => :warning
}

// There's only one notice, and the lowest number gets it. A new habit is easiest to break at once.
table rank_for_notice(alert: Alert) -> Int {
  :first_meal(_) => 1
  :caught(_, _)  => 2
  :condemned     => 3
}

pub fn raised_by(game: Valley, entry: Entry) -> Alert? {
  match entry.event {
    :raid(_, _) => :first_meal(try record.first_meal(game, entry))
    :caught(_, place, _) => :caught(place, entry)
    :condemned(_) => :condemned
    else => none
  }
}

// Returns the alert that a week with these entries stops for. The earlier one wins a tie.
pub fn most_pressing(game: Valley, entries: [Entry]) -> Alert? {
  entries.filter_map(entry => raised_by(game, entry)).min_by(alert => rank_for_notice(alert))
}
