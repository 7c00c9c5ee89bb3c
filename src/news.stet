// The journal, put into words.
import extra/tui { Run }
import ./alerts { Urgency }
import ./bears
import ./calendar { Week }
import ./food
import ./lore { HabitId }
import ./places { Place }
import ./record
import ./styles
import ./valley { Entry, Valley }
import ./warden { Protection }
import ./words

// The warden is warned about a bear with this many raids.
const worrying_raids = 15

// Says what state a place was in when a bear got its first meal there.
pub fn way_in(place: Place, protection: Protection) -> Text {
  if protection is :open {
    "with no {words.barrier(place)}"
  } else {
    "behind a worn {words.barrier(place)}"
  }
}

fn bear_and_place(game: Valley, id: HabitId) -> (Text, Str) {
  habit = game.lore.habits[id]
  (bears.name(habit.bear), habit.place.title)
}

fn mother_name(game: Valley, cub: lore.BearId) -> Text {
  bears.name(game.lore.mothers[cub] else panic("a cub has a mother"))
}

pub fn describe(game: Valley, entry: Entry) -> Run {
  (text, style) = match entry.event {
    :raid(id, protection) => {
      (bear, title) = bear_and_place(game, id)
      place = game.lore.habits[id].place
      if record.first_meal(game, entry) is not none {
        ("A first meal! {bear} found {title} {way_in(place, protection)}.", styles.alarm)
      } else if protection is :worn {
        ("{bear} forced the worn {words.barrier(place)} at {title}.", styles.trouble)
      } else {
        ("{bear} raided {title}.", styles.trouble)
      }
    }
    :taught(id) => {
      (cub, title) = bear_and_place(game, id)
      (
        "{mother_name(game, game.lore.habits[id].bear)} taught her cub {cub} to raid {title}.",
        styles.warning,
      )
    }
    :forgot(id) => {
      (bear, title) = bear_and_place(game, id)
      ("{bear} has given up on {title}.", styles.good)
    }
    :shut_out(id, place) => ("{bears.name(id)} was shut out of {place.title}.", styles.plain)
    :caught(id, place, cubs) => {
      family = if cubs == 0 { "" } else { ", with {cubs.with_noun("cub", "cubs")}" }
      reprieve = if game.bears[id].is_spared() { ", and won't be shot" } else { "" }
      ("{bears.name(id)} was caught at {place.title}{family}{reprieve}.", styles.good)
    }
    :condemned(id) => (
      "That's {bears.fatal_raids} raids. The village will have {bears.name(id)} shot this winter.",
      styles.alarm,
    )
    :born(id) => ("{bears.name(id)} was born to {mother_name(game, id)}.", styles.good)
    :arrived(id) => ("{bears.name(id)} came over the pass.", styles.plain)
    :gone(id, fate) => (
      "{bears.name(id)} {fate.phrase}.",
      if fate is :old_age | :moved { styles.plain } else { styles.trouble },
    )
  }

  Run { text, style }
}

// An alert is urgent for its own week, so that the rest of that week can't push it out.
fn urgency(game: Valley, entry: Entry) -> Urgency {
  if game.season != :awake(entry.date.week) { return :routine }
  if alerts.raised_by(game, entry) is some(alert) { alerts.urgency(alert) } else { :routine }
}

// Returns the year's latest lines, with the oldest first. Once there are `count`, each new line
// pushes out the oldest of the least urgent, which may be itself.
pub fn latest(game: Valley, count: Size) -> List<List<Run>> {
  var kept = List<Entry>()
  for entry in record.year_entries(game, game.year) {
    if entry.event is :born(_) | :arrived(_) { continue }
    kept.push(entry)
    if kept.size > count and kept.find_min_by(each => Int(urgency(game, each))) is some(at) {
      _ = kept.remove(at)
    }
  }

  lines = kept.map(entry => dated(entry.date.week, describe(game, entry)))
  if lines.size == count { return lines }

  opening = Run { text: "The bears are awake. {outlook(game.crops[game.year])}" }
  [dated(0, opening)] + lines
}

fn dated(week: Week, take line: Run) -> List<Run> {
  [Run { text: "{calendar.month(week)[..3]} {week % 4 + 1} ", style: styles.muted }, line]
}

table outlook(crop: food.Crop) -> Str {
  :failed => "Frost killed the blossom, and berries will fail."
  :poor   => "The blossom is thin, and berries will be scarce."
  :fair   => "There should be berries enough."
  :good   => "The blossom promises a good berry year."
  :bumper => "The slopes are white with berry blossom."
}

// Returns a paragraph on what the warden has to plan around, with the most urgent part first.
pub fn winter_report(game: Valley) -> List<Run> {
  var sentences = List<Run>()
  last_year = record.year_entries(game, game.year - 1)
  if game.year == 1 {
    first = game.lore.habits[
      record.first_meal(game, last_year[0]) else panic("a game begins with a raid")
    ]
    sentences.push(Run {
      text: "Last autumn {bears.name(first.bear)} got into {first.place.title}, and she'll remember.",
      style: styles.trouble,
    })

    sentences.push(Run {
      text: "Only failed visits will cure her, and any cub of hers will learn from her.",
    })
  } else {
    raids = record.year_tally(game, game.year - 1).raids
    sentences.push(Run { text: "Last year had {raids.with_noun("raid", "raids")}." })
  }

  sentences.push(Run { text: "The village grants you ${warden.yearly_grant}." })
  for id in game.residents() {
    raids = game.bears[id].raids
    if raids < worrying_raids { continue }
    text = "{bears.name(id)} is {(bears.fatal_raids - raids).with_noun("raid", "raids")} from being shot."
    sentences.push(Run { text, style: styles.alarm })
  }

  worn =
    Place.all.filter(place => game.warden.protection(place) is :worn).map(place => "{place.label}")
  if not worn.is_empty() {
    sentences.push(Run { text: "Worn: {worn.join(", ")}.", style: styles.warning })
  }

  losses = last_year.filter(entry => entry.event is :gone(_, _))
  for entry in losses + record.year_entries(game, game.year) {
    sentences.push(describe(game, entry))
  }

  sentences.map(sentence => Run { ..sentence, text: "{sentence.text} " })
}
