// What the journal adds up to.
import ./calendar { Year }
import ./lore { HabitId }
import ./valley { Entry, Valley }
import ./warden { Protection }

pub data Tally {
  raids: Size = 0,
  born: Size = 0,
  shot: Size = 0,
  starved: Size = 0,
  moved: Size = 0,
}

fn tally(entries: [Entry]) -> Tally {
  Tally {
    raids: entries.count(entry => entry.event is :raid(_, _)),
    born: entries.count(entry => entry.event is :born(_)),
    shot: entries.count(entry => entry.event is :gone(_, :shot)),
    starved: entries.count(entry => entry.event is :gone(_, :starved)),
    moved: entries.count(entry => entry.event is :gone(_, :moved)),
  }
}

// The journal is in order of date.
fn entries_since(game: Valley, year: Int) -> [Entry] {
  game.journal[game.journal.partition_point(entry => entry.date.year < year)..]
}

pub fn year_entries(game: Valley, year: Year) -> [Entry] {
  later = entries_since(game, year)
  later[..later.partition_point(entry => entry.date.year == year)]
}

pub fn year_tally(game: Valley, year: Year) -> Tally { tally(year_entries(game, year)) }

// This leaves out the raid before the warden came.
pub fn total(game: Valley) -> Tally { tally(entries_since(game, 1)) }

// Returns the habit that began with this entry, if it's the raid on which a place was discovered.
pub fn first_meal(game: Valley, entry: Entry) -> HabitId? {
  :raid(id, _) = entry.event else return none
  habit = game.lore.habits[id]
  if habit.taught_by is none and habit.learned == entry.date { id } else { none }
}

// One habit's part in a story. `generation` is 0 for the finder, 1 for her cubs, and so on.
pub data Heir { habit: HabitId, generation: Size, raids: Size }

// All that came of one first meal in the village.
pub data Story {
  discovery: HabitId,
  // The state that the latch or fence was in that night.
  protection: Protection,
  // The finder is first, and each bear is followed by those that learned from her.
  heirs: List<Heir>,
  // How many of the valley's bears still have the habit.
  carriers: Size,
}

pub fn Story.raids(self) -> Int { @heirs.sum(heir => heir.raids) }

// Returns a story for each first meal. The habits that live on are first, and then the costliest.
pub fn stories(game: Valley) -> List<Story> {
  var raids = List.filled(game.lore.habits.size, 0), by_discovery = Map<HabitId, Story>()
  for entry in game.journal {
    :raid(id, protection) = entry.event else continue
    raids[id] += 1
    if first_meal(game, entry) is not none {
      by_discovery[id] = Story { discovery: id, protection, heirs: [], carriers: 0 }
    }
  }

  var lines = List<List<HabitId>>()
  for id, habit in game.lore.habits {
    if habit.place.kind.is_village { lines.push(game.lore.lineage(id).reversed()) }
  }

  for line in lines.sorted() {
    id = line[line.size - 1]
    edit story = by_discovery.get(line[0]) else panic("a discovery in the village is a raid")
    story.heirs.push(Heir { habit: id, generation: line.size - 1, raids: raids[id] })
    if game.is_carried(game.lore.habits[id]) { story.carriers += 1 }
  }

  by_discovery.values().sorted_by(story => (story.carriers == 0, -story.raids()))
}

// A bear that's shot or starves counts as this many raids.
pub const raids_per_loss = 25

// Likewise for one that settles over the pass.
pub const raids_per_move = 3

pub fn Tally.trouble(self) -> Int {
  @raids + raids_per_move * @moved + raids_per_loss * (@shot + @starved)
}

pub table Verdict | title: Str            | epilogue: Str {
  keeper          | "Keeper of the peace" | "There are children here who have only seen bears far off, among the berries."
  neighbor        | "A good neighbor"     | "There were bad summers, but the village and its bears are at ease."
  uneasy          | "An uneasy truce"     | "People still look out of the window before they take out the rubbish."
  overrun         | "Overrun"             | "The cubs here learn the way to the bins before the way to the berries."
}

pub table verdict(trouble: Int) -> Verdict {
  0..150   => :keeper
  150..350 => :neighbor
  350..900 => :uneasy
  else     => :overrun
}
