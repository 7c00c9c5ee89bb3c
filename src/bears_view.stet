// The page that shows what each bear knows, and how it will weigh that next week.
import extra/term_ui as ui
import extra/tui { Run }
import ./app { App }
import ./bears
import ./calendar { Week }
import ./choice { Prospect }
import ./lore { BearId, HabitId }
import ./places { Place }
import ./styles
import ./valley { Valley }
import ./wanted
import ./words

pub fn show(edit state: App) {
  living = state.game.living()
  was = living.find_where(id => id == state.followed) else 0
  ui.row(height: :fill, () => {
    ui.panel("Bears", width: :fixed(26), () => {
      ui.label("Name      Fat     Raids", style: styles.muted)
      now = ui.list("bears", living.size, was, at => bear_line(state.game, living[at]))
      if now != was { state.followed = living[now] }
    })

    ui.panel("What it knows", width: :fill, padding: (1, 0), () => {
      id = living.get(was) else return ui.label("No bears are left.")
      ui.component("{id}", () => ui.scroll("knowledge", () => describe(state.game, id)))
    })
  })

  var keys: List<(Text, Text)> = [("↑↓", "pick a bear"), ("Tab", "scroll its places")]
  if state.game.season is not :over and living.get(was) is some(id) {
    keys.push(("c", if state.game.warden.wanted == id { "call it off" } else { "want it" }))
    if ui.is_pressed(:char('c')) { state.toggle_wanted(id) }
  }

  styles.key_line(keys + [("Esc", "back")])
}

fn bear_line(game: Valley, id: BearId) {
  bear = game.bears[id]
  is_hungry = week_ahead(game) is some(week) and bear.is_hungry(week)
  is_raider = known_habits(game, id).any(habit => game.lore.habits[habit].place.kind.is_village)
  ui.styled_text(
    [
      Run {
        text: bears.name(id).pad_end(10),
        style: if is_raider { styles.trouble } else { styles.plain },
      },
      Run {
        text: words.bar(bear.fat, bears.max_fat, 9),
        style: if is_hungry { styles.warning } else { styles.good },
      },
      Run { text: words.number(bear.raids, 4) },
    ],
    wraps: false,
  )
}

// This page doesn't look past a winter, which changes every bear's fat and where it sets off from.
fn week_ahead(game: Valley) -> Week? {
  next = try game.next_week()
  if next.year == game.year { next.week } else { none }
}

// The strongest is first.
fn known_habits(game: Valley, id: BearId) -> List<HabitId> {
  Place.all
    .filter_map(place => game.lore.recall(id, place))
    .sorted_by(habit => -game.lore.habits[habit].reward)
}

fn describe(game: Valley, id: BearId) {
  bear = game.bears[id]
  is_cub = bear.is_cub(game.year)
  sex = if bear.is_female { "female" } else { "male" }
  age = if is_cub { "a {sex} cub" } else { "a {sex} of {game.year - bear.born}" }
  mother = if game.lore.mothers[id] is some(her) { ", born to {bears.name(her)}" } else { "" }
  ui.label("{bears.name(id)}, {age}{mother}", style: styles.heading)

  // This page looks ahead, so it counts a bear as gone from the moment of its catch.
  is_out = game.is_out_for_the_year(id)
  chooses = not is_cub and not is_out
  week = week_ahead(game)
  is_hungry = week is some(next) and bear.is_hungry(next)
  hunger = if not is_hungry { "" } else if chooses { " Hungry, so bold." } else { " Hungry." }
  ui.label("Fat {bear.fat}, and a winter burns {bears.winter_burn}.{hunger}")
  if bear.peril() == :shot { ui.label("To be shot this winter.", style: styles.alarm) }
  if game.warden.wanted == id { wanted.page_line(game, id) }
  if bear.is_trap_wise() { ui.label("Trap-wise, so it won't be caught again.") }

  prospects = if week is some(next) and chooses {
    game.prospects(id, next, [])
  } else {
    List<Prospect>()
  }

  if is_out {
    ui.label("Over the pass {if bear.will_settle() { "for good" } else { "until winter" }}.")
  } else if is_cub {
    ui.label("It goes where its mother goes, and learns.")
  } else if choice.pick(prospects) is some(place) {
    ui.label("Its first choice next is {place.title}.")
  } else if week is not none {
    ui.label("It has nowhere in mind, so it will wander.")
  }

  ui.label("")
  ui.label("Place   Reward -Far -Busy =Pull  First found by", style: styles.muted)
  follows = is_cub and week is not none and not is_out
  unweighed = if follows { "mother decides" } else { "not next week" }
  for habit in known_habits(game, id) { habit_line(game, habit, prospects, unweighed) }
}

// `unweighed` takes the place of the sum, if the place isn't among the prospects.
fn habit_line(game: Valley, id: HabitId, prospects: [Prospect], unweighed: Str) {
  habit = game.lore.habits[id]
  first = game.lore.habits[game.lore.discovery(id)]
  weighing = if prospects.first_where(prospect => prospect.place == habit.place) is some(weighed) {
    Run {
      text: words.number(weighed.distance, 5)
        + words.number(weighed.disturbance, 6)
        + words.number(weighed.appeal(), 6),
    }
  } else {
    Run { text: unweighed.pad_start(17), style: styles.muted }
  }

  style = if habit.place.kind.is_village { styles.trouble } else { styles.plain }
  ui.styled_text(
    [
      Run { text: habit.place.label.pad_end(10) + words.number(habit.reward, 4), style },
      weighing,
      Run { text: "  {bears.name(first.bear)}, yr {first.learned.year}" },
    ],
    wraps: false,
  )
}
