// The page that shows what each bear knows, and how it will weigh that next week.
import extra/term_ui as ui
import extra/tui { Run }
import ./app { App }
import ./bears { Bear }
import ./calendar { Week }
import ./choice { Prospect }
import ./lore { BearId, HabitId }
import ./places { Place }
import ./styles
import ./valley { Valley }
import ./wanted
import ./words

pub fn show(edit state: App) {
  residents = state.game.residents()
  was = residents.find_where(id => id == state.followed) else 0
  ui.row(height: :fill, () => {
    ui.panel("Bears", width: :fixed(26), () => {
      ui.label("Name      Fat     Raids", style: styles.muted)
      now = ui.list("bears", residents.size, was, at => bear_line(state.game, residents[at]))
      if now != was { state.followed = residents[now] }
    })

    ui.panel("What it knows", width: :fill, padding: (1, 0), () => {
      id = residents.get(was) else return ui.label("No bears are left.")
      ui.component("{id}", () => ui.scroll("knowledge", () => describe(state.game, id)))
    })
  })

  var keys: List<(Text, Text)> = [("↑↓", "pick a bear"), ("Tab", "scroll its places")]
  if state.game.season is not :over and residents.get(was) is some(id) {
    keys.push(("c", if state.game.warden.wanted == id { "call it off" } else { "want it" }))
    if ui.is_pressed(:char('c')) { state.toggle_wanted(id) }
  }

  styles.key_line(keys + [("Esc", "back")])
}

fn bear_line(game: Valley, id: BearId) {
  bear = game.bears[id]
  is_raider = known_habits(game, id).any(habit => game.lore.habits[habit].place.kind.is_village)
  ui.styled_text(
    [
      Run {
        text: bears.name(id).pad_end(10),
        style: if is_raider { styles.trouble } else { styles.plain },
      },
      Run {
        text: words.bar(bear.fat, bears.max_fat, 9),
        style: if will_be_hungry(game, bear) { styles.warning } else { styles.good },
      },
      Run { text: words.number(bear.raids, 4) },
    ],
    wraps: false,
  )
}

// This page doesn't look past a winter, which changes every bear's fat and where it sets off from.
fn week_ahead(game: Valley) -> Week? {
  next = try game.next_week()
  if next.year == game.year { next.week } else { none }
}

fn will_be_hungry(game: Valley, bear: Bear) -> Bool {
  week_ahead(game) is some(week) and bear.is_hungry(week)
}

// The strongest is first.
fn known_habits(game: Valley, id: BearId) -> List<HabitId> {
  Place.all
    .filter_map(place => game.lore.recall(id, place))
    .sorted_by(habit => -game.lore.habits[habit].reward)
}

// What a bear will do in the week ahead. Once October is over, it can only sleep.
type Plan = stay_away | follow_mother | choose(List<Prospect>) | sleep

fn plan_of(game: Valley, id: BearId) -> Plan {
  if game.is_out_for_the_year(id) { return :stay_away }
  week = week_ahead(game) else return :sleep
  if game.bears[id].is_cub(game.year) {
    :follow_mother
  } else {
    :choose(game.prospects(id, week, []))
  }
}

fn describe(game: Valley, id: BearId) {
  bear = game.bears[id]
  plan = plan_of(game, id)
  ui.label(introduction(game, id), style: styles.heading)
  ui.label("Fat {bear.fat}, and a winter burns {bears.winter_burn}.{hunger(game, bear, plan)}")
  if bear.peril() == :shot { ui.label("To be shot this winter.", style: styles.alarm) }
  if game.warden.wanted == id { wanted.page_line(game, id) }
  if bear.is_trap_wise() { ui.label("Trap-wise, so it won't be caught again.") }
  if forecast(game, bear, plan) is some(line) { ui.label(line) }

  ui.label("")
  ui.label("Place   Reward -Far -Busy =Pull  First found by", style: styles.muted)
  for habit in known_habits(game, id) { habit_line(game, habit, plan) }
}

fn introduction(game: Valley, id: BearId) -> Text {
  bear = game.bears[id]
  sex = if bear.is_female { "female" } else { "male" }
  age = if bear.is_cub(game.year) { "a {sex} cub" } else { "a {sex} of {game.year - bear.born}" }
  mother = if game.lore.mothers[id] is some(her) { ", born to {bears.name(her)}" } else { "" }
  "{bears.name(id)}, {age}{mother}"
}

// Hunger emboldens only a bear that chooses for itself.
fn hunger(game: Valley, bear: Bear, plan: Plan) -> Str {
  if not will_be_hungry(game, bear) { return "" }
  if plan is :choose(_) { " Hungry, so bold." } else { " Hungry." }
}

fn forecast(game: Valley, bear: Bear, plan: Plan) -> Text? {
  match plan {
    :stay_away => "Over the pass {if bear.will_settle() { "for good" } else { "until winter" }}."
    :choose(prospects) => {
      place = choice.pick(prospects) else return "It has nowhere in mind, so it will wander."
      "Its first choice next is {place.title}."
    }
    :sleep if not bear.is_cub(game.year) => none
    :follow_mother | :sleep => "It goes where its mother goes, and learns."
  }
}

fn habit_line(game: Valley, id: HabitId, plan: Plan) {
  habit = game.lore.habits[id]
  first = game.lore.habits[game.lore.discovery(id)]
  style = if habit.place.kind.is_village { styles.trouble } else { styles.plain }
  ui.styled_text(
    [
      Run { text: habit.place.label.pad_end(10) + words.number(habit.reward, 4), style },
      weighing(plan, habit.place),
      Run { text: "  {bears.name(first.bear)}, yr {first.learned.year}" },
    ],
    wraps: false,
  )
}

// Returns the bear's sum for this place, or else why it makes none.
fn weighing(plan: Plan, place: Place) -> Run {
  if plan is :choose(prospects)
      and prospects.first_where(each => each.place == place) is some(sum) {
    return Run {
      text: words.number(sum.distance, 5)
        + words.number(sum.disturbance, 6)
        + words.number(sum.appeal(), 6),
    }
  }

  reason = if plan is :follow_mother { "mother decides" } else { "not next week" }
  Run { text: reason.pad_start(17), style: styles.muted }
}
