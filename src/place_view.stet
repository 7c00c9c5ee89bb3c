// The panel beside the map, which describes the place under the cursor.
import extra/term_ui as ui
import extra/tui { Run }
import ./bears
import ./calendar
import ./food
import ./lore { BearId, Habit }
import ./places { Place }
import ./styles
import ./valley { Valley }
import ./warden { Warden }
import ./words

// The barrier and the wanted bear are drawn from `shown`, but the jobs are the game's, so that each
// price is the one that would be paid.
pub fn show(game: Valley, shown: Warden, place: Place) {
  ui.column(width: :fixed(26), padding: (1, 0), () => {
    ui.label(words.capitalized(place.title), style: styles.heading)
    describe_food(game, place)
    if place.kind.is_village { describe_barrier(shown, place) }
    ui.label("Disturbance {game.human_disturbance(place)}", style: styles.muted)

    // The name takes the separator's row, since a crowded list of bears has none to spare.
    if place.kind.is_village and shown.wanted is some(id) {
      name_the_wanted(game, id)
    } else if game.season is not :over {
      ui.separator()
    }

    if game.season is not :over { list_jobs(game, place) }
    ui.separator()
    list_regulars(game, place)
  })
}

fn describe_food(game: Valley, place: Place) {
  (first, last) = food.season(place.kind)
  months = "{calendar.month(first)[..3]}-{calendar.month(last)[..3]}"
  planted = game.warden.plantings.get(place)
  if place.kind is :clearing and not game.warden.has_bushes_in_fruit(place, game.year) {
    is_too_late = warden.is_too_late_to_plant(game.year)
    outlook = if is_too_late { "Too late to plant" } else { "Berries would grow here" }
    ui.label(if planted is none { place.kind.title } else { "Young bushes" })
    ui.label(if planted is none { outlook } else { "They fruit next year" })
    return
  }

  ui.label("{if planted is none { place.kind.title } else { "Your berries" }}, {months}")
  if place.kind is :berries and game.season is :winter {
    return ui.label("The crop shows in April")
  }

  spread = food.spread(place.kind, game.crops[game.year])
  ui.label("{spread.portions.with_noun("meal", "meals")} a week, worth {spread.meal}")
}

fn describe_barrier(shown: Warden, place: Place) {
  barrier = words.barrier(place)
  bar = words.bar(shown.condition(place), warden.like_new, warden.like_new)
  match shown.protection(place) {
    :open => ui.label("No {barrier}", style: styles.trouble)
    :worn => ui.label("Worn {barrier} {bar}", style: styles.warning)
    :sound => ui.label("Sound {barrier} {bar}", style: styles.good)
  }
}

fn name_the_wanted(game: Valley, id: BearId) {
  // A bear that's still walking to its catch is trap-wise already, but no longer wanted.
  if game.warden.wanted == id and game.would_ignore_trap(id) {
    ui.label("Can't catch {bears.name(id)}", style: styles.trouble)
  } else {
    ui.label("Wanted: {bears.name(id)}", style: styles.warning)
  }
}

fn list_jobs(game: Valley, place: Place) {
  quote: warden.Quote? = game.quote(place) catch _ { none }
  if quote is some(offer) {
    job_line("Enter", "{offer.job.name} for ${offer.price}", offer.price <= game.warden.purse)
  }

  if game.warden.protection(place) is not :open {
    job_line("x", "sell for ${game.warden.resale_price(place)}", true)
  }

  if game.warden.trap == place {
    job_line("c", "take up the trap", true)
  } else if place.kind.is_village {
    job_line("c", "set trap for ${warden.trap_price}", warden.trap_price <= game.warden.purse)
  }

  if place.kind.is_village and game.lore.habits.any(habit => habit.place == place) {
    job_line("t", "trace its habits", true)
  }

  job_line("w", if game.warden.post == place { "end your watch" } else { "stand watch" }, true)
}

fn job_line(key: Str, job: Str, is_affordable: Bool) {
  ui.styled_text([
    Run { text: key.pad_end(6), style: if is_affordable { styles.key } else { styles.muted } },
    Run { text: job, style: if is_affordable { styles.plain } else { styles.muted } },
  ])
}

fn list_regulars(game: Valley, place: Place) {
  regulars =
    game.regulars(place).sorted_by(habit => (game.is_away_this_week(habit.bear), -habit.reward))
  if regulars.is_empty() { return ui.label("No bear knows it", style: styles.muted) }

  ui.label("Known to {regulars.size.with_noun("bear", "bears")}", style: styles.heading)
  style = if place.kind.is_village { styles.trouble } else { styles.good }
  ui.with_size((_, rows) => {
    // If they don't all fit, a row counts the rest, and another has any marks of theirs.
    var shown = if regulars.size <= rows { regulars.size } else { max(rows - 1, 0) }
    hides_marks = regulars[shown..].any(habit => trap_mark(game, habit) is not none)
    if hides_marks { shown = max(rows - 2, 0) }

    for habit in regulars[..shown] {
      ui.styled_text([
        Run { text: bears.name(habit.bear).pad_end(10) },
        if game.is_away_this_week(habit.bear) {
          Run { text: "away".pad_end(10), style: styles.muted }
        } else if trap_mark(game, habit) is some(mark) {
          Run { text: mark.label.pad_end(10), style: styles.warning }
        } else {
          Run { text: words.reward_bar(habit.reward), style }
        },
        Run { text: words.number(habit.reward, 4) },
      ])
    }

    if shown < regulars.size {
      ui.label("and {regulars.size - shown} more", style: styles.muted)
    }

    if hides_marks {
      ui.label(marked_initials(game, regulars[shown..]), style: styles.warning)
    }
  })
}

table TrapMark | label: Str {
  wise         | "trap-wise"
  settle       | "may settle"
}

fn trap_mark(game: Valley, habit: Habit) -> TrapMark? {
  if not habit.place.kind.is_village or game.is_away_this_week(habit.bear) { return none }
  if game.bears[habit.bear].is_trap_wise() { return :wise }
  if game.would_settle(habit.bear) { :settle } else { none }
}

// Returns a line such as "wise AF, settle IJK". Ten bears can be left over, and that just fits.
fn marked_initials(game: Valley, habits: [Habit]) -> Text {
  var groups = List<Text>()
  for mark in TrapMark.all {
    initials = habits
      .filter(habit => trap_mark(game, habit) == mark)
      .map(habit => "{bears.name(habit.bear)[..1]}")
    if not initials.is_empty() { groups.push("{mark.name} {initials.join("")}") }
  }

  groups.join(", ")
}
