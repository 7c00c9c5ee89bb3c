// The panel beside the map, which describes the place under the cursor.
import extra/term_ui as ui
import extra/tui { Run, Style }
import ./bears
import ./calendar
import ./food
import ./lore { BearId, Reward }
import ./places { Place }
import ./styles
import ./valley { Valley }
import ./wanted
import ./warden { Warden }
import ./words

// The barrier and the wanted bear are drawn from `shown`, but the jobs are the game's, so that each
// price is the one that would be paid.
pub fn show(game: Valley, shown: Warden, place: Place) {
  ui.column(width: :fixed(26), padding: (1, 0), () => {
    ui.label(words.capitalized(place.title), style: styles.heading)
    describe_food(game, place)
    if place.kind.is_village { describe_barrier(shown, place) }
    ui.label("Disturbance {game.human_disturbance(place)}", style: styles.muted)

    // The name takes the separator's row, since a crowded list of bears has none to spare.
    if place.kind.is_village and shown.wanted is some(id) {
      wanted.panel_line(game, id)
    } else if game.season is not :over {
      ui.separator()
    }

    if game.season is not :over { list_jobs(game, place) }
    ui.separator()
    list_regulars(game, place)
  })
}

fn describe_food(game: Valley, place: Place) {
  (first, last) = food.season(place.kind)
  months = "{calendar.month(first)[..3]}-{calendar.month(last)[..3]}"
  planted = game.warden.plantings.get(place)
  if place.kind is :clearing and not game.warden.has_bushes_in_fruit(place, game.year) {
    is_too_late = warden.is_too_late_to_plant(game.year)
    outlook = if is_too_late { "Too late to plant" } else { "Berries would grow here" }
    ui.label(if planted is none { place.kind.title } else { "Young bushes" })
    ui.label(if planted is none { outlook } else { "They fruit next year" })
    return
  }

  ui.label("{if planted is none { place.kind.title } else { "Your berries" }}, {months}")
  if place.kind is :berries and game.season is :winter {
    return ui.label("The crop shows in April")
  }

  spread = food.spread(place.kind, game.crops[game.year])
  ui.label("{spread.portions.with_noun("meal", "meals")} a week, worth {spread.meal}")
}

fn describe_barrier(shown: Warden, place: Place) {
  barrier = words.barrier(place)
  bar = words.bar(shown.condition(place), warden.like_new, warden.like_new)
  match shown.protection(place) {
    :open => ui.label("No {barrier}", style: styles.trouble)
    :worn => ui.label("Worn {barrier} {bar}", style: styles.warning)
    :sound => ui.label("Sound {barrier} {bar}", style: styles.good)
  }
}

fn list_jobs(game: Valley, place: Place) {
  quote: warden.Quote? = game.quote(place) catch _ { none }
  if quote is some(offer) {
    job_line("Enter", "{offer.job.name} for ${offer.price}", offer.price <= game.warden.purse)
  }

  if game.warden.protection(place) is not :open {
    job_line("x", "sell for ${game.warden.resale_price(place)}", true)
  }

  if game.warden.trap == place {
    job_line("c", "take up the trap", true)
  } else if place.kind.is_village {
    job_line("c", "set trap for ${warden.trap_price}", warden.trap_price <= game.warden.purse)
  }

  if place.kind.is_village and game.lore.habits.any(habit => habit.place == place) {
    job_line("t", "trace its habits", true)
  }

  job_line("w", if game.warden.post == place { "end your watch" } else { "stand watch" }, true)
}

fn job_line(key: Str, job: Str, is_affordable: Bool) {
  ui.styled_text([
    Run { text: key.pad_end(6), style: if is_affordable { styles.key } else { styles.muted } },
    Run { text: job, style: if is_affordable { styles.plain } else { styles.muted } },
  ])
}

// What a bear's row says in place of its bar. Marked bears that don't fit share a row of initials,
// which has room for only two groups.
table Mark | label: Str   | style: Style   | has_initials: Bool {
  away     | "away"       | styles.muted   | false
  wise     | "trap-wise"  | styles.warning | true
  settle   | "may settle" | styles.warning | true
}

data Regular { bear: BearId, reward: Reward, mark: Mark? }

fn mark_of(game: Valley, id: BearId, place: Place) -> Mark? {
  if game.is_away_this_week(id) { return :away }

  // The other marks are about the trap, which is set only in the village.
  if not place.kind.is_village { return none }
  if game.bears[id].is_trap_wise() { return :wise }
  if game.would_settle(id) { :settle } else { none }
}

// Those that remember the place best are first, and those that are away are last.
fn ranked_regulars(game: Valley, place: Place) -> List<Regular> {
  game.regulars(place)
    .map(habit => Regular {
      bear: habit.bear,
      reward: habit.reward,
      mark: mark_of(game, habit.bear, place),
    })
    .sorted_by(regular => (regular.mark == :away, -regular.reward))
}

// If they don't all fit, one row counts the rest, and another has any initials of theirs.
fn how_many_fit(regulars: [Regular], rows: Int) -> Size {
  if regulars.size <= rows { return regulars.size }
  above_the_count = max(rows - 1, 0)
  needs_initials = regulars[above_the_count..].any(regular => regular.mark?.has_initials == true)
  if needs_initials { max(rows - 2, 0) } else { above_the_count }
}

fn list_regulars(game: Valley, place: Place) {
  regulars = ranked_regulars(game, place)
  if regulars.is_empty() { return ui.label("No bear knows it", style: styles.muted) }

  ui.label("Known to {regulars.size.with_noun("bear", "bears")}", style: styles.heading)
  ui.with_size((_, rows) => {
    shown = how_many_fit(regulars, rows)
    for regular in regulars[..shown] { regular_line(regular, place) }
    if shown < regulars.size { sum_up(regulars[shown..]) }
  })
}

fn regular_line(regular: Regular, place: Place) {
  ui.styled_text([
    Run { text: bears.name(regular.bear).pad_end(10) },
    if regular.mark is some(mark) {
      Run { text: mark.label.pad_end(10), style: mark.style }
    } else {
      style = if place.kind.is_village { styles.trouble } else { styles.good }
      Run { text: words.reward_bar(regular.reward), style }
    },
    Run { text: words.number(regular.reward, 4) },
  ])
}

// The initials make a line such as "wise AF, settle IJK". Ten bears can be left over, and that just
// fits.
fn sum_up(left_over: [Regular]) {
  ui.label("and {left_over.size} more", style: styles.muted)

  var groups = List<Text>()
  for mark in Mark.all.filter(each => each.has_initials) {
    initials = left_over
      .filter(regular => regular.mark == mark)
      .map(regular => "{bears.name(regular.bear)[..1]}")
    if not initials.is_empty() { groups.push("{mark.name} {initials.join("")}") }
  }

  if not groups.is_empty() { ui.label(groups.join(", "), style: styles.warning) }
}
