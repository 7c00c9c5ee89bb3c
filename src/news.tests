import ./players { Player, fern, first_meals_since, gorse }
import ./screens { news_lines, notice }
import ./wardens

fn plain_text(runs: [Run]) -> Text { runs.map(run => run.text).join("") }

test "the first winter tells of the first raid" {
  expect plain_text(winter_report(Valley.new(1))).starts_with("Last autumn Alder got into the ")
}

test "a winter's report has its deaths and births, and the bears in danger" {
  var all_reports = ""
  for year in 2..=8 {
    game = wardens.play(1, :idle, year)
    report = plain_text(winter_report(game))
    expect report.count("was shot") == record.year_tally(game, year - 1).shot
    expect report.count("was born to") == record.year_tally(game, year).born
    all_reports.add(report)
  }

  expect all_reports.contains("was shot") and all_reports.contains("from being shot")
}

test "a winter's report ends with its losses, and then its newcomer" {
  (year, ending) = each(
    (12, "Aspen came over the pass. "),
    (14, "Clover died of old age. Yarrow was shot. Cinder came over the pass. "),
  )

  expect plain_text(winter_report(wardens.play(0, :idle, year))).ends_with(ending)
}

test "each discovery in the village is announced once, and so is each shooting" {
  game = wardens.play(2, :barriers_only)
  lines = game.journal.map(entry => describe(game, entry).text)
  expect lines.count(line => line.starts_with("A first meal!"))
    == game.lore.habits.count(habit => habit.place.kind.is_village and habit.taught_by is none)
  expect lines.count(line => line.contains("shot this winter")) == record.total(game).shot
}

test "every line of news fits beside its date on 80 columns" {
  game = wardens.play(each(1, 2, 3), each(wardens.Strategy.all))
  for entry in game.journal { expect describe(game, entry).text.size <= 72 }
}

test "a first meal keeps its place in the news for its week, and no longer" {
  var game = wardens.play(0, :idle, 6)
  while game.season != :awake(18) { game.advance() }
  expect latest(game, 4).map(line => plain_text(line)) == [
    "Aug 3 A first meal! Dusk found the farm bins with no latch.",
    "Aug 3 A first meal! Ivy found the widow's orchard with no fence.",
    "Aug 3 Olive raided the farm bins.",
    "Aug 3 Pebble raided the widow's orchard.",
  ]

  game.advance()
  expect latest(game, 4).all(line => plain_text(line).starts_with("Aug 4 "))
}

test "the news has each catch, however much else happened" {
  set_time_limit(120s)
  var player = Player.joining(Valley.new(each(1, 2))), catches = 0
  while player.state.game.season is not :over {
    player.play_on(:trapper)
    visit = player.state.game.visits.first_where(made => made.outcome is :caught) else continue
    line = "{bears.name(visit.bear)} was caught at {visit.place.title}"
    expect news_lines(player.press("")).any(row => row.contains(line))
    catches += 1
  }

  expect catches >= 10
}

test "both first meals of a busy week are on the screen when time stops" {
  var player = Player.joining(wardens.play(0, :idle, 6))
  screen = player.press("s{"n".repeat(18)}")
  expect screen.contains("Aug week 3") and screen.count("A first meal!") == 2
}

test "the news has each of the week's first meals, however much else happened" (
  seed: u32,
  strategy: wardens.Strategy,
) {
  set_time_limit(120s)
  var player = Player.joining(Valley.new(seed))
  while player.state.game.season is not :over {
    known = player.state.game.lore.habits.size
    player.play_on(strategy)
    found = first_meals_since(known, player.state.game)

    // The news has only so many rows.
    for habit in found.last_items(4) {
      line = "A first meal! {bears.name(habit.bear)} found {habit.place.title}"
      expect player.press("").contains(line)
    }
  }
}

test "three first meals leave room for the later of two warnings, and the first has the notice" {
  var player = Player.idle_until(1064, 3, :awake(25))
  _ = player.press("n")
  screen = player.wait(1s)
  starts = [
    "Oct 3 A first meal! Dusk ",
    "Oct 3 A first meal! Ember ",
    "Oct 3 That's 25 raids. The village will have Gorse shot",
    "Oct 3 A first meal! Kestrel ",
  ]

  for at, start in starts { expect news_lines(screen)[at].starts_with(start) }
  expect notice(screen) == "Dusk has a new habit at the abbey orchard. Space goes on."
  for id in [fern, gorse] {
    expect player.page_of(id).contains("To be shot this winter.")
  }
}

test "the news tells of a worn latch that gives way, and Enter mends it" {
  var player = Player.joining(Valley.new(14))
  _ = player.press_at(:dairy, "\r")
  _ = player.press("s{"n".repeat(28)}".repeat(4) + "s{"n".repeat(12)}")
  first = news_lines(player.wait(1s))
  expect first.has("Jul 1 A first meal! Dusk found the dairy bins behind a worn latch.")
  expect first.has("Jul 1 Dusk taught her cub Olive to raid the dairy bins.")

  _ = player.press_at(:dairy, "nn")
  later = player.wait(1s)
  expect later.contains("Year 5 · Jul week 3")
  expect news_lines(later).has("Jul 3 Dusk forced the worn latch at the dairy bins.")
  expect player.press_at(:dairy, "").contains("Enter mend for $24")
  expect notice(player.press("\r")) == "Mended the dairy bins for $24."
}

test "the warning of a failed crop is whole" {
  var player = Player.joining(wardens.play(1, :idle, 2))
  expect player.press("s").contains("berries will fail.")
}

test "a long winter report can be read to its end" {
  var player = Player.joining(wardens.play(3, :barriers_only, 20))
  expect not player.press("").contains("Worn: ") and player.press("\x1b[6~").contains("Worn: ")
}
