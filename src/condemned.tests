// What becomes of a bear after its 25th raid, as the notice, the news and the pages tell it.
import ./bears
import ./calendar
import ./news
import ./players {
  Player, alder, fern, first_meals_since, heather, kale, next_winter, trap_at_the_inn,
}
import ./record
import ./screens { news_lines, notice }
import ./valley { Valley }
import ./wardens

test "time stops at a 25th raid, and four other raids don't push its warning out" {
  var player = Player.idle_until(0, 19, :awake(19))
  _ = player.press(" ")
  screen = player.wait(2s)
  expect screen.contains("Year 19 · Sep week 1") and not player.state.is_running
  expect news_lines(screen)
    .has("Sep 1 That's 25 raids. The village will have Heather shot this winter.")
  expect notice(screen) == "" and player.state.cursor == :inn
  expect player.page_of(heather).contains("To be shot this winter.")
  expect not player.page_of(kale).contains("shot")

  var ended = player.left_alone()
  expect ended.press("4").contains("Overrun: 1,880 points of trouble")
}

test "a condemned youngster that's caught in time is said to be spared" {
  var player = trap_at_the_inn(4, :awake(22))
  expect player.page_of(fern).contains("To be shot this winter.")
  _ = player.press("1 ")
  expect player.wait(3s).contains("Sep 4 That's 25 raids. The village will have Kestrel shot")
  _ = player.press(" ")
  screen = player.wait(3s)
  expect screen.contains("Oct week 1")
  expect notice(screen) == "Fern was caught at the inn's bins, and won't be shot."
  expect news_lines(screen).has("Oct 1 {notice(screen)}")

  page = player.page_of(fern)
  expect page.contains("Over the pass for good.") and not page.contains("shot")
  later = player.press_at(:inn, "1n")
  expect later.contains("Oct week 2") and later.contains("Known to 1 bear\n")
  expect later.contains("Ivy       may settle")
}

test "a condemned bear that will come home is still to be shot" {
  var player = Player.idle_until(0, 2, :awake(19))
  _ = player.press(" ")
  expect player.wait(2s).contains("Sep week 1") and player.state.game.bears[alder].raids == 25
  _ = player.press_at(:inn, "c ")
  screen = player.wait(3s)
  expect screen.contains("Sep week 3")
  expect notice(screen) == "Alder was caught at the inn's bins, with 1 cub."

  page = player.page_of(alder)
  expect page.contains("Over the pass until winter.") and page.contains("To be shot this winter.")
  expect player.press("1{"n".repeat(6)}").contains("Alder was shot.")
}

test "an older bear that's caught after its 25th raid is shot all the same" {
  var player = trap_at_the_inn(2, :awake(20))
  expect player.state.game.bears[alder].raids == 25
  expect player.press("nn").contains("Sep 3 Alder was caught at the inn's bins")
  expect player.press("n".repeat(6)).contains("Alder was shot.")
}

test "a two-year-old that's caught after its 25th raid settles, and its habit leaves with it" {
  var player = trap_at_the_inn(4, :awake(22))
  expect player.state.game.bears[fern].raids == 25
  (_, later) =
    player.press("nn").cut_text("Oct 1 Fern was caught at the inn's bins, and won't be shot.")
  expect later is some(lines) and lines.contains("Oct 1 Ivy raided the inn's bins.")
  player.state.followed = fern
  expect player.press("3").contains("Over the pass for good.")

  expect player.press("1nnnn").contains("Year 5 · Winter")
  report = news.winter_report(player.state.game).map(run => run.text)
  expect report.has("Fern has settled over the pass. ") and report.has("Kestrel was shot. ")
  years = player.press("4\x1b[A")
  expect years.contains("Fern has settled over the pass.")
  expect years.lines()
    .any(row => row.contains(" 4 ") and row.contains(" 41 ") and row.contains(" 2 │"))
  expect not player.press("3").contains("Fern ")

  player.state.traced = record.first_meal(player.state.game, player.state.game.journal[0])
  tree = player.press("2")
  expect tree.contains("Alder and the inn's bins")
    and tree.contains("No living bear has this habit.")
  expect tree.lines().any(row => row.contains("└ Fern") and row.contains("moved"))
}

// A bear's page says that it's to be shot just if it has 25 raids, and the winter does shoot it.
fn Player.check_sentences(edit self) {
  (game, winter) = (copy @state.game, next_winter(@state.game))
  for id in game.residents() {
    @state.followed = id
    expect @press("3").contains("To be shot this winter.")
      == (game.bears[id].raids >= 25 and winter.bears[id].fate == :shot)
  }
}

// Checks what's said of the week that followed `was`, and returns how many bears it spared.
fn Player.check_warnings(edit self, was: Valley) -> Int {
  game = copy @state.game
  condemned = was.residents().filter(id => was.bears[id].raids < 25 <= game.bears[id].raids)
  catches = game.visits.filter(visit => visit.outcome is :caught and not visit.is_cub)
  first_meals = first_meals_since(was.lore.habits.size, game).size
  headlines = first_meals + catches.size
  expect @state.is_running == (headlines == 0 and condemned.is_empty())
  if condemned.is_empty() and catches.is_empty() { return 0 }

  screen = @press("")
  date = "{calendar.month(game.today().week)[..3]} {game.today().week % 4 + 1} "
  lines = news_lines(screen).filter(line => line.starts_with(date))
  expect lines.count(line => line.contains("A first meal!") or line.contains(" was caught "))
    == min(headlines, 4)
  expect condemned.count(id => lines.any(line => line.contains(" {bears.name(id)} shot this ")))
    == min(condemned.size, max(4 - headlines, 0))

  spared = catches.count(visit => {
    game.bears[visit.bear].raids >= 25 and next_winter(game).bears[visit.bear].fate != :shot
  })

  if headlines <= 4 {
    expect lines.count(line => line.ends_with(", and won't be shot.")) == spared
  }

  if first_meals == 0 {
    expect notice(screen).ends_with(", and won't be shot.") == (spared > 0)
  }

  if headlines == 0 { expect notice(screen) == "" and @state.cursor == :inn }
  @check_sentences()
  spared
}

// Plays a whole game, in which the warden goes after each bear as it's condemned.
fn watch_for_warnings(seed: u32, strategy: wardens.Strategy) -> Int {
  var player = Player.joining(Valley.new(seed)), spared = 0
  while player.state.game.season is not :over {
    var game = copy player.state.game
    if game.visits.first_where(visit => game.bears[visit.bear].raids == 25) is some(last) {
      game.want(last.bear)
      if game.warden.trap != last.place {
        game.toggle_trap(last.place) catch _ {}
      }
    }

    player = Player.joining(game)
    player.play_on(strategy, by_clock: true)
    if player.state.game.season is :awake(_) { spared += player.check_warnings(game) }
  }

  spared
}

test "time stops for each bear that's condemned, and the screen tells what the winter will do" (
  seed: u32,
  strategy: wardens.Strategy,
) {
  set_time_limit(120s)
  _ = watch_for_warnings(seed, strategy)
}

test "a warden that goes after the condemned spares some, and is told of each" {
  set_time_limit(120s)
  expect watch_for_warnings(each(0, 1), :idle) >= 2
}
