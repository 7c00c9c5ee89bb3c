import ./places { Place }
import ./players {
  Player, alder, alder_sets_off, bramble, fern, ivy, kestrel, screen_after, trap_at_the_inn,
}
import ./record
import ./screens { bears_on_map, gray, notice, red }
import ./wardens

test "an arrow picks the next place" { expect screen_after("\x1b[C").contains("The dairy bins") }

test "Enter buys what the panel offers, until the money runs out" {
  var player = Player.new()
  expect player.press("").contains("Enter latch for $24")
  screen = player.press("\r")
  expect screen.contains("Sound latch ■■■■■■") and screen.contains("$41")
  expect player.press("\x1b[C\r\x1b[A\r").contains("You can't afford that.")
  expect player.state.game.warden.purse == 17
}

test "u takes back a sale and a purchase, and leaves the watch where it is" {
  var player = Player.new()
  expect player.press("\rxw").contains("$53")
  expect player.press("u").contains("$41")
  expect player.press("u").contains("$65") and player.state.game.warden.post == :inn
  expect player.press("u").contains("There's nothing to undo.")
}

test "only s ends the winter, and then the weeks pass until Space" {
  var player = Player.new()
  expect player.press(" n").contains("The bears sleep until you press s.")
  expect player.wait(2s).contains("Winter")
  expect player.press("s").contains("Apr week 1 · fair crop")
  expect player.wait(600ms).contains("Apr week 2")
  _ = player.press(" ")
  expect player.wait(2s).contains("Apr week 2")
  _ = player.press("n")
  expect player.wait(2s).contains("Apr week 3")
}

test "a week that has been played can't be undone" {
  expect screen_after("\rsu").contains("There's nothing to undo.")
}

test "a latch that's bought while a raider walks comes after it, and time stops for an undo" {
  var player = alder_sets_off()
  screen = player.press("\r")
  expect player.have_all_arrived() and player.coat_on_arrival("Alder") == red
  expect notice(screen) == "Latched the inn's bins for $36. Too late for this week's raid."
  expect player.wait(2s).contains("Apr week 2 · fair crop · $29")

  undone = player.press("u")
  expect undone.contains("$65") and undone.contains("No latch")
}

test "a late latch counts from the next week, just like one that waited for the bears" {
  var hasty = alder_sets_off(), patient = alder_sets_off()
  _ = hasty.press("\r")
  _ = patient.wait(350ms)
  expect patient.have_all_arrived()
  expect notice(patient.press("\r")) == "Latched the inn's bins for $36."
  expect hasty.press("nn").contains("Apr 4 Alder was shut out of the inn's bins.")
  expect patient.wait(300ms).contains("Apr week 3")
  _ = patient.press("n")

  var first = copy hasty.state.game, second = copy patient.state.game
  while first.season is not :over {
    first.advance()
    second.advance()
  }

  expect first.journal == second.journal and first.bears == second.bears
  expect first.warden == second.warden and first.lore == second.lore
}

test "work at a place that isn't raided brings the bears in, and time goes on" {
  var player = alder_sets_off()
  player.state.cursor = :mill
  expect notice(player.press("\r")) == "Latched the mill bins for $36."
  expect player.have_all_arrived() and player.wait(300ms).contains("Apr week 3")
}

test "a job that's refused leaves the bears walking" {
  var player = alder_sets_off()
  player.state.cursor = :cider
  expect notice(player.press("\r")) == "You can't afford that."
  expect player.coat_on_arrival("Alder") is none and player.wait(600ms).contains("Apr week 3")
}

test "a latch that's sold while a bear walks has already shut it out" {
  var player = alder_sets_off("\r")
  expect player.press("").contains("$41") and player.press("x").contains("$53")
  expect player.coat_on_arrival("Alder") == gray
  expect record.year_tally(player.state.game, 1).raids == 0
}

test "c sets the trap, moves it and takes it up, and u takes those back" {
  var player = Player.joining(Valley.new(0))
  expect player.press("").contains("c     set trap for $10")
  screen = player.press("c")
  expect notice(screen) == "Set the trap at the inn's bins for $10." and screen.contains("$55")
  expect screen.contains("Inn!#") and screen.contains("c     take up the trap")

  refused = player.press_at(:burn, "c")
  expect notice(refused) == "The trap belongs in the village." and not refused.contains("set trap")
  expect player.trap_and_purse() == (:inn, 55)
  expect player.press_at(:mill, "c").contains("Mill #") and player.trap_and_purse() == (:mill, 45)
  expect notice(player.press("c")) == "Took up the trap." and player.trap_and_purse() == (none, 45)
  _ = player.press("uu")
  expect player.trap_and_purse() == (:inn, 55)

  _ = player.press_at(:cider, "\r")
  expect notice(player.press_at(:mill, "c")) == "You can't afford that."
  expect player.trap_and_purse() == (:inn, 7)
  expect notice(player.press_at(:inn, "c")) == "Took up the trap."
}

test "a trap that's set while a raider walks comes after it, and time stops" {
  var player = alder_sets_off()
  screen = player.press("c")
  expect player.have_all_arrived() and player.coat_on_arrival("Alder") == red
  expect notice(screen) == "Set the trap at the inn's bins for $10. Too late for this week's raid."
  expect player.wait(2s).contains("Apr week 2 · fair crop · $55")
}

fn Player.inn_reward(self, id: Size) -> Int? {
  known = @state.game.lore
  known.habits[try known.recall(id, :inn)].reward
}

test "a catch at a latch stops time, and the bear fattens over the pass until winter" {
  var player = alder_sets_off("\rc")
  walking = player.press("")
  expect walking.contains("[■]Inn #") and walking.contains("c     set trap for $10")

  caught = player.wait(2s)
  expect caught.contains("Apr week 2 · fair crop · $31") and not caught.contains("#")
  expect notice(caught) == "Alder was caught at the inn's bins."
  expect caught.contains("Sound latch ■■■■■■") and player.coat_on_arrival("Alder") == gray
  expect player.inn_reward(alder) == 50 and player.state.game.bears[alder].fat == 136

  _ = player.press("n")
  away = player.wait(1s)
  expect bears_on_map(away) == "BCDE" and away.contains("Alder     away        50")
  page = player.press("3")
  expect page.contains("Fat 144") and page.contains("Over the pass until winter.")
  expect not page.contains("first choice") and page.count("not next week") == 7

  october = player.press("1{"n".repeat(25)}3")
  expect october.contains("Oct week 4") and october.contains("Fat 344")
  expect bears_on_map(player.press("1n")).contains("A") and player.inn_reward(alder) == 50
  home = player.press("3")
  expect home.contains("Fat 124") and home.contains("Trap-wise") and not home.contains("the pass")
}

test "a cub that's caught with its mother learns nothing, and comes home with her" {
  var player = trap_at_the_inn(2, :winter)
  screen = player.press_at(:bog, "s")
  expect notice(screen) == "Alder was caught at the inn's bins, with 1 cub."
  expect player.state.cursor == :inn and player.state.game.bears[fern].fat == 48
  expect player.wait(2s).contains("Apr week 1") and player.press("").contains("Inn!")

  _ = player.press("n")
  away = player.wait(1s)
  expect not away.contains("Inn!") and not bears_on_map(away).contains("f")
  _ = player.press("n".repeat(26))
  expect player.state.game.bears[fern].fat == 264

  expect player.press("n").contains("Year 3 · Winter")
  game = player.state.game
  expect game.living().has(alder) and game.living().has(fern)
  expect game.lore.habits.all(habit => habit.bear != fern)
  expect player.press("4\x1b[A").contains("Alder was caught at the inn's bins")
}

test "a bear that was caught as a cub passes the trap, and a first meal outranks a catch" {
  var player = trap_at_the_inn(2, :awake(0))
  expect notice(player.press("nn")) == "Alder was caught at the inn's bins, with 1 cub."
  expect player.inn_reward(alder) == 66 and player.inn_reward(fern) == 50

  expect player.press("n".repeat(26)).contains("Year 3 · Winter")
  expect player.press_at(:inn, "cs").contains("Apr 1 Fern raided the inn's bins.")
  expect player.state.game.warden.trap == :inn

  screen = player.press("n")
  expect notice(screen) == "Dusk has a new habit at the dairy bins. Space goes on."
  expect player.state.cursor == :dairy
  expect screen.contains("A first meal! Dusk") and screen.contains("A first meal! Kestrel")
  expect screen.contains("Apr 2 Clover was caught at the inn's bins.")
}

test "work and the trap are sold in the very last week, and not after the verdict" {
  var player = Player.joining(wardens.play(0, :idle, 20))
  expect player.press("s{"n".repeat(27)}").contains("Oct week 4")
  _ = player.press_at(:inn, "\rcn")
  _ = player.press_at(:mill, "1c")
  expect player.trap_and_purse() == (:inn, 1300 - 36 - 10)
}

test "undo takes back the trap and leaves the bear wanted, which alone changes nothing" {
  var player = trap_at_the_inn(1, :winter)
  _ = player.want(bramble)
  _ = player.press("u")
  expect player.trap_and_purse() == (none, 65) and player.wanted_on_pages() == [bramble]
  var ended = player.left_alone()
  expect ended.press("4").contains("Overrun: 1,880 points of trouble")
}

test "a bear that isn't wanted is shut out as if no trap were there" {
  var player = Player.joining(Valley.new(0))
  _ = player.press("\rc")
  _ = player.want(bramble)
  expect player.inn_reward(alder) == 75
  expect player.press("sn").contains("Apr 2 Alder was shut out of the inn's bins.")
  expect player.inn_reward(alder) == 50 and player.trap_and_purse() == (:inn, 31)
  expect not player.page_of(alder).contains("Trap-wise")
}

test "the trap waits for the wanted youngster, though an older bear comes first" {
  var player = trap_at_the_inn(4, :awake(22))
  _ = player.want(ivy)
  _ = player.press(" ")
  expect player.wait(3s).contains("Sep week 4") and player.state.game.bears[kestrel].raids == 25
  _ = player.press(" ")
  screen = player.wait(3s)
  expect screen.contains("Oct week 1") and notice(screen) == "Ivy was caught at the inn's bins."
  (_, later) = screen.cut_text("Oct 1 Fern raided the inn's bins.")
  expect later is some(lines) and lines.contains("Oct 1 Ivy was caught at the inn's bins.")
  expect player.state.game.warden.trap is none and player.wanted_on_pages().is_empty()

  expect player.press("nnnn").contains("Year 5 · Winter")
  report = news.winter_report(player.state.game).map(run => run.text)
  expect report.has("Ivy has settled over the pass. ")
  expect report.has("Fern was shot. ") and report.has("Kestrel was shot. ")
  expect player.press("4").contains("Trouble so far: 229")
}

test "the trap waits for a bear that never comes, and works as usual once it has died" {
  var player = trap_at_the_inn(4, :awake(22))
  _ = player.want(kestrel)
  for week in [1, 3] {
    screen = player.press("nn")
    for name in ["Fern", "Ivy"] {
      expect screen.contains("Oct {week} {name} raided the inn's bins.")
    }
  }

  expect player.press("nn").contains("Year 5 · Winter")
  game = player.state.game
  expect game.bears[kestrel].fate == :shot
    and game.warden.wanted is none
    and game.warden.trap == :inn
  expect player.press("s").contains("Apr 1 Ivy was caught at the inn's bins")
}

test "a bear stays wanted through the winter, and when the trap is moved" {
  var player = trap_at_the_inn(3, :awake(27))
  _ = player.want(kestrel)
  expect player.press("n").contains("Year 4 · Winter") and player.wanted_on_pages() == [kestrel]
  _ = player.press_at(:camp, "c")
  expect player.trap_and_purse() == (:camp, 240)
  expect player.press("s").contains("Apr 1 Kestrel was caught at the campsite bins")
}

test "calling it off brings walking bears in first, and counts from the next week" {
  var player = alder_sets_off("c3\x1b[Bc1")
  expect player.state.game.warden.wanted == bramble
  screen = player.want(bramble)
  expect player.have_all_arrived() and player.coat_on_arrival("Alder") == red
  expect screen.contains("Apr 2 Alder raided the inn's bins.") and screen.contains("Inn!#")
  caught = player.wait(3s)
  expect caught.contains("Apr week 4") and notice(caught) == "Alder was caught at the inn's bins."
}

test "time stops for the next winter" {
  var player = Player.new()
  _ = player.press("s{"n".repeat(27)} ")
  expect player.wait(2s).contains("Year 2 · Winter") and not player.state.is_running
}

test "time stops at a first meal, with the cursor on the place" {
  var player = Player.new()
  _ = player.press("fs")
  screen = player.wait(5s)
  expect screen.contains("A first meal!") and not player.state.is_running
  expect screen.contains("has a new habit at {player.state.cursor.title}.")
}

test "time stops in just the weeks when a bear discovers bins or an orchard" {
  var kinds = Set<places.Kind>()
  for seed in 0..8 {
    var state = App.new(u32(seed))
    state.wake_bears()
    while state.game.season is :awake(_) {
      state.is_running = true
      known = state.game.lore.habits.size
      for _ in 0..app.ticks_per_week { state.on_tick() }
      found = state.game.lore.habits[known..].filter(
        habit => habit.place.kind.is_village and habit.taught_by is none
      )
      expect state.is_running == (found.is_empty() and state.game.season is :awake(_))
      for habit in found { kinds.add(habit.place.kind) }
    }
  }

  expect kinds.size == 2
}

test "time stands still on another page" {
  var player = Player.new()
  _ = player.press("s2")
  expect player.wait(2s).contains("Apr week 1")
}

test "a terminal that's too small holds the game until it's enlarged" {
  var player = Player.new()
  _ = player.press("s")
  player.session.resize(each((79, 24), (80, 23)))
  expect player.wait(2s).contains("needs a terminal of 80 by 24")
  player.session.resize((80, 24))
  expect player.press("").contains("Apr week 1")
}

// A widget that has no room for its text ends it with an ellipsis.
fn Player.expect_whole(edit self, keys: Str) {
  expect @press(keys).lines().filter(line => line.contains("…")).is_empty()
}

// Looks at every place, habit, bear and year.
fn Player.look_everywhere(edit self) {
  game = @state.game
  for (page, count) in [
    ("2", record.stories(game).size),
    ("3", game.living().size),
    ("4", game.year),
  ] {
    @expect_whole("{page}\x1b[H")
    for _ in 1..count { @expect_whole("\x1b[B") }
  }

  for place in Place.all {
    @state.cursor = place
    @expect_whole("1w")
  }
}

test "nothing is cut off on the smallest screen, on any page or in any week" (
  seed: u32,
  strategy: wardens.Strategy,
  year: calendar.Year,
  week: calendar.Week,
) {
  set_time_limit(120s)
  var player = Player.joining(wardens.play(seed, strategy, max(year, 1)))
  while player.state.game.year <= max(year, 1) and player.state.game.season is not :over {
    player.expect_whole("")
    if player.state.game.season == :awake(week) { player.look_everywhere() }
    player.play_on(strategy)
  }

  player.look_everywhere()
}

type Move = key(u8) | wait | resize(u8, u8)

test "no keys break the screen, in any year" (
  seed: u32,
  strategy: wardens.Strategy,
  year: calendar.Year,
  moves: List<Move>,
) {
  set_time_limit(120s)
  var player = Player.joining(wardens.play(seed, strategy, year))
  _ = player.press("")
  for move in moves {
    match move {
      :key(choice) => {
        events = player.session.active_events()
        player.session.send_event(events[choice % events.size])
      }
      :wait => player.session.advance(100ms)
      :resize(columns, rows) => player.session.resize((Int(columns) + 1, Int(rows) / 4 + 1))
    }

    _ = player.press("")
    if player.session.has_quit() { break }
    expect player.state.game.warden.purse >= 0
  }
}
