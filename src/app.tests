// Jobs and undo, work while the bears walk, and the passing of time, in that order.
import ./players {
  Player, alder, alder_sets_off, bramble, first_meals_since, screen_after, trap_at_the_inn,
}
import ./screens { gray, notice, red }
import ./wardens

test "Enter buys what the panel offers, until the money runs out" {
  var player = Player.new()
  expect player.press("").contains("Enter latch for $24")
  screen = player.press("\r")
  expect screen.contains("Sound latch ■■■■■■") and screen.contains("$41")
  expect player.press("\x1b[C\r\x1b[A\r").contains("You can't afford that.")
  expect player.state.game.warden.purse == 17
}

test "x has nothing to sell at open bins, and w stands watch there and then goes home" {
  var player = Player.joining(Valley.new(0))
  expect notice(player.press("x")) == "There's no latch or fence here to sell."
  watching = player.press("w")
  expect notice(watching)
    == "You stand watch at the inn's bins. Bears are put off, but won't forget."
  expect watching.contains("Disturbance 90") and watching.contains("end your watch")
  home = player.press("w")
  expect notice(home) == "You go home." and home.contains("Disturbance 30")
}

test "c sets the trap, moves it and takes it up, and u takes those back" {
  var player = Player.joining(Valley.new(0))
  expect player.press("").contains("c     set trap for $10")
  screen = player.press("c")
  expect notice(screen) == "Set the trap at the inn's bins for $10." and screen.contains("$55")
  expect screen.contains("Inn!#") and screen.contains("c     take up the trap")

  refused = player.press_at(:burn, "c")
  expect notice(refused) == "The trap belongs in the village." and not refused.contains("set trap")
  expect player.trap_and_purse() == (:inn, 55)
  expect player.press_at(:mill, "c").contains("Mill #") and player.trap_and_purse() == (:mill, 45)
  expect notice(player.press("c")) == "Took up the trap." and player.trap_and_purse() == (none, 45)
  _ = player.press("uu")
  expect player.trap_and_purse() == (:inn, 55)

  _ = player.press_at(:cider, "\r")
  expect notice(player.press_at(:mill, "c")) == "You can't afford that."
  expect player.trap_and_purse() == (:inn, 7)
  expect notice(player.press_at(:inn, "c")) == "Took up the trap."
}

test "work and the trap are sold in the very last week, and not after the verdict" {
  var player = Player.joining(wardens.play(0, :idle, 20))
  expect player.press("s{"n".repeat(27)}").contains("Oct week 4")
  _ = player.press_at(:inn, "\rcn")
  _ = player.press_at(:mill, "1c")
  expect player.trap_and_purse() == (:inn, 1300 - 36 - 10)
}

test "u takes back a sale and a purchase, and leaves the watch where it is" {
  var player = Player.new()
  expect player.press("\rxw").contains("$53")
  expect player.press("u").contains("$41")
  expect player.press("u").contains("$65") and player.state.game.warden.post == :inn
  expect player.press("u").contains("There's nothing to undo.")
}

test "undo takes back the trap and leaves the bear wanted, which alone changes nothing" {
  var player = trap_at_the_inn(1, :winter)
  _ = player.want(bramble)
  _ = player.press("u")
  expect player.trap_and_purse() == (none, 65) and player.wanted_on_pages() == [bramble]
  var ended = player.left_alone()
  expect ended.press("4").contains("Overrun: 1,880 points of trouble")
}

test "a week that has been played can't be undone" {
  expect screen_after("\rsu").contains("There's nothing to undo.")
}

test "a latch that's bought while a raider walks comes after it, and time stops for an undo" {
  var player = alder_sets_off()
  screen = player.press("\r")
  expect player.have_all_arrived() and player.coat_on_arrival(alder) == red
  expect notice(screen) == "Latched the inn's bins for $36. Too late for this week's raid."
  expect player.wait(2s).contains("Apr week 2 · fair crop · $29")

  undone = player.press("u")
  expect undone.contains("$65") and undone.contains("No latch")
}

test "a late latch counts from the next week, just like one that waited for the bears" {
  var hasty = alder_sets_off(), patient = alder_sets_off()
  _ = hasty.press("\r")
  _ = patient.wait(350ms)
  expect patient.have_all_arrived()
  expect notice(patient.press("\r")) == "Latched the inn's bins for $36."
  expect hasty.press("nn").contains("Apr 4 Alder was shut out of the inn's bins.")
  expect patient.wait(300ms).contains("Apr week 3")
  _ = patient.press("n")

  var first = copy hasty.state.game, second = copy patient.state.game
  while first.season is not :over {
    first.advance()
    second.advance()
  }

  expect first.journal == second.journal and first.bears == second.bears
  expect first.warden == second.warden and first.lore == second.lore
}

test "a trap that's set while a raider walks comes after it, and time stops" {
  var player = alder_sets_off()
  screen = player.press("c")
  expect player.have_all_arrived() and player.coat_on_arrival(alder) == red
  expect notice(screen) == "Set the trap at the inn's bins for $10. Too late for this week's raid."
  expect player.wait(2s).contains("Apr week 2 · fair crop · $55")
}

test "a latch that's sold while a bear walks has already shut it out" {
  var player = alder_sets_off("\r")
  expect player.press("").contains("$41") and player.press("x").contains("$53")
  expect player.coat_on_arrival(alder) == gray
  expect record.year_tally(player.state.game, 1).raids == 0
}

test "work at a place that isn't raided brings the bears in, and time goes on" {
  var player = alder_sets_off()
  player.state.cursor = :mill
  expect notice(player.press("\r")) == "Latched the mill bins for $36."
  expect player.have_all_arrived() and player.wait(300ms).contains("Apr week 3")
}

test "a job that's refused leaves the bears walking" {
  var player = alder_sets_off()
  player.state.cursor = :cider
  expect notice(player.press("\r")) == "You can't afford that."
  expect player.coat_on_arrival(alder) is none and player.wait(600ms).contains("Apr week 3")
}

test "calling it off brings walking bears in first, and counts from the next week" {
  var player = alder_sets_off("c3\x1b[Bc1")
  expect player.state.game.warden.wanted == bramble
  screen = player.want(bramble)
  expect player.have_all_arrived() and player.coat_on_arrival(alder) == red
  expect screen.contains("Apr 2 Alder raided the inn's bins.") and screen.contains("Inn!#")
  caught = player.wait(3s)
  expect caught.contains("Apr week 4") and notice(caught) == "Alder was caught at the inn's bins."
}

test "only s ends the winter, and then the weeks pass until Space" {
  var player = Player.new()
  expect player.press(" n").contains("The bears sleep until you press s.")
  expect player.wait(2s).contains("Winter")
  expect player.press("s").contains("Apr week 1 · fair crop")
  expect player.wait(600ms).contains("Apr week 2")
  _ = player.press(" ")
  expect player.wait(2s).contains("Apr week 2")
  _ = player.press("n")
  expect player.wait(2s).contains("Apr week 3")
}

test "time stops for the next winter" {
  var player = Player.new()
  _ = player.press("s{"n".repeat(27)} ")
  expect player.wait(2s).contains("Year 2 · Winter") and not player.state.is_running
}

test "time stops at a first meal, with the cursor on the place" {
  var player = Player.new()
  _ = player.press("fs")
  screen = player.wait(5s)
  expect screen.contains("A first meal!") and not player.state.is_running
  expect screen.contains("has a new habit at {player.state.cursor.title}.")
}

test "time stops in just the weeks when a bear discovers bins or an orchard" {
  var kinds = Set<places.Kind>()
  for seed in 0..8 {
    var state = App.new(u32(seed))
    state.wake_bears()
    while state.game.season is :awake(_) {
      state.is_running = true
      known = state.game.lore.habits.size
      for _ in 0..ticks_per_week { state.on_tick() }
      found = first_meals_since(known, state.game)
      expect state.is_running == (found.is_empty() and state.game.season is :awake(_))
      for habit in found { kinds.add(habit.place.kind) }
    }
  }

  expect kinds.size == 2
}
