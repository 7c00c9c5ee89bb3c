// Stories of the trap and the wanted bear, which each run through several pages.
import ./lore { reward_at }
import ./news
import ./players { Player, alder, alder_sets_off, bramble, fern, ivy, kestrel, trap_at_the_inn }
import ./screens { gray, notice }
import ./valley { Valley }

test "a catch at a latch stops time, and the bear fattens over the pass until winter" {
  var player = alder_sets_off("\rc")
  walking = player.press("")
  expect walking.contains("[■]Inn #") and walking.contains("c     set trap for $10")

  caught = player.wait(2s)
  expect caught.contains("Apr week 2 · fair crop · $31") and not caught.contains("#")
  expect notice(caught) == "Alder was caught at the inn's bins."
  expect caught.contains("Sound latch ■■■■■■") and player.coat_on_arrival(alder) == gray
  expect reward_at(player.state.game.lore, alder, :inn) == 50
    and player.state.game.bears[alder].fat == 136

  _ = player.press("n")
  away = player.wait(1s)
  expect player.initials_on_map() == "BCDE" and away.contains("Alder     away        50")
  page = player.press("3")
  expect page.contains("Fat 144") and page.contains("Over the pass until winter.")
  expect not page.contains("first choice") and page.count("not next week") == 7

  october = player.press("1{"n".repeat(25)}3")
  expect october.contains("Oct week 4") and october.contains("Fat 344")
  _ = player.press("1n")
  expect player.initials_on_map().contains("A")
    and reward_at(player.state.game.lore, alder, :inn) == 50
  home = player.press("3")
  expect home.contains("Fat 124") and home.contains("Trap-wise") and not home.contains("the pass")
}

test "a cub that's caught with its mother learns nothing, and comes home with her" {
  var player = trap_at_the_inn(2, :winter)
  screen = player.press_at(:bog, "s")
  expect notice(screen) == "Alder was caught at the inn's bins, with 1 cub."
  expect player.state.cursor == :inn and player.state.game.bears[fern].fat == 48
  expect player.wait(2s).contains("Apr week 1") and player.press("").contains("Inn!")

  _ = player.press("n")
  away = player.wait(1s)
  expect not away.contains("Inn!") and not player.initials_on_map().contains("f")
  _ = player.press("n".repeat(26))
  expect player.state.game.bears[fern].fat == 264

  expect player.press("n").contains("Year 3 · Winter")
  game = player.state.game
  expect game.residents().has(alder) and game.residents().has(fern)
  expect game.lore.habits.all(habit => habit.bear != fern)
  expect player.press("4\x1b[A").contains("Alder was caught at the inn's bins")
}

test "a bear that was caught as a cub passes the trap, and a first meal outranks a catch" {
  var player = trap_at_the_inn(2, :awake(0))
  expect notice(player.press("nn")) == "Alder was caught at the inn's bins, with 1 cub."
  expect reward_at(player.state.game.lore, alder, :inn) == 66
    and reward_at(player.state.game.lore, fern, :inn) == 50

  expect player.press("n".repeat(26)).contains("Year 3 · Winter")
  expect player.press_at(:inn, "cs").contains("Apr 1 Fern raided the inn's bins.")
  expect player.state.game.warden.trap == :inn

  screen = player.press("n")
  expect notice(screen) == "Dusk has a new habit at the dairy bins. Space goes on."
  expect player.state.cursor == :dairy
  expect screen.contains("A first meal! Dusk") and screen.contains("A first meal! Kestrel")
  expect screen.contains("Apr 2 Clover was caught at the inn's bins.")
}

test "a bear that isn't wanted is shut out as if no trap were there" {
  var player = Player.joining(Valley.new(0))
  _ = player.press("\rc")
  _ = player.want(bramble)
  expect reward_at(player.state.game.lore, alder, :inn) == 75
  expect player.press("sn").contains("Apr 2 Alder was shut out of the inn's bins.")
  expect reward_at(player.state.game.lore, alder, :inn) == 50
    and player.trap_and_purse() == (:inn, 31)
  expect not player.page_of(alder).contains("Trap-wise")
}

test "the trap waits for the wanted youngster, though an older bear comes first" {
  var player = trap_at_the_inn(4, :awake(22))
  _ = player.want(ivy)
  _ = player.press(" ")
  expect player.wait(3s).contains("Sep week 4") and player.state.game.bears[kestrel].raids == 25
  _ = player.press(" ")
  screen = player.wait(3s)
  expect screen.contains("Oct week 1") and notice(screen) == "Ivy was caught at the inn's bins."
  (_, later) = screen.cut_text("Oct 1 Fern raided the inn's bins.")
  expect later is some(lines) and lines.contains("Oct 1 Ivy was caught at the inn's bins.")
  expect player.state.game.warden.trap is none and player.wanted_on_pages().is_empty()

  expect player.press("nnnn").contains("Year 5 · Winter")
  report = news.winter_report(player.state.game).map(run => run.text)
  expect report.has("Ivy has settled over the pass. ")
  expect report.has("Fern was shot. ") and report.has("Kestrel was shot. ")
  expect player.press("4").contains("Trouble so far: 229")
}

test "the trap waits for a bear that never comes, and works as usual once it has died" {
  var player = trap_at_the_inn(4, :awake(22))
  _ = player.want(kestrel)
  for week in [1, 3] {
    screen = player.press("nn")
    for name in ["Fern", "Ivy"] {
      expect screen.contains("Oct {week} {name} raided the inn's bins.")
    }
  }

  expect player.press("nn").contains("Year 5 · Winter")
  game = player.state.game
  expect game.bears[kestrel].fate == :shot
    and game.warden.wanted is none
    and game.warden.trap == :inn
  expect player.press("s").contains("Apr 1 Ivy was caught at the inn's bins")
}

test "a bear stays wanted through the winter, and when the trap is moved" {
  var player = trap_at_the_inn(3, :awake(27))
  _ = player.want(kestrel)
  expect player.press("n").contains("Year 4 · Winter") and player.wanted_on_pages() == [kestrel]
  _ = player.press_at(:camp, "c")
  expect player.trap_and_purse() == (:camp, 240)
  expect player.press("s").contains("Apr 1 Kestrel was caught at the campsite bins")
}
