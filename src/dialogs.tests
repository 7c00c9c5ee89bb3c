import ./app { Page }
import ./players { Player, at_the_verdict }
import ./valley { Valley }
import ./wardens

test "the help fits the screen, and time waits for it" {
  var player = Player.new()
  screen = player.press("s?")
  expect screen.contains("You're the warden") and screen.contains("Press Enter to play valley 1")
  expect screen.contains("#        The trap.") and screen.contains("c        Set the trap")
  expect screen.contains("deaths down.") and screen.contains("1 to 4 turn the pages.")
  _ = player.wait(2s)
  expect player.press("\r").contains("Apr week 1") and player.state.game.warden.purse == 65
}

test "q asks first, on every page" {
  var player = Player.new()
  expect player.press("{each(Page.all).key}q").contains("The game isn't saved.")
  expect not player.press("n").contains("The game isn't saved.") and not player.session.has_quit()
  _ = player.press("qy")
  expect player.session.has_quit()
}

test "q asks after the verdict too, and staying leaves the family trees as they were" {
  var player = at_the_verdict()
  _ = player.press("2")
  trees = player.press("\x1b[B\x1b[B\t\x1b[B")
  expect player.press("q").contains("Leave the valley?") and not player.session.has_quit()
  expect player.press(each("n", "\x1b")) == trees and not player.session.has_quit()
  _ = player.press("qy")
  expect player.session.has_quit()
}

fn Player.opening(game: Valley, keys: Str, size: (Int, Int)) -> Player {
  var player = Player.joining(game)
  _ = player.press(keys)
  player.session.resize(size)
  _ = player.press("")
  player
}

test "no key leaves without a question, on any page, at any size or at any stage of the game" {
  set_time_limit(120s)
  var game = wardens.play(0, :idle, each(1, 20, none))
  if each(false, true) { game.advance() }
  (opening, size) = (each("1", "2", "3", "4", "?"), each((80, 24), (60, 20)))
  for event in Player.opening(game, opening, size).session.active_events() {
    var player = Player.opening(game, opening, size)
    player.session.send_event(event)
    _ = player.press("")
    expect not player.session.has_quit()
  }

  var leaver = Player.opening(game, opening, size)
  expect leaver.press("q").contains("Leave the valley?")
  _ = leaver.press("y")
  expect leaver.session.has_quit()
}
