// A Session runs the view with no terminal.
import ./places { Place }

const right = "\x1b[C"

type Player { state: App, session: ui.Session }

fn Player.new() -> Player {
  Player { state: App.new(1), session: ui.Session.new((80, 24)) }
}

// Returns the text on the screen after these keys are typed.
fn Player.press(edit self, keys: Str) -> Text {
  @session.send_keys(keys, uses_alt: false)
  @session.render((edit provider) => with ui.View = edit provider { show(edit @state) }).text()
}

fn screen_after(keys: Str) -> Text {
  var player = Player.new()
  player.press(keys)
}

test "the map names every place" {
  screen = screen_after("")
  for place in Place.all { expect screen.contains(place.label) }
}

test "an arrow picks the next place" { expect screen_after(right).contains("The dairy bins") }

test "Enter buys what the panel offers, until the money runs out" {
  var player = Player.new()
  expect player.press("").contains("Enter latch for $24")
  screen = player.press("\r")
  expect screen.contains("Sound latch ██████") and screen.contains("$41")
  expect player.press("{right}\r\x1b[A\r").contains("You can't afford that.")
  expect player.state.game.warden.purse == 17
}

test "u takes back a sale and a purchase, and leaves the watch where it is" {
  var player = Player.new()
  expect player.press("\rxw").contains("$53")
  expect player.press("u").contains("$41")
  expect player.press("u").contains("$65") and player.state.game.warden.post == :inn
  expect player.press("u").contains("There's nothing to undo.")
}
