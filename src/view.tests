// What holds of the whole screen. Each page's own tests are beside its view.
import ./places { Place }
import ./players { Player, screen_after }
import ./record
import ./wardens

test "an arrow picks the next place" { expect screen_after("\x1b[C").contains("The dairy bins") }

test "time stands still on another page" {
  var player = Player.new()
  _ = player.press("s2")
  expect player.wait(2s).contains("Apr week 1")
}

test "a terminal that's too small holds the game until it's enlarged" {
  var player = Player.new()
  _ = player.press("s")
  player.session.resize(each((79, 24), (80, 23)))
  expect player.wait(2s).contains("needs a terminal of 80 by 24")
  player.session.resize((80, 24))
  expect player.press("").contains("Apr week 1")
}

// A widget that has no room for its text ends it with an ellipsis.
fn Player.expect_whole(edit self, keys: Str) {
  expect @press(keys).lines().filter(line => line.contains("…")).is_empty()
}

// Looks at every place, habit, bear and year.
fn Player.look_everywhere(edit self) {
  game = @state.game
  for (page, count) in [
    ("2", record.stories(game).size),
    ("3", game.residents().size),
    ("4", game.year),
  ] {
    @expect_whole("{page}\x1b[H")
    for _ in 1..count { @expect_whole("\x1b[B") }
  }

  for place in Place.all {
    @state.cursor = place
    @expect_whole("1w")
  }
}

test "nothing is cut off on the smallest screen, on any page or in any week" (
  seed: u32,
  strategy: wardens.Strategy,
  year: calendar.Year,
  week: calendar.Week,
) {
  set_time_limit(120s)
  var player = Player.joining(wardens.play(seed, strategy, max(year, 1)))
  while player.state.game.year <= max(year, 1) and player.state.game.season is not :over {
    player.expect_whole("")
    if player.state.game.season == :awake(week) { player.look_everywhere() }
    player.play_on(strategy)
  }

  player.look_everywhere()
}

type Move = key(u8) | wait | resize(u8, u8)

test "no keys break the screen, in any year" (
  seed: u32,
  strategy: wardens.Strategy,
  year: calendar.Year,
  moves: List<Move>,
) {
  set_time_limit(120s)
  var player = Player.joining(wardens.play(seed, strategy, year))
  _ = player.press("")
  for move in moves {
    match move {
      :key(choice) => {
        events = player.session.active_events()
        player.session.send_event(events[choice % events.size])
      }
      :wait => player.session.advance(100ms)
      :resize(columns, rows) => player.session.resize((Int(columns) + 1, Int(rows) / 4 + 1))
    }

    _ = player.press("")
    if player.session.has_quit() { break }
    expect player.state.game.warden.purse >= 0
  }
}
