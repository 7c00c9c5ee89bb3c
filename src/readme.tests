// The example in README.md. If this has to change, so does that.
import ./players { Player }
import ./screens { news_lines, notice }
import ./valley { Valley }

test "a first winter and spring in valley 0 go as README.md says" {
  var player = Player.joining(Valley.new(0))
  player.state.dialog = :help
  winter = player.press("\r")
  expect winter.contains("Year 1 · Winter · $65")
  expect winter.contains("Last autumn Alder got into the inn's bins, and she'll remember.")
  expect notice(player.press("\r")) == "Latched the inn's bins for $24."

  _ = player.press("s")
  stopped = player.wait(4s)
  expect stopped.contains("May week 1") and not player.state.is_running
  expect notice(stopped) == "Dusk has a new habit at the school bins. Space goes on."
  expect news_lines(stopped) == [
    "Apr 1 The bears are awake. There should be berries enough.",
    "Apr 2 Alder was shut out of the inn's bins.",
    "May 1 A first meal! Dusk found the school bins with no latch.",
    "",
  ]

  story = player.press("t")
  expect story.contains("Dusk and the school bins") and story.contains("It has led to 1 raid.")
  _ = player.press("\x1b")
  expect notice(player.press("\r")) == "Latched the school bins for $36."
  expect news_lines(player.press("nn")).has("May 3 Dusk was shut out of the school bins.")
}
