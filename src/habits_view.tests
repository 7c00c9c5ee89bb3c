import ./lore { BearId, HabitId }
import ./players { Player }
import ./screens { notice }
import ./valley { Turn, after_turns }
import ./wardens

test "the family tree's lines join each cub to its mother" {
  heirs = [0, 1, 2, 3, 2, 1, 2].map(generation => record.Heir { habit: 0, generation, raids: 0 })
  story = Story { discovery: 0, protection: :open, heirs, carriers: 0 }
  expect List.filled_by(heirs.size, at => branches(story, at))
    == ["", "├ ", "│ ├ ", "│ │ └ ", "│ └ ", "└ ", "  └ "]
}

test "t traces the habit at this place back to its first meal" {
  var player = Player.new()
  expect player.press("t").contains("No bear has had a meal at the inn's bins.")
  player.state.cursor = :camp
  screen = player.press("t")
  expect screen.contains("Alder and the campsite bins")
    and screen.contains("It began before you came")
  expect player.press("\x1b").contains("Bakery")
}

test "Down picks the next habit, and its tree is shown" {
  var player = Player.joining(wardens.play(1, :idle, 9))
  var screens = player.press("2")
  for story in record.stories(player.state.game)[1..] {
    screens.add(player.press("\x1b[B"))
    expect player.state.traced == story.discovery
  }

  expect screens.contains("└ ") and screens.contains("shot")
}

test "a family tree counts a cub once, though it gave the habit up and was taught it again" {
  var player = Player.idle_until(2143, 5, :awake(16))
  expect notice(player.press_at(:cider, "\r")).starts_with("Fenced the cider orchard")
  expect player.press("n".repeat(7)).contains("Sep week 4")
  expect notice(player.press_at(:cider, "x")).starts_with("Sold the fence")
  expect player.press("nnnn").contains("Oct week 4")

  tree = player.press_at(:cider, "t")
  expect tree.contains("Dusk and the cider orchard") and tree.contains("It lives on in 4 bears.")
  expect tree.contains("It has led to 21 raids, and was handed down to")
    and tree.contains("│ 3 cubs.")
  (_, taught) = tree.cut_text("└ Juniper")
  rows = (taught else "").lines().filter(row => row.contains(" Pebble "))
  expect rows.map(row => row.contains("gave it up")) == [true, false]
}

// Returns the page of a discovery as one line, without its list, borders or scroll bar.
fn story_of(valley: Valley, discovery: HabitId) -> Text {
  var player = Player.joining(valley)

  // These valleys have no raid before the first winter, so the map's page can't be drawn for them.
  (player.state.page, player.state.traced) = (:habits, discovery)
  rows = player.press("").lines().filter_map(line => line.cut_text("││").1.map(row => "{row}"))
  rows.map(row => "{row.replace("│", "").replace("┃", "").trim()}").join(" ")
}

test "a family tree counts each bear once, however often it gives up and learns again" (
  turns: List<Turn>,
) {
  opening: List<Turn> = [:give_birth(0), :raid(0)]
  valley = after_turns(opening + turns + turns)

  for discovery, first in valley.lore.habits {
    if first.taught_by is not none { continue }
    var cubs = Set<BearId>(), carriers = Set<BearId>()
    for id, habit in valley.lore.habits {
      if valley.lore.discovery(id) != discovery { continue }
      if habit.taught_by is not none { cubs.add(habit.bear) }
      if habit.reward > 0 { carriers.add(habit.bear) }
    }

    story = story_of(valley, discovery)
    expect story.contains("handed down") == (cubs.size > 0)
    expect story.contains("handed down to {cubs.size.with_noun("cub", "cubs")}.") == (cubs.size > 0)
    expect story.contains("lives on in {carriers.size.with_noun("bear", "bears")}.")
      == (carriers.size > 0)
  }
}

test "a family tree that's long enough to scroll counts its cubs once each" {
  relearning: List<Turn> = [:raid(0), :give_up(0), :raid(0)]
  valley = after_turns(List.filled(14, Turn.give_birth(0)) + relearning)
  expect story_of(valley, 0).contains("handed down to 14 cubs. It lives on in 15 bears.")
}
