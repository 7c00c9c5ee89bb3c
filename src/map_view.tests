import ./calendar
import ./players { Player, kestrel_sets_off, next_winter, screen_after }
import ./screens { bears_on_map }
import ./wardens

test "the map names every place" {
  screen = screen_after("")
  for place in Place.all { expect screen.contains(place.label) }
}

test "the map shows barriers, bushes, the watch and an open place that a bear knows" {
  expect screen_after("\rw").contains("@[■]Inn")
  expect screen_after("").count("!") == 1

  var player = Player.new()
  player.state.cursor = :burn
  expect player.press("").contains("○ Burn") and player.press("\r").contains("• Burn")
}

test "the map stretches to a larger terminal, with the dens below the sky" {
  var player = Player.new()
  player.session.resize((each(80, 131), each(24, 25, 31, 50)))
  screen = player.press("")
  for place in Place.all { expect screen.contains(place.label) }
  dens = screen.lines().first_where(line => line.contains("∩")) else panic("no dens")
  expect dens.count("∩") == 7 and not dens.contains("▄")
}

test "every bear is on the map once it has arrived" {
  var player = Player.new()
  _ = player.press("s ")
  _ = player.wait(1s)
  expect player.initials_on_map() == "ABCDE"
}

test "a latch that a bear wears down is shown as it was until the bear gets there" {
  var player = kestrel_sets_off()
  walking = player.press("")
  expect walking.contains("[■]Dairy ") and walking.contains("Sound latch ■■■···")
  arrived = player.wait(1s)
  expect arrived.contains("(■)Dairy!") and arrived.contains("Worn latch ■■····")
}

fn Player.cell_of(edit self, letter: Char) -> (Int, Int) {
  bears_on_map(@frame()).entry_list().first_where(entry => entry.value.letter == letter)?.key
    else panic("that bear isn't drawn")
}

test "a cub rests beside its mother, and sets off from her den" {
  var player = Player.idle_until(66, 8, :awake(16))
  expect player.cell_of('M') == (48, 2) and player.cell_of('y') == (49, 2)
  expect not bears_on_map(player.frame()).has((4, 2))

  _ = player.press("n")
  (x, y) = player.cell_of('M')
  expect x >= 48 and y == 1 and player.cell_of('y') == (x + 1, y)

  var winter = Player.joining(next_winter(player.state.game))
  expect bears_on_map(winter.frame()).get((4, 2))?.letter == 'Y'
}

fn letter_of(game: Valley, id: Size) -> Char {
  initial = bears.name(id).char_list()[0]
  if game.bears[id].born == game.year { initial.lower_ascii() } else { initial }
}

// Returns the letters of each family that's in the valley, with the mother's first.
fn families(game: Valley) -> List<List<Char>> {
  present = game.residents().filter(id => not game.is_away_this_week(id))
  (cubs, grown) = (
    present.filter(id => game.bears[id].born == game.year),
    present.filter(id => game.bears[id].born != game.year),
  )

  grown.map(her => {
    ([her] + cubs.filter(cub => game.lore.mothers[cub] == her)).map(id => letter_of(game, id))
  })
}

// Each bear on the map is in a row with its whole family. While they walk, others may hide some.
fn Player.check_families(edit self) {
  (cells, all) = (bears_on_map(@frame()), families(@state.game))
  is_walking = @state.tick < app.walking_ticks
  if not is_walking { expect cells.size == all.sum(family => family.size) }
  for (x, y), figure in cells {
    expect all.any(family => {
      own = family.find(figure.letter) else return false
      every at in 0..family.size {
        cells.get((x - own + at, y)) is some(drawn) and (drawn.letter == family[at] or is_walking)
      }
    })
  }
}

fn watch_the_map(seed: u32, strategy: wardens.Strategy, year: Int) {
  var player = Player.joining(wardens.play(seed, strategy, year))
  asleep = copy player.state.game
  dens = asleep.residents().map(id => ((4 + 4 * asleep.bears[id].den, 2), letter_of(asleep, id)))
  drawn = bears_on_map(player.frame()).map((cell, figure) => (cell, figure.letter))
  expect Map.of_pairs(drawn) == Map.of_pairs(dens)

  for _ in 0..=calendar.last_week {
    player.play_on(strategy)
    for _ in 0..=app.walking_ticks {
      player.check_families()
      player.state.on_tick()
    }
  }
}

test "a cub is drawn in its own den in winter, and beside its mother at every moment after it" (
  seed: u32,
  strategy: wardens.Strategy,
  year: calendar.Year,
) {
  set_time_limit(120s)
  watch_the_map(seed, strategy, max(year, 1))
}

test "a family that sets off in a crowd, from the map's right edge, is drawn whole" {
  watch_the_map(2, :idle, 2)
}
