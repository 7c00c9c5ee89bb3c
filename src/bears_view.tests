import ./players { Player, aspen, at_the_verdict, bramble, clover, screen_after }
import ./wardens

test "the page of bears shows the sum behind a bear's choice" {
  screen = screen_after("3")
  expect screen.contains("Alder, a female of 10")
  expect screen.contains("Camp        75   13    30    32  Alder, yr 0")
  expect screen.contains("Larch       43    5     0    38  Alder, yr 0")
  expect screen.contains("Its first choice next is Larch Meadow.")
  expect screen_after("3\x1b[B").contains("Bramble, a female of 8")
}

test "a newcomer has nowhere in mind" {
  var player = Player.idle_until(0, 12, :winter)
  page = player.page_of(aspen)
  expect page.contains("Aspen, a female of 3")
  expect page.contains("It has nowhere in mind, so it will wander.")
}

test "a cub's places are credited to the bear that found them" {
  var player = Player.joining(wardens.play(1, :idle, 2))
  screen = player.press("snnnn3\x1b[F")
  expect screen.contains("cub, born to Ember") and screen.contains("Ember, yr 0")
  expect not screen.contains("…")
}

test "a cub's page doesn't rule out the place where its mother is about to take it" {
  var player = Player.joining(wardens.play(1, :idle, 2))
  screen = player.press("snnnn3\x1b[F")
  cub = player.state.followed else panic("a bear is picked")
  _ = player.press("1n")
  place = player.state.game.bears[cub].place else panic("it went out")
  row = screen.lines().first_where(line => line.contains("││ {place.label} ")) else panic("no row")
  expect player.state.game.bears[cub].born == 2 and not row.contains("not next week")
  expect row.contains("mother decides")
}

// `screen` is the bear's page a week before `visit`, which came after the `earlier` ones.
fn check_forecast(screen: Str, visit: valley.Visit, earlier: [valley.Visit]) {
  rows = screen.lines().filter(line => line.contains("││ {visit.place.label} "))
  expect not rows.any(row => row.contains("not next week"))

  // A cub's own hunger emboldens nobody.
  if visit.is_cub { expect not screen.contains("bold") }
  if visit.is_cub or visit.guide is :scent { return }

  // Only a family that got there first turns a bear from its first choice.
  first = Place.all.first_where(place => screen.contains("first choice next is {place.title}."))
    else panic("it went by memory, with nowhere in mind")
  expect visit.place == first or earlier.any(other => other.place == first)
}

test "what the page of bears says of next week comes true" (
  seed: u32,
  strategy: wardens.Strategy,
  year: calendar.Year,
) {
  set_time_limit(120s)
  var player = Player.joining(wardens.play(seed, strategy, max(year, 1)))
  player.session.resize((80, 40))  // This is tall enough for every place.
  for _ in 0..=calendar.last_week {
    var next = copy player.state.game
    next.advance()
    for at, visit in next.visits {
      player.state.followed = visit.bear
      check_forecast(player.press("3"), visit, next.visits[..at])
    }

    player.state = App.showing(1, next)
    player.state.dialog = none
  }
}

test "c on the page of bears wants the picked bear, in place of any other, or calls it off" {
  var player = Player.joining(Valley.new(0))
  expect player.page_of(bramble).lines()[23].contains(" c want it ")
  expect player.press("c").lines()[23]
    == " ↑↓ pick a bear  Tab scroll its places  c call it off  Esc back  ? help  q quit"
  expect player.wanted_on_pages() == [bramble] and player.trap_and_purse() == (none, 65)
  _ = player.want(clover)
  expect player.wanted_on_pages() == [clover]
  _ = player.want(clover)
  expect player.wanted_on_pages().is_empty()
}

test "after the verdict, the page of bears doesn't offer c, and it does nothing" {
  var player = at_the_verdict()
  screen = player.press("3")
  expect not screen.lines()[23].contains(" c ") and player.press("c") == screen
  expect player.state.game.warden.wanted is none
}
