import ./app { Page }
import ./players {
  Player, alder, alder_sets_off, bramble, clover, fern, kestrel, kestrel_sets_off, next_winter,
  quill, trap_at_the_inn,
}
import ./screens { notice, panel_rows }
import ./wardens

test "a place that's known to more bears than fit shows whole numbers, and counts the rest" {
  var player = Player.joining(wardens.play(1, :idle, 10))
  player.state.cursor = :tarn
  screen = player.press("")
  expect screen.contains("Known to 11 bears") and not screen.contains("4…")
  expect screen.count("■■■■■·····  44") == 8 and screen.contains("and 3 more")
}

test "a wild place needs no work, and a clearing has young bushes once it's planted" {
  var player = Player.joining(Valley.new(0))
  expect player.press_at(:bog, "").contains("The crop shows in April")
  expect notice(player.press("\r")) == "This place is wild, and needs nothing from you."
  expect notice(player.press("t")) == "Meals in the wild trouble nobody."

  planted = player.press_at(:burn, "\r")
  expect notice(planted) == "Planted berries at the Old Burn for $36."
  expect planted.contains("Young bushes") and planted.contains("They fruit next year")
  expect notice(player.press("u")) == "Undone."
}

test "berries aren't sold in the last year, in winter or after it" {
  var player = Player.joining(wardens.play(0, :idle, 20))
  player.state.cursor = :burn
  screen = player.press(each("\r", "s\r"))
  expect notice(screen) == "Berries planted now would never bear." and screen.contains("$1300")
  expect screen.contains("Too late to plant") and not screen.contains("plant for")
  expect not screen.contains("Berries would grow here")
  expect notice(player.press("u")) == "There's nothing to undo."
}

test "berries from the last winter but one are sold, and bear" {
  var player = Player.joining(wardens.play(0, :idle, 19))
  player.state.cursor = :burn
  offer = player.press("")
  expect offer.contains("$1235") and offer.contains("Berries would grow here")
  expect player.press("\r").contains("$1199")
  _ = player.press("s{"n".repeat(28)}")
  player.state.cursor = :burn
  screen = player.press("\r")
  expect screen.contains("Year 20 · Winter") and screen.contains("Your berries")
  expect notice(screen) == "That's planted already."
}

test "while a bear walks, the panel's price is the one that's paid after its wear" {
  var player = kestrel_sets_off()
  expect player.press("").contains("sell for $4")
  expect notice(player.press("x")) == "Sold the latch from the dairy bins for $4."
  expect player.press("u").contains("Worn latch ■■····")
}

// Returns the panel's last rows, from the one that says how many bears know the place.
fn known_to(screen: Str) -> List<Text> {
  rows = panel_rows(screen).filter(row => not row.is_empty())
  first = rows.find_where(row => row.starts_with("Known to ") or row == "No bear knows it")
    else panic("the panel doesn't say who knows the place")
  copy rows[first..]
}

test "a panel lists a bear that will come home from over the pass, though the map has no !" {
  var player = trap_at_the_inn(1, :winter)
  _ = player.press("snn")
  screen = player.wait(1s)
  expect screen.contains("Apr week 3") and not screen.contains("Inn!")
  expect known_to(screen) == ["Known to 1 bear", "Alder     away        50"]
  expect known_to(player.press_at(:larch, ""))
    == ["Known to 2 bears", "Bramble   ■■■■■·····  44", "Alder     away        44"]

  home = player.press_at(:inn, "n".repeat(26))
  expect home.contains("Year 2 · Winter")
  expect known_to(home) == ["Known to 1 bear", "Alder     trap-wise   50"]
}

test "a bear that will come home only to be shot is listed as away, and so is her cub" {
  var player = trap_at_the_inn(2, :awake(20))
  _ = player.press_at(:inn, "nnn")
  _ = player.wait(1s)
  screen = player.press_at(:inn, "")
  expect screen.contains("Sep week 4")
  expect known_to(screen)
    == ["Known to 2 bears", "Alder     away        66", "Fern      away        66"]
  expect player.page_of(alder).contains("To be shot this winter.")
}

// Checks who's listed on each panel against who will be in the valley, dead or alive, in winter.
// Returns how many of the bears that didn't fit are away.
fn Player.check_regulars(edit self) -> Int {
  (game, winter) = (copy @state.game, next_winter(@state.game))
  away = game.residents().filter(id => {
    game.bears[id].caught is some(date) and date.year == game.year and date != game.today()
  })

  var hidden = 0
  for place in Place.all {
    habits = game.lore.habits
      .filter(
        habit => habit.place == place and habit.reward > 0 and game.residents().has(habit.bear)
      )
      .filter(habit => not away.has(habit.bear) or winter.bears[habit.bear].fate != :moved)
      .sorted_by(habit => (away.has(habit.bear), -habit.reward))
    screen = @press_at(place, "")
    rows = known_to(screen)
    expect not screen.contains("…")
    expect rows[0] == match habits.size {
      0 => "No bear knows it"
      else => "Known to {habits.size.with_noun("bear", "bears")}"
    }

    shown = rows[1..].find_where(row => row.starts_with("and ")) else rows.size - 1
    for at, habit in habits[..shown] {
      row = rows[at + 1]
      expect row.starts_with(bears.name(habit.bear)) and row.ends_with(" {habit.reward}")
      expect row.contains(" away ") == away.has(habit.bear)
    }

    if shown < habits.size { expect rows[shown + 1] == "and {habits.size - shown} more" }
    hidden += habits[shown..].count(habit => away.has(habit.bear))
    is_in_danger = place.kind.is_village
      and game.warden.condition(place) < 3
      and habits.any(habit => not away.has(habit.bear))
    expect screen.contains("{place.label}!") == is_in_danger
  }

  hidden
}

// Traps for a year in a valley that was left alone until then, so that its panels are crowded.
// It looks in the week of each catch, and in the next.
fn watch_the_panels(seed: u32, year: Int) -> Int {
  var game = wardens.play(seed, :idle, year), hidden = 0, follows_catch = false
  for _ in 0..=calendar.last_week {
    wardens.take_turn(edit game, :trapper)
    game.advance()
    has_catch = game.visits.any(visit => visit.outcome is :caught)
    var player = Player.joining(game)
    if has_catch or follows_catch { hidden += player.check_regulars() }
    follows_catch = has_catch
  }

  hidden
}

test "a panel counts each bear that knows its place, if it's in the valley or will come home" (
  seed: u32,
  year: calendar.Year,
) {
  set_time_limit(120s)
  _ = watch_the_panels(seed, max(year, 1))
}

test "a crowded panel counts the bears that are away, though they don't fit" {
  set_time_limit(120s)
  expect [8, 11, 14, 17].sum(year => watch_the_panels(4, year) + watch_the_panels(5, year)) > 0
}

test "before the trap is paid for, the panel says who would settle, at the next week's ages" {
  var player = Player.joining(wardens.play(0, :idle, 2))
  for year in 2..=4 {
    // Fern is a cub in year 2.
    _ = player.press("s{"n".repeat(26)}")
    expect player.press_at(:inn, "").contains("Fern      may settle") == (year > 2)
    _ = player.press("n")
    expect player.press_at(:inn, "").contains("Fern      may settle") == (year < 4)
    _ = player.press("n")
  }
}

test "nobody would settle once the last week has been played" {
  var player = Player.joining(wardens.play(0, :idle, 20))
  for (keys, is_marked) in [("s{"n".repeat(26)}", true), ("n", false), ("n1", false)] {
    _ = player.press(keys)
    screens = Place.all.map(place => player.press_at(place, ""))
    expect screens.any(screen => screen.contains("settle")) == is_marked
  }
}

// Returns the initials of the bears that the panel marks, in their own rows or among the rest.
fn marked_on_panel(screen: Str, label: Str, word: Str) -> List<Char> {
  var initials = List<Char>()
  for row in panel_rows(screen) {
    if row.contains(label) { initials.push(row.char_list()[0]) }
    for group in row.split(',') {
      if group.trim().strip_prefix("{word} ") is some(rest) { initials.append(rest.char_list()) }
    }
  }

  initials.sorted()
}

fn initials_of(ids: [Size]) -> List<Char> { ids.map(id => bears.name(id).char_list()[0]).sorted() }

// Steady trapping keeps the village quiet, so half of these were left alone until the year before.
fn trapped_winters() -> List<Valley> {
  var games = List<Valley>()
  for seed in [4, 5] {  // In these, as many as eleven bears come to know one place.
    for year in 2..=20 {
      var late = wardens.play(u32(seed), :idle, year - 1)
      while late.year < year {
        wardens.take_turn(edit late, :trapper)
        late.advance()
      }

      games += [late, wardens.play(u32(seed), :trapper, year)]
    }
  }

  games
}

test "a village panel marks all of its trap-wise and its young, even those that don't fit" {
  set_time_limit(120s)
  var crowded = 0
  for game in trapped_winters() {
    year = game.year
    var player = Player.joining(game)
    for place in Place.all {
      screen = player.press_at(place, "")
      ids = game.residents()
        .filter(id => place.kind.is_village and game.lore.recall(id, place) is not none)
      wise = ids.filter(id => game.bears[id].caught is not none)
      young = ids.filter(id => not wise.has(id) and year - game.bears[id].born is 1 | 2)
      expect marked_on_panel(screen, "trap-wise", "wise") == initials_of(wise)
      expect marked_on_panel(screen, "may settle", "settle") == initials_of(young)
      expect not screen.contains("…")
      if screen.contains(" wise ") { crowded += 1 }
    }
  }

  expect crowded > 0
}

fn wanted_line(screen: Str) -> Text { panel_rows(screen)[5] }

test "every village panel names the wanted bear, and no other panel does" {
  var player = Player.joining(Valley.new(0))
  for (id, line) in [(bramble, "Wanted: Bramble"), (clover, "Wanted: Clover")] {
    _ = player.want(id)
    for place in Place.all {
      screen = player.press_at(place, "")
      expect screen.contains(line) == (place.kind is :bins | :orchard)
      expect screen.count("Wanted") == screen.count(line)
    }
  }

  _ = player.want(clover)
  for place in Place.all { expect not player.press_at(place, "").contains("Wanted") }
  for page in Page.all { expect not player.press("{page.key}").contains("Wanted") }
}

test "the panel names the wanted bear until it has walked into the trap" {
  var player = alder_sets_off("c3c1")
  expect player.press("").contains("Wanted: Alder")
  caught = player.wait(2s)
  expect notice(caught) == "Alder was caught at the inn's bins." and not caught.contains("Wanted")
}

test "the wanted bear's name pushes nothing off a panel, however crowded" {
  set_time_limit(120s)
  for game in trapped_winters() {
    var plain = Player.joining(game), wanting = Player.joining(game)
    id = game.residents()[0]
    _ = wanting.want(id)
    line =
      "{if game.bears[id].caught is none { "Wanted:" } else { "Can't catch" }} {bears.name(id)}"
    for place in Place.all.filter(each => each.kind.is_village) {
      (without, named) = (plain.press_at(place, ""), wanting.press_at(place, ""))
      expect wanted_line(named) == line and named.lines()[7..] == without.lines()[7..]
    }
  }
}

// Alder was caught in the first spring. She's home again, with her cub Kestrel.
fn after_alder_came_home() -> Player {
  var player = trap_at_the_inn(1, :winter)
  expect player.press_at(:inn, "s{"n".repeat(28)}").contains("Year 2 · Winter")
  player
}

test "a village panel says so if the wanted bear can't be caught, and the trap is still sold" {
  var player = after_alder_came_home()
  expect wanted_line(player.want(alder)) == "Can't catch Alder"
  expect player.page_of(alder).contains("Wanted for the trap.")
  expect wanted_line(player.want(fern)) == "Wanted: Fern"
  expect wanted_line(player.want(kestrel)) == "Can't catch Kestrel"
  for place in Place.all {
    screen = player.press_at(place, "")
    expect screen.contains("Can't catch Kestrel") == (place.kind is :bins | :orchard)
    expect not screen.contains("Wanted")
  }

  page = player.page_of(kestrel)
  expect page.contains("Wanted, but its mother is trap-wise.") and not page.contains("Wanted for")
  _ = player.press_at(:inn, "1c")
  expect player.trap_and_purse() == (:inn, 110)
}

test "a trap-wise mother's cub can be caught again from the last week of October" {
  var player = after_alder_came_home()
  _ = player.want(kestrel)
  screen = player.press_at(:inn, "cs{"n".repeat(26)}")
  expect screen.contains("Oct week 3") and player.state.game.warden.trap == :inn
  expect wanted_line(player.press_at(:inn, "")) == "Can't catch Kestrel"
  for date in ["Year 2 · Oct week 4", "Year 3 · Winter"] {
    expect player.press("n").contains(date) and player.wanted_on_pages() == [kestrel]
    expect wanted_line(player.press_at(:inn, "")) == "Wanted: Kestrel"
  }
}

test "the very last week goes by next year's ages too, though there's no next year" {
  var player = Player.idle_until(0, 19, :winter)
  _ = player.press_at(:camp, "cs{"n".repeat(28)}")
  expect player.page_of(quill).contains("cub, born to Garnet")
  _ = player.want(quill)
  expect wanted_line(player.press_at(:inn, "")) == "Can't catch Quill"

  expect player.press("s{"n".repeat(26)}").contains("Year 20 · Oct week 3")
  _ = player.wait(1s)
  expect wanted_line(player.press_at(:inn, "")) == "Can't catch Quill"
  _ = player.press("n")
  expect player.wait(1s).contains("Year 20 · Oct week 4")
  expect wanted_line(player.press_at(:inn, "")) == "Wanted: Quill"
  expect player.page_of(quill).contains("Wanted for the trap.")
}

// Plays the next week, and the winter too if that comes first.
fn after_next_week(game: Valley) -> Valley {
  var later = copy game
  later.advance()
  if later.season is :winter { later.advance() }
  later
}

// Wants this bear, and tries what the screen says of that by setting the trap wherever the bear is
// about to go. Returns true if it came to the trap, and passed it.
fn try_the_wanted_line(valley: Valley, id: Size) -> Bool {
  var game = copy valley
  game.want(id)
  if game.warden.trap is some(place) { game.toggle_trap(place) }
  var player = Player.joining(game)
  line = wanted_line(player.press(""))
  is_hopeless = line == "Can't catch {bears.name(id)}"
  expect is_hopeless or line == "Wanted: {bears.name(id)}"

  player.state.followed = id
  page = player.press("3")
  blames_mother = is_hopeless and game.bears[id].caught is none
  expect page.contains("Wanted, but its mother is trap-wise.") == blames_mother
  expect page.contains("Wanted for the trap.") == not blames_mother

  visit = after_next_week(game).visits.first_where(made => made.bear == id) else {
    if game.bears[id].caught is not none { expect is_hopeless }
    return false
  }

  game.toggle_trap(visit.place) catch _ { return false }
  expect after_next_week(game).visits.any(made => made.outcome is :caught) == not is_hopeless
  is_hopeless
}

// Traps for a year in a valley that was left alone until then. In the next, it tries each bear
// in the winter, in `week`, and in the last week of October. Returns the bears that passed the
// trap.
fn try_wanting_each(seed: u32, year: Int, week: calendar.Week) -> List<bears.Bear> {
  var game = wardens.play(seed, :idle, year - 1), passed = List<bears.Bear>()
  while game.year <= year and game.season is not :over {
    is_due = game.season is :winter | :awake(27) or game.season == :awake(week)
    if game.year == year and is_due {
      passed += game.residents()
        .filter(id => try_the_wanted_line(game, id))
        .map(id => game.bears[id])
    }

    if game.year < year or game.today().week == week { wardens.take_turn(edit game, :trapper) }
    game.advance()
  }

  passed
}

test "the panel says that it can't catch the wanted bear just when that bear would pass the trap" (
  seed: u32,
  year: calendar.Year,
  week: calendar.Week,
) {
  set_time_limit(120s)
  _ = try_wanting_each(seed, max(year, 2), week)
}

test "both the trap-wise and their cubs are seen to pass a trap that can't catch them" {
  set_time_limit(120s)
  passed = [3, 5, 7, 9, 20].flat_map(year => try_wanting_each(0, year, 12))
  expect passed.any(bear => bear.caught is none) and passed.any(bear => bear.caught is not none)
}
