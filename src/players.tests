// A player at a screen of 80 by 24, with no terminal, for the tests of each page to use.
// screens.tests reads what the player sees.
import extra/term_ui as ui
import extra/tui
import ./app { App }
import ./bears
import ./lore { BearId, Habit }
import ./places { Place }
import ./screens { bears_on_map, notice }
import ./valley { Season, Valley }
import ./view
import ./wardens

// Bears are named in order of birth, so these are the same in every valley.
pub const alder = 0
pub const bramble = 1
pub const clover = 2
pub const fern = 5
pub const gorse = 6
pub const ivy = 8
pub const kestrel = 10
pub const aspen = 24
pub const heather = 31
pub const kale = 34
pub const quill = 40

pub data Player { state: App, session: ui.Session }

pub fn Player.new() -> Player { Player.joining(Valley.new(1)) }

pub fn Player.joining(game: Valley) -> Player {
  var state = App.showing(1, game)
  state.dialog = none
  Player { state, session: ui.Session.new((80, 24)) }
}

// Leaves a valley alone until the bears of that week have arrived.
pub fn Player.idle_until(seed: u32, year: Int, season: Season) -> Player {
  var game = wardens.play(seed, :idle, year)
  while game.season != season { game.advance() }
  Player.joining(game)
}

pub fn Player.left_alone(self) -> Player {
  var game = copy @state.game
  while game.season is not :over { game.advance() }
  Player.joining(game)
}

pub fn Player.frame(edit self) -> tui.Frame {
  @session.render((edit provider) => with ui.View = edit provider { view.show(edit @state) })
}

// Returns the text on the screen after these keys are typed.
pub fn Player.press(edit self, keys: Str) -> Text {
  @session.send_keys(keys, uses_alt: false)
  @frame().text()
}

pub fn Player.press_at(edit self, place: Place, keys: Str) -> Text {
  @state.cursor = place
  @press(keys)
}

pub fn screen_after(keys: Str) -> Text {
  var player = Player.new()
  player.press(keys)
}

pub fn Player.wait(edit self, time: Duration) -> Text {
  for _ in 0..time.ms() / 10 {
    @session.advance(10ms)
    _ = @press("")
  }

  @press("")
}

// Plays the next week or winter, after the warden's turn. A week is played as n plays it, or else
// by the clock, which leaves time running unless the week stops it.
pub fn Player.play_on(edit self, strategy: wardens.Strategy, by_clock: Bool = false) {
  var game = copy @state.game
  wardens.take_turn(edit game, strategy)
  self = Player.joining(game)
  if game.season is :winter {
    @state.wake_bears()
  } else if by_clock {
    @state.toggle_running()
    @state.on_tick()
  } else {
    @state.step()
  }
}

// Opens the page of bears, and goes down its list to this one.
pub fn Player.page_of(edit self, id: BearId) -> Text {
  row = @state.game.residents().find(id) else panic("it lives in the valley")
  @press("3\x1b[H{"\x1b[B".repeat(row)}")
}

// Presses c on this bear, and goes back to the map.
pub fn Player.want(edit self, id: BearId) -> Text {
  _ = @page_of(id)
  @press("c1")
}

// Returns the bears whose pages say that they're wanted.
pub fn Player.wanted_on_pages(edit self) -> List<BearId> {
  ids = @state.game.residents().filter(id => @page_of(id).contains("Wanted for the trap."))
  _ = @press("1")
  ids
}

pub fn Player.trap_and_purse(self) -> (Place?, Int) {
  (@state.game.warden.trap, @state.game.warden.purse)
}

// Returns the letters of the bears on the map, in alphabetical order.
pub fn Player.initials_on_map(edit self) -> Text {
  bears_on_map(@frame()).map((_, figure) => "{figure.letter}").sorted().join("")
}

// Returns the color of a grown bear that's drawn at the place that it visits this week, or none if
// it isn't there yet.
pub fn Player.coat_on_arrival(edit self, id: BearId) -> tui.Color? {
  figures = bears_on_map(@frame())
  visits = @state.game.visits
  visit = visits.first_where(each => each.bear == id) else panic("it went out")
  crowd = visits.filter(other => other.place == visit.place)
  position = crowd.find(visit) else panic("a visit is in its own crowd")
  figure = try figures.get((visit.place.x + position, visit.place.y - 1))
  if figure.letter == bears.name(id).char_list()[0] { figure.coat } else { none }
}

pub fn Player.have_all_arrived(edit self) -> Bool {
  ids = @state.game.visits.map(visit => visit.bear)
  ids.all(id => @coat_on_arrival(id) is not none)
}

// Plays valley 0 until Alder sets off for the inn, in April week 2, with time running.
pub fn alder_sets_off(winter_keys: Str = "") -> Player {
  var player = Player.joining(Valley.new(0))
  _ = player.press("{winter_keys}s")
  expect player.wait(600ms).contains("Apr week 2") and player.coat_on_arrival(alder) is none
  player
}

// Plays until Kestrel sets off for the dairy, whose latch she takes from three points to two.
pub fn kestrel_sets_off() -> Player {
  var player = Player.joining(wardens.play(1, :barriers_only, 4))
  for _ in 0..7 { player.play_on(:barriers_only) }
  player.state.cursor = :dairy
  player
}

// Leaves valley 0 alone until the bears of that week have arrived, and sets the trap at the inn.
pub fn trap_at_the_inn(year: Int, season: Season) -> Player {
  var player = Player.idle_until(0, year, season)
  expect notice(player.press("c")) == "Set the trap at the inn's bins for $10."
  player
}

// Leaves valley 0 alone until its verdict is on the screen.
pub fn at_the_verdict() -> Player {
  var player = Player.joining(wardens.play(0, :idle, 20))
  expect player.press("s{"n".repeat(28)}").contains("After twenty years")
  player
}

// Returns the discoveries in the village that have been made since there were `known` habits.
pub fn first_meals_since(known: Size, game: Valley) -> List<Habit> {
  game.lore.habits[known..].filter(habit => habit.place.kind.is_village and habit.taught_by is none)
}

// Returns the valley once the year is over, if no more bears are caught.
pub fn next_winter(game: Valley) -> Valley {
  var later = copy game
  if later.warden.trap is some(place) { later.toggle_trap(place) }
  while later.season is :awake(_) { later.advance() }
  later
}
