// Games that are played through the keys, beside the same decisions made straight on a valley.
// Whatever else the player does, the two have to stay the same game, and the screen has to show it.
import random
import ./app
import ./bears
import ./calendar
import ./lore { BearId }
import ./places { Place }
import ./players { Player }
import ./valley { Valley }
import ./warden { Warden }
import ./wardens

table Move | keys: Str {
  build    | "\r"
  sell     | "x"
  trap     | "c"
  undo     | "u"
  watch    | "w"
  spring   | "s"
  step     | "n"
  pause    | " "
  pace     | "f"
  up       | "\x1b[A"
  down     | "\x1b[B"
  right    | "\x1b[C"
  left     | "\x1b[D"
  scroll   | "\x1b[6~"
  trace    | "t"
  tab      | "\t"
  valley   | "1"
  habits   | "2"
  bears    | "3"
  years    | "4"
  help     | "?"
  quit     | "q"
  escape   | "\x1b"
  wait     | ""
  shrink   | ""
}

type Job = build(Place) | sell(Place) | trap(Place)

// A game as its decisions. Undo takes a job off the list, as if it had never been done.
type Decisions {
  // The game as it was when time last moved.
  settled: Valley,
  // The warden as it was just before that.
  began: Warden,
  jobs: List<Job> = [],
  post: Place?,
  wanted: BearId?,
}

fn do_job(edit game: Valley, job: Job) -> Bool {
  match job {
    :build(place) => _ = game.build(place) catch _ { return false }
    :sell(place) => _ = game.sell(place) catch _ { return false }
    :trap(place) => game.toggle_trap(place) catch _ { return false }
  }

  true
}

fn Decisions.game(self) -> Valley {
  var game = copy @settled
  for job in @jobs { _ = do_job(edit game, job) }
  game.stand_watch(@post)
  game.want(@wanted)
  game
}

fn Decisions.decide(edit self, job: Job) {
  var game = @game()
  if do_job(edit game, job) { @jobs.push(job) }
}

fn Decisions.advance(edit self) {
  @settled = @game()
  @began = @settled.warden
  @settled.advance()
  @wanted = @settled.warden.wanted
  @jobs.clear()
}

// A valley's luck is private, and a difference in it shows in the weeks that follow.
fn expect_same(played: Valley, decided: Valley) {
  expect played.year == decided.year and played.season == decided.season
  expect played.warden == decided.warden
    and played.bears == decided.bears
    and played.lore == decided.lore
  expect played.visits == decided.visits
    and played.journal == decided.journal
    and played.crops == decided.crops
}

type Match { player: Player, decisions: Decisions, is_small: Bool = false, screen: Text = "" }

fn Match.new(game: Valley) -> Match {
  var played = Match {
    player: Player.joining(game),
    decisions: Decisions {
      settled: game,
      began: game.warden,
      post: game.warden.post,
      wanted: game.warden.wanted,
    },
  }

  played.press("")
  played
}

// Types these keys, and keeps the screen for the checks that follow.
fn Match.press(edit self, keys: Str) { @screen = @player.press(keys) }

fn Match.is_walking(self) -> Bool {
  @player.state.tick < app.walking_ticks and not @player.state.game.visits.is_empty()
}

// Says whether the trap can't catch this bear, as far as the player has seen.
fn Match.is_hopeless(self, id: BearId) -> Bool {
  game = @player.state.game
  if @is_walking() and game.bears[id].caught == game.today() { return false }
  follows = game.bears[id].born == game.year and game.season is not (:awake(27) | :over)
  game.bears[id].caught is not none
    or (follows and game.lore.mothers[id] is some(her) and game.bears[her].caught is not none)
}

// Reads every latch, fence, watch and trap off the map, and the picked one and the wanted bear off
// the panel.
fn Match.expect_shown(self, keeper: Warden) {
  named = if @player.state.cursor.kind.is_village { keeper.wanted } else { none }
  for (words, is_hopeless) in [(" Wanted: ", false), (" Can't catch ", true)] {
    expect @screen.lines().filter_map(line => line.cut_text(words).1).join("")
      == if named is some(id) and @is_hopeless(id) == is_hopeless { bears.name(id) } else { "" }
  }

  rows = @screen.lines().map(line => line.pad_end(80).char_list())
  for place in Place.all {
    points = keeper.condition(place)
    (word, left, right): (Str, Char, Char) = match points {
      0 => ("No", ' ', ' ')
      1 | 2 => ("Worn", '(', ')')
      else => ("Sound", '[', ']')
    }

    // A bear may be walking over a mark.
    row = rows[place.y + 1]
    is_bear = row.map(cell => cell is 'A'..='Z' | 'a'..='z')
    expect is_bear[place.x - 1] or row[place.x - 1] == left
    expect is_bear[place.x + 1] or row[place.x + 1] == right
    expect is_bear[place.x - 2] or (row[place.x - 2] == '@') == (keeper.post == place)
    trap_x = place.x + place.label.size + 3
    expect is_bear[trap_x] or (row[trap_x] == '#') == (keeper.trap == place)
    if place == @player.state.cursor and place.kind.is_village {
      barrier = if place.kind is :orchard { "fence" } else { "latch" }
      bar = if points == 0 { "" } else { " {"■".repeat(points)}{"·".repeat(6 - points)}" }
      expect @screen.lines()[4].ends_with(" {word} {barrier}{bar}")
    }
  }
}

fn Match.check(self) {
  decided = @decisions.game()
  expect_same(@player.state.game, decided)
  if not @is_on_map() { return }
  @expect_shown(if @is_walking() { @decisions.began } else { decided.warden })
}

fn Match.is_on(self, page: app.Page) -> Bool {
  @player.state.page == page and @player.state.dialog is none and not @is_small
}

fn Match.is_on_map(self) -> Bool { @is_on(:valley) }

// Reads off the page of bears which one is picked.
fn Match.picked_bear(self) -> BearId {
  @player.state.game.residents().first_where(id => @screen.contains("││ {bears.name(id)}, a "))
    else panic("no bear's page is showing")
}

fn Match.decide(edit self, move: Move) {
  (place, season) = (@player.state.cursor, @decisions.settled.season)
  if season is :over { return }
  if @is_on(:bears) and move is :trap {
    id = @picked_bear()
    @decisions.wanted = if @decisions.wanted == id { none } else { id }
  }

  if not @is_on_map() { return }
  match move {
    :build => @decisions.decide(:build(place))
    :sell => @decisions.decide(:sell(place))
    :trap => @decisions.decide(:trap(place))
    :undo => _ = @decisions.jobs.pop()
    :watch => @decisions.post = if @decisions.post == place { none } else { place }
    :spring if season is :winter => @decisions.advance()
    :step if season is :awake(_) => @decisions.advance()
    else => {}
  }
}

// Lets the clock run for a week at the slowest pace. It plays weeks only while the map is showing
// and time isn't paused, and it never ends a winter.
fn Match.wait(edit self) {
  for _ in 0..app.ticks_per_week {
    season = @decisions.settled.season
    may_run = @is_on_map() and @player.state.is_running and season is :awake(_)
    @player.session.advance(app.Pace.slow.tick)
    @press("")
    if may_run and @player.state.game.season != season { @decisions.advance() }
    @check()
  }
}

fn Match.play(edit self, move: Move) {
  @decide(move)
  if move is :wait { return @wait() }
  if move is :shrink {
    @is_small = not @is_small
    @player.session.resize(if @is_small { (60, 20) } else { (80, 24) })
  }

  @press(move.keys)
  @check()
}

test "only the decisions make the game, whatever keys come between them" (
  seed: u32,
  year: calendar.Year,
  moves: List<Move>,
) {
  set_time_limit(120s)
  var played = Match.new(wardens.play(seed, :balanced, year))
  for move in moves { played.play(move) }

  var by_keys = played.player.state.game, decided = played.decisions.game()
  for _ in 0..10 {
    by_keys.advance()
    decided.advance()
    expect_same(by_keys, decided)
  }
}

test "a purchase can be undone after any move that doesn't let time pass" {
  set_time_limit(120s)
  var played = Match.new(Valley.new(1))
  if each(false, true) {
    played.play(:spring)
    played.play(:pause)
  }

  between = List.filled(each(1, 2), each(Move.all))
  moves: List<Move> = [:watch, each(Move.build, Move.trap)] + between + [:escape, :undo]
  for move in moves { played.play(move) }
}

test "c wants the bear whose page is showing, whichever side has the focus, and undo leaves that" {
  var played = Match.new(Valley.new(1))
  if each(false, true) { played.play(:spring) }
  moves: List<Move> = [:trap, :bears, :down, each(Move.down, Move.tab), :trap, :escape, :undo]
  for move in moves { played.play(move) }
  expect played.player.state.game.warden.wanted is some(1 | 2)
    and played.player.state.game.warden.trap is none
}

// Returns any move, but mostly one that spends money, moves time or leads back to the map.
fn Match.restless_move(self, edit rng: random.Rng) -> Move {
  if @is_on(:bears) and rng.below(3) > 0 {
    return if rng.below(2) == 0 { :down } else { :trap }
  }

  if not @is_on_map() and rng.below(3) > 0 {
    return if @is_small and @player.state.dialog != :quit { :shrink } else { :escape }
  }

  if not @decisions.jobs.is_empty() and rng.below(3) == 0 { return :undo }

  common: List<Move> = [:build, :build, :sell, :trap, :spring, :step, :pause, :wait]
  moves = common + common + Move.all
  moves[rng.below(moves.size)]
}

// Generated lists are too short to get far, or to undo much.
test "the first and last two years of restless keys give the game that their decisions do" {
  set_time_limit(120s)
  year = each(1, 19)
  var played = Match.new(wardens.play(3, :idle, year)), rng = random.new(3), undone = 0, clocked = 0
  while played.player.state.game.season is not :over and played.player.state.game.year < year + 2 {
    move = played.restless_move(edit rng)
    (jobs, season) = (played.decisions.jobs.size, played.player.state.game.season)
    played.play(move)
    if move is :undo and played.decisions.jobs.size < jobs { undone += 1 }
    if move is :wait and played.player.state.game.season != season { clocked += 1 }
  }

  expect undone >= 5 and clocked >= 5
}

// Makes a move at some moment of a week. Returns true if it was too late for a raid.
fn Match.interrupt(edit self, move: Move) -> Bool {
  (was_walking, was_running, tick) = (@is_walking(), @player.state.is_running, @player.state.tick)
  before = copy @player.state.game
  @play(move)

  is_done = @player.state.game.warden != before.warden
  if is_done { expect not @is_walking() } else { expect @player.state.tick == tick }

  is_raided = before.journal.any(entry => {
    entry.date == before.today()
      and entry.event is :raid(id, _)
      and before.lore.habits[id].place == @player.state.cursor
  })

  is_bought = move is :build or (move is :trap and before.warden.trap != @player.state.cursor)
  is_late = was_walking and is_bought and is_done and is_raided
  expect @screen.contains(". Too late for this week's raid.") == is_late
  expect @player.state.is_running == (was_running and not is_late)
  is_late
}

test "in any moment of a week, work comes after the bears, and only late work stops time" {
  set_time_limit(120s)
  (seed, strategy): (u32, wardens.Strategy) = each((1, :barriers_only), (2, :idle), (3, :balanced))
  var game = Valley.new(seed), rng = random.new(seed), late = 0, worn = 0
  moves: List<Move> = [:build, :build, :build, :sell, :trap, :watch, :undo, :left]
  while game.season is not :over {
    wardens.take_turn(edit game, strategy)
    var next = copy game
    next.advance()

    // It picks each place in the village that a bear visits, and one that may have no visitor.
    visited = next.visits.map(visit => visit.place).filter(place => place.kind.is_village)
    for place in visited + [Place.all[rng.below(Place.all.size)]] {
      var played = Match.new(game)
      played.play(if game.season is :winter { :spring } else { :step })
      if next.season is :over { break }

      played.player.state.cursor = place
      if rng.below(2) == 0 { played.play(:pause) }
      for _ in 0..rng.below(app.ticks_per_week) { played.player.state.on_tick() }
      played.press("")
      played.check()
      if played.is_walking() and next.warden != game.warden { worn += 1 }
      if played.interrupt(moves[rng.below(moves.size)]) { late += 1 }
    }

    game = next
  }

  expect if strategy is :idle { late >= 20 } else { worn >= 20 }
}
