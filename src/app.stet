// The state of the interface, and what the player can do to it.
import ./alerts { Alert }
import ./bears
import ./calendar { Year }
import ./lore { BearId, HabitId }
import ./news
import ./places { Direction, Place }
import ./record
import ./valley { Valley }
import ./warden { Warden }
import ./words

// Each week is shown as this many ticks. The bears walk for the first few, and then eat.
pub const ticks_per_week = 8
pub const walking_ticks = 5

pub type Tick = Int where 0 <= it <= ticks_per_week

pub table Pace | tick: Duration {
  slow         | 150ms
  steady       | 70ms
  fast         | 20ms
}

pub table Page | key: Char | title: Str {
  valley       | '1'       | "Valley"
  habits       | '2'       | "Habits"
  bears        | '3'       | "Bears"
  years        | '4'       | "Years"
}

pub type Dialog = help | quit

// The jobs that can be undone.
pub type Work = build | sell | toggle_trap

// The pages can read the game, but only the methods here can change it.
pub type App {
  pub seed: u32,
  pub readonly game: Valley,
  // The game before each piece of work since time last moved.
  pub readonly undo: List<Frozen<Valley>> = [],
  pub page: Page = :valley,
  pub dialog: Dialog? = :help,
  pub cursor: Place = :inn,
  // The discovery that's picked on the page of habits, or none for the first.
  pub traced: HabitId? = none,
  // Likewise for the page of bears.
  pub followed: BearId? = none,
  // The year that's picked on the page of years, or none for this one.
  pub reviewed: Year? = none,
  pub notice: Text = "",
  pub is_running: Bool = false,
  pub pace: Pace = :steady,
  // How much of the latest week has been shown.
  pub readonly tick: Tick = ticks_per_week,
  // The warden as that week began, before its bears wore anything down.
  warden_at_start: Warden,
}
  // So undo can't turn back time, or try the luck again.
  claim every before in @undo { valley.differs_only_in_warden(before, @game) }
  claim every method except [
    do_work,
    undo_last,
    toggle_watch,
    toggle_wanted,
    wake_bears,
    step,
    on_tick,
    advance,
  ] { identical(@game, old @game) and identical(@undo, old @undo) }
  // Nothing that the warden does can seem to come before the bears.
  claim if is_mid_walk(@game, @tick) { @undo.is_empty() }
  claim every method except [wake_bears, step, on_tick, advance] {
    if is_mid_walk(@game, @tick) { identical(@game, old @game) }
  }

spec fn is_mid_walk(game: Valley, tick: Int) -> Bool {
  tick < walking_ticks and game.visits.size > 0
}

// Either nothing changed, or the game as it was is the next to come back.
spec fn can_be_undone(was: App, now: App) -> Bool {
  is_same_game(was, now)
    or (now.undo.size == was.undo.size + 1
      and identical(now.undo[..was.undo.size], was.undo[..])
      and identical(now.undo[was.undo.size], Frozen.of(was.game)))
}

spec fn is_same_game(was: App, now: App) -> Bool {
  identical(now.game, was.game) and identical(now.undo, was.undo)
}

pub fn App.new(seed: u32) -> App { App.showing(seed, Valley.new(seed)) }

// Takes up a game at any point.
pub fn App.showing(seed: u32, take game: Valley) -> App {
  App { seed, warden_at_start: game.warden, game }
}

fn App.are_bears_walking(self) -> Bool { @tick < walking_ticks and not @game.visits.is_empty() }

// The screen draws its latches, fences, watch, trap and wanted bear from this.
pub fn App.shown_warden(self) -> read Warden {
  if @are_bears_walking() { @warden_at_start } else { @game.warden }
}

// A week is settled when it begins, so the bears have to be seen to arrive before any work is.
fn App.finish_walk(edit self) { @tick = max(@tick, walking_ticks) }

pub fn App.move_cursor(edit self, direction: Direction) { @cursor = @cursor.neighbor(direction) }

// Does the work at the place under the cursor, unless it's refused.
pub fn App.do_work(edit self, work: Work) {
  claim can_be_undone(old self, self)

  // Both of these are about the moment before the work, which ends the bears' walk.
  before = Frozen.of(@game)
  is_raider_on_the_way = @are_bears_walking() and @game.was_raided(@cursor)

  done = carry_out(edit @game, work, @cursor) catch refusal {
    @notice = refusal.message
    return
  }

  @finish_walk()
  @undo.push(before)
  @notice = done.notice

  // Time stops, so that the work can still be undone.
  if done.guards_the_place and is_raider_on_the_way {
    @notice.add(" Too late for this week's raid.")
    @is_running = false
  }
}

data WorkDone { notice: Text, guards_the_place: Bool }

fn carry_out(edit game: Valley, work: Work, place: Place) -> WorkDone {
  match work {
    :build => {
      paid = game.build(place)
      notice = "{words.job_done(paid.job)} {place.title} for ${paid.price}."
      WorkDone { notice, guards_the_place: true }
    }
    :sell => {
      price = game.sell(place)
      notice = "Sold the {words.barrier(place)} from {place.title} for ${price}."
      WorkDone { notice, guards_the_place: false }
    }
    :toggle_trap => {
      game.toggle_trap(place)
      if game.warden.trap is none {
        WorkDone { notice: "Took up the trap.", guards_the_place: false }
      } else {
        notice = "Set the trap at {place.title} for ${warden.trap_price}."
        WorkDone { notice, guards_the_place: true }
      }
    }
  }
}

pub fn App.undo_last(edit self) {
  claim @game.warden.post == (old @game).warden.post
  claim @game.warden.wanted == (old @game).warden.wanted
  claim if (old @undo).last() is some(last) {
    @game.warden.purse == last.warden.purse
      and @game.warden.trap == last.warden.trap
      and identical(@game.warden.conditions, last.warden.conditions)
      and identical(@game.warden.plantings, last.warden.plantings)
      and identical(@undo[..], (old @undo)[..(old @undo).size - 1])
  } else {
    identical(@game, old @game)
  }

  before = @undo.pop() else {
    @notice = "There's nothing to undo."
    return
  }

  (post, wanted) = (@game.warden.post, @game.warden.wanted)
  @game = before
  @game.stand_watch(post)
  @game.want(wanted)
  @notice = "Undone."
}

pub fn App.toggle_watch(edit self) {
  claim identical(@undo, old @undo)

  @finish_walk()
  if @game.warden.post == @cursor {
    @game.stand_watch(none)
    @notice = "You go home."
  } else {
    @game.stand_watch(@cursor)
    @notice = "You stand watch at {@cursor.title}. Bears are put off, but won't forget."
  }
}

pub fn App.toggle_wanted(edit self, id: BearId) {
  claim identical(@undo, old @undo) and valley.differs_only_in_warden(old @game, @game)
  claim @game.warden.purse == (old @game).warden.purse
    and @game.warden.trap == (old @game).warden.trap

  @finish_walk()
  @game.want(if @game.warden.wanted == id { none } else { id })
}

// Opens the story of the worst habit at the place under the cursor.
pub fn App.trace_here(edit self) {
  stories = record.stories(@game)
  worst = stories.first_where(story => @game.lore.habits[story.discovery].place == @cursor) else {
    @notice = if @cursor.kind.is_village {
      "No bear has had a meal at {@cursor.title}."
    } else {
      "Meals in the wild trouble nobody."
    }

    return
  }

  @traced = worst.discovery
  @page = :habits
}

// Winter ends by a key of its own, so that a late press of the pause key can't skip it.
pub fn App.wake_bears(edit self) {
  claim if (old @game).season is :winter { @undo.is_empty() } else { is_same_game(old self, self) }

  if @game.season is not :winter { return }
  @is_running = true
  @advance()
}

pub fn App.toggle_running(edit self) {
  if not @can_pass_time() { return }
  @is_running = not @is_running
  @notice.clear()
}

pub fn App.step(edit self) {
  claim if (old @game).season is :awake(_) {
    @undo.is_empty()
  } else {
    is_same_game(old self, self)
  }

  if not @can_pass_time() { return }
  @is_running = false
  @advance()
}

fn App.can_pass_time(edit self) -> Bool {
  if @game.season is :winter { @notice = "The bears sleep until you press s." }
  @game.season is :awake(_)
}

pub fn App.cycle_pace(edit self) { @pace = Pace.all[(Int(@pace) + 1) % Pace.all.size] }

pub fn App.is_animating(self) -> Bool {
  @dialog is none and (@is_running or @tick < ticks_per_week)
}

pub fn App.on_tick(edit self) {
  claim is_same_game(old self, self) or (old @is_running and @undo.is_empty())

  if @tick < ticks_per_week { @tick += 1 }
  if @tick == ticks_per_week and @is_running { @advance() }
}

// Plays the next week or winter. Time stops for an alert, for winter and for the verdict.
fn App.advance(edit self) {
  heard = @game.journal.size
  @warden_at_start = @game.warden
  @game.advance()
  @undo.clear()
  @reset_screen()

  if @game.season is not :awake(_) { @is_running = false }
  if alerts.most_pressing(@game, @game.journal[heard..]) is some(alert) { @stop_for(alert) }
}

fn App.reset_screen(edit self) {
  proved require @undo.is_empty()  // This sets the bears walking, when nothing may be undone.

  @notice.clear()
  @reviewed = none
  @tick = 0
  if @game.season is :over { (@page, @tick) = (:years, ticks_per_week) }
}

fn App.stop_for(edit self, alert: Alert) {
  @is_running = false
  match alert {
    :first_meal(id) => {
      habit = @game.lore.habits[id]
      @cursor = habit.place
      @notice = "{bears.name(habit.bear)} has a new habit at {habit.place.title}. Space goes on."
    }
    :caught(place, entry) => {
      @cursor = place
      @notice = news.describe(@game, entry).text
    }
    // The warning is only in the news.
    :condemned => {}
  }
}
