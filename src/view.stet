// What the screen shows, and what each key does.
import extra/term_ui as ui
import extra/tui { Run }
import ./app { App, Page }
import ./bears_view
import ./calendar
import ./dialogs
import ./habits_view
import ./map_view
import ./news
import ./place_view
import ./styles
import ./valley { Valley }
import ./years_view

const news_rows = 4
const least_columns = 80
const least_rows = 24

// This runs again after every key or timer, so the state changes only inside a handler.
pub fn show(edit state: App) {
  ui.with_size((columns, rows) => {
    if columns >= least_columns and rows >= least_rows {
      open_page(edit state)
    } else {
      ui.text(
        "The valley needs a terminal of {least_columns} by {least_rows}. Enlarge this one, or press q."
      )
    }

    if ui.is_pressed(:char('q')) { state.dialog = :quit }
    if state.dialog == :quit { dialogs.confirm_quit(edit state) }
  })
}

fn open_page(edit state: App) {
  ui.row(() => {
    header(state)
    ui.spacer()
    page_tabs(edit state)
  })

  match state.page {
    :valley => valley_page(edit state)
    :habits => habits_view.show(edit state)
    :bears => bears_view.show(edit state)
    :years => years_view.show(edit state)
  }

  if ui.is_pressed(:escape) { state.page = :valley }
  if ui.is_pressed(:char('?')) { state.dialog = :help }
  if state.dialog == :help { dialogs.help(edit state) }
}

fn page_tabs(edit state: App) {
  for page in Page.all {
    is_open = page == state.page
    ui.label(" {page.key} ", style: styles.key)
    ui.label(page.title, style: if is_open { styles.open_tab } else { styles.muted })
    if ui.is_pressed(:char(page.key)) { state.page = page }
  }
}

fn header(state: App) {
  game = state.game
  var runs: List<Run> = [Run { text: " Year {game.year}", style: styles.heading }]
  match game.season {
    :winter => runs.push(Run { text: " · Winter" })
    :awake(week) => {
      crop = game.crops[game.year]
      runs.push(Run { text: " · {calendar.month(week)[..3]} week {week % 4 + 1} · " })
      runs.push(Run { text: "{crop.name} crop", style: styles.of_crop(crop) })
    }
    :over => runs.push(Run { text: " · The end" })
  }

  runs.push(Run { text: " · " })
  runs.push(Run { text: "${game.warden.purse}", style: styles.heading })
  ui.styled_text(runs, wraps: false)
}

fn news_box(game: Valley) {
  ui.column(height: :fixed(news_rows), padding: (1, 0), () => {
    if game.season is :winter {
      // It leaves the arrows to the map, and scrolls by Page Up and Page Down.
      return ui.scroll("report {game.year}", takes_focus: false, () => {
        ui.styled_text(news.winter_report(game))
      })
    }

    for line in news.latest(game, news_rows) { ui.styled_text(line, wraps: false) }
  })
}

// Time passes only while the valley is on the screen.
fn pass_time(edit state: App) {
  if ui.is_pressed(:char('s')) { state.wake_bears() }
  if ui.is_pressed(:char(' ')) { state.toggle_running() }
  if ui.is_pressed(:char('n')) { state.step() }
  if ui.is_pressed(:char('f')) { state.cycle_pace() }
  if state.is_animating() and ui.every("tick", state.pace.tick) { state.on_tick() }
}

fn valley_keys(state: App) {
  if state.game.season is :over { return styles.key_line([("arrows", "pick a place")]) }
  if state.game.season is :winter {
    return styles.key_line([
      ("arrows", "pick a place"),
      ("u", "undo"),
      ("s", "start spring"),
      ("PgDn", "scroll news"),
    ])
  }

  styles.key_line([
    ("arrows", "pick"),
    ("Space", if state.is_running { "pause" } else { "go on" }),
    ("n", "one week"),
    ("f", "pace: {state.pace.name}"),
  ])
}

fn valley_page(edit state: App) {
  ui.row(height: :fill, () => {
    map_view.show(state)
    place_view.show(state.game, state.shown_warden(), state.cursor)
  })

  ui.label(" {state.notice}", style: styles.heading)
  news_box(state.game)
  valley_keys(state)

  if ui.is_pressed(:up) { state.move_cursor(:north) }
  if ui.is_pressed(:down) { state.move_cursor(:south) }
  if ui.is_pressed(:left) { state.move_cursor(:west) }
  if ui.is_pressed(:right) { state.move_cursor(:east) }
  if ui.is_pressed(:char('t')) { state.trace_here() }
  if state.game.season is :over { return }

  if ui.is_pressed(:enter) { state.do_work(:build) }
  if ui.is_pressed(:char('x')) { state.do_work(:sell) }
  if ui.is_pressed(:char('c')) { state.do_work(:toggle_trap) }
  if ui.is_pressed(:char('w')) { state.toggle_watch() }
  if ui.is_pressed(:char('u')) { state.undo_last() }
  pass_time(edit state)
}
