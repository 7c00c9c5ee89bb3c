// What the screen shows, and what each key does.
import extra/term_ui as ui
import ./app { App }
import ./map_view
import ./place_view
import ./styles

// This runs again after every key or timer, so the state changes only inside a handler.
pub fn show(edit state: App) {
  ui.label("Year {state.game.year} · ${state.game.warden.purse}", style: styles.heading)
  valley_page(edit state)
  if ui.is_pressed(:char('q'), help: "quit") { ui.quit() }
  ui.key_help()
}

fn valley_page(edit state: App) {
  ui.row(height: :fill, () => {
    map_view.show(state)
    place_view.show(state.game, state.cursor)
  })

  ui.label(state.notice, style: styles.heading)

  if ui.is_pressed(:up) { state.move_cursor(:north) }
  if ui.is_pressed(:down) { state.move_cursor(:south) }
  if ui.is_pressed(:left) { state.move_cursor(:west) }
  if ui.is_pressed(:right) { state.move_cursor(:east) }
  if ui.is_pressed(:enter) { state.build() }
  if ui.is_pressed(:char('x')) { state.sell() }
  if ui.is_pressed(:char('w')) { state.toggle_watch() }
  if ui.is_pressed(:char('u'), help: "undo") { state.undo_last() }
}
