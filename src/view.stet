// What the screen shows, and what each key does.
import extra/term_ui as ui
import ./app { App }
import ./map_view

// This runs again after every key or timer, so the state changes only inside a handler.
pub fn show(edit state: App) {
  map_view.show(state)
  ui.label("{state.cursor.kind.title}: {state.cursor.title}")
  if ui.is_pressed(:up) { state.move_cursor(:north) }
  if ui.is_pressed(:down) { state.move_cursor(:south) }
  if ui.is_pressed(:left) { state.move_cursor(:west) }
  if ui.is_pressed(:right) { state.move_cursor(:east) }
  if ui.is_pressed(:char('q'), help: "quit") { ui.quit() }
  ui.key_help()
}
