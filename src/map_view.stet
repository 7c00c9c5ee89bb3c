// The map of the valley.
import extra/term_ui as ui
import extra/tui { Frame, Style }
import ./app { App }
import ./places { Kind, Place, Point }

table symbol(kind: Kind) -> Str {
  :meadow   => "\""
  :berries  => "●"
  :pines    => "♠"
  :clearing => "○"
  :orchard  => "♣"
  :bins     => "■"
}

pub fn show(state: App) {
  ui.canvas((edit frame) => {
    for place in Place.all { draw_place(edit frame, state, place) }
  })
}

// The map stretches to fill a larger terminal.
fn cell_of(frame: Frame, point: Point) -> (Int, Int) {
  (point.x * frame.columns / places.columns, point.y * frame.rows / places.rows)
}

fn draw_place(edit frame: Frame, state: App, place: Place) {
  (x, y) = cell_of(frame, place.point())
  frame.put(x, y, symbol(place.kind), Style {})
  frame.put(x + 2, y, place.label, Style { reverse: place == state.cursor })
}
