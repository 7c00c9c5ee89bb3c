// The map of the valley, with its places and its bears.
import extra/term_ui as ui
import extra/tui { Color, Frame, Style }
import ./app { App }
import ./bears
import ./lore { BearId }
import ./places { Place, Point }
import ./valley { Valley, Visit }

const brown = Color.numbered(94)
const red = Color.numbered(160)
const gray = Color.numbered(243)
const white = Color.numbered(231)

pub fn show(state: App) {
  ui.canvas((edit frame) => {
    for place in Place.all { draw_place(edit frame, state, place) }
    draw_dens(edit frame, state.game)
    for visit in state.game.visits { draw_visitor(edit frame, state, visit) }
  })
}

// The map stretches to fill a larger terminal.
fn cell_of(frame: Frame, point: Point) -> (Int, Int) {
  (point.x * frame.columns / places.columns, point.y * frame.rows / places.rows)
}

fn symbol(game: Valley, place: Place) -> Str {
  match place.kind {
    :meadow => "\""
    :berries => "●"
    :pines => "♠"
    :clearing if game.warden.has_bushes_in_fruit(place, game.year) => "●"
    :clearing => if game.warden.plantings.has(place) { "•" } else { "○" }
    :orchard => "♣"
    :bins => "■"
  }
}

fn draw_place(edit frame: Frame, state: App, place: Place) {
  game = state.game
  (x, y) = cell_of(frame, place.point())
  protection = game.warden.protection(place)
  match protection {
    :open => {}
    :worn => frame.put(x - 1, y, "( )", Style {})
    :sound => frame.put(x - 1, y, "[ ]", Style {})
  }

  frame.put(x, y, symbol(game, place), Style {})
  frame.put(x + 2, y, place.label, Style { reverse: place == state.cursor })
  if place.kind.is_village and protection is not :sound and not game.regulars(place).is_empty() {
    frame.put(x + 2 + place.label.size, y, "!", Style { color: red, bold: true })
  }

  if game.warden.post == place { frame.put(x - 2, y, "@", Style { bold: true }) }
}

fn draw_dens(edit frame: Frame, game: Valley) {
  for den in 0..bears.den_count {
    (x, y) = cell_of(frame, bears.den_point(den))
    frame.put(x, y, "∩", Style {})
  }

  for id in game.living() {
    if game.bears[id].place is not none { continue }
    (x, y) = cell_of(frame, game.bears[id].point())
    draw_bear(edit frame, game, id, x, y, brown)
    if game.season is not :awake(_) { frame.put(x + 1, y - 1, "z", Style {}) }
  }
}

// The visitors to a place line up in the row above it.
fn draw_visitor(edit frame: Frame, state: App, visit: Visit) {
  crowd = state.game.visits.filter(other => other.place == visit.place)
  position = crowd.find(visit) else panic("a visit is in its own crowd")
  (from_x, from_y) = cell_of(frame, visit.from)
  (x, y) = cell_of(frame, visit.place.point())
  to_x = min(x, frame.columns - crowd.size) + position

  if state.tick < app.walking_ticks {
    walked_x = from_x + position + (to_x - from_x - position) * state.tick / app.walking_ticks
    walked_y = from_y - 1 + (y - from_y) * state.tick / app.walking_ticks
    return draw_bear(edit frame, state.game, visit.bear, walked_x, walked_y, brown)
  }

  coat = if visit.outcome is not :fed(_) {
    gray
  } else if visit.place.kind.is_village {
    red
  } else {
    brown
  }

  draw_bear(edit frame, state.game, visit.bear, to_x, y - 1, coat)
}

// A bear is its initial, which is in lower case for a cub.
fn draw_bear(edit frame: Frame, game: Valley, id: BearId, x: Int, y: Int, coat: Color) {
  name = bears.name(id)
  initial = if game.bears[id].is_cub(game.year) { name[..1].lower_ascii() } else { name[..1] }
  frame.put(x, y, initial, Style { color: white, background: coat, bold: true })
}
