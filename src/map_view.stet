// The map of the valley, with its places and its bears.
import extra/term_ui as ui
import extra/tui { Color, Frame, Style }
import ./app { App }
import ./bears
import ./lore { BearId }
import ./places { Kind, Place, Point }
import ./scenery
import ./valley { Valley, Visit }

const brown = Color.numbered(94)
const red = Color.numbered(160)
const gray = Color.numbered(243)
const amber = Color.numbered(220)
const green = Color.numbered(83)
const pale = Color.numbered(247)
const white = Color.numbered(231)

const warden_mark = Style { color: :numbered(16), background: amber, bold: true }

pub fn show(state: App) {
  ui.canvas((edit frame) => {
    scenery.draw(edit frame, scenery.palette(state.game.season))
    for place in Place.all { draw_place(edit frame, state, place) }
    draw_dens(edit frame, state.game)
    if state.game.season is :awake(_) {
      draw_resting_families(edit frame, state.game)
      for visit in state.game.visits { draw_visitor(edit frame, state, visit) }
    } else {
      draw_sleepers(edit frame, state.game)
    }
  })
}

// The map stretches to fill a larger terminal.
fn cell_of(frame: Frame, point: Point) -> (Int, Int) {
  (point.x * frame.columns / places.columns, point.y * frame.rows / places.rows)
}

fn symbol(game: Valley, place: Place) -> Str {
  match place.kind {
    :meadow => "\""
    :berries => "●"
    :pines => "♠"
    :clearing if game.warden.has_bushes_in_fruit(place, game.year) => "●"
    :clearing => if game.warden.plantings.has(place) { "•" } else { "○" }
    :orchard => "♣"
    :bins => "■"
  }
}

table ripe_color(kind: Kind) -> Color {
  :meadow               => :numbered(118)
  :berries or :clearing => :numbered(171)
  :pines                => :numbered(42)
  :orchard              => :numbered(209)
  :bins                 => :numbered(153)
}

fn draw_place(edit frame: Frame, state: App, place: Place) {
  game = state.game
  (x, y) = cell_of(frame, place.point())
  put(edit frame, game, x - 1, y, " ".repeat(place.label.size + 4), white)
  protection = state.shown_warden().protection(place)
  if protection is :worn { put(edit frame, game, x - 1, y, "( )", amber) }
  if protection is :sound { put(edit frame, game, x - 1, y, "[ ]", green) }

  // In winter every place is in color, since that's when the player plans.
  is_bare = game.season is :awake(week) and not game.has_food(place, week)
  color = if is_bare { gray } else { ripe_color(place.kind) }
  put(edit frame, game, x, y, symbol(game, place), color)

  is_picked = place == state.cursor
  label = ink(frame, game, y, if is_bare and not is_picked { pale } else { white })
  frame.put(x + 2, y, place.label, Style { ..label, reverse: is_picked, bold: is_picked })
  if place.kind.is_village and protection is not :sound and is_known_in_the_valley(game, place) {
    frame.put(x + 2 + place.label.size, y, "!", Style { color: white, background: red, bold: true })
  }

  if state.shown_warden().post == place { frame.put(x - 2, y, "@", warden_mark) }

  if state.shown_warden().trap == place { frame.put(x + 3 + place.label.size, y, "#", warden_mark) }
}

fn is_known_in_the_valley(game: Valley, place: Place) -> Bool {
  game.regulars(place).any(habit => not game.is_away_this_week(habit.bear))
}

fn ink(frame: Frame, game: Valley, y: Int, color: Color) -> Style {
  Style { color, background: scenery.ground(frame, scenery.palette(game.season), y) }
}

fn put(edit frame: Frame, game: Valley, x: Int, y: Int, text: Str, color: Color) {
  frame.put(x, y, text, ink(frame, game, y, color))
}

fn draw_dens(edit frame: Frame, game: Valley) {
  for den in 0..bears.den_count {
    (x, y) = cell_of(frame, bears.den_point(den))
    put(edit frame, game, x, y, "∩", pale)
  }
}

// In winter each bear has its own den, even a cub.
fn draw_sleepers(edit frame: Frame, game: Valley) {
  for id in game.residents() {
    (x, y) = cell_of(frame, bears.den_point(game.bears[id].den))
    draw_bear(edit frame, game, id, x, y, brown)
    put(edit frame, game, x + 1, y, "z", white)
  }
}

// A family that made no visit rests in a row at the mother's den, unless it's over the pass.
fn draw_resting_families(edit frame: Frame, game: Valley) {
  for id in game.residents() {
    bear = game.bears[id]
    if bear.is_cub(game.year) or bear.place is not none or game.is_away_this_week(id) { continue }
    (x, y) = cell_of(frame, bears.den_point(bear.den))
    for at, member in [id] + game.cubs(id) { draw_bear(edit frame, game, member, x + at, y, brown) }
  }
}

// The visitors to a place line up in the row above it, and the line never runs off the map.
fn draw_visitor(edit frame: Frame, state: App, visit: Visit) {
  crowd = state.game.visits.filter(other => other.place == visit.place)
  position = crowd.find(visit) else panic("a visit is in its own crowd")
  (from_x, from_y) = cell_of(frame, visit.from)
  (x, y) = cell_of(frame, visit.place.point())
  to_x = min(x, frame.columns - crowd.size) + position

  if state.tick < app.walking_ticks {
    start_x = min(from_x, frame.columns - crowd.size) + position
    walked_x = start_x + (to_x - start_x) * state.tick / app.walking_ticks
    walked_y = from_y - 1 + (y - from_y) * state.tick / app.walking_ticks
    return draw_bear(edit frame, state.game, visit.bear, walked_x, walked_y, brown)
  }

  coat = if visit.outcome is not :fed(_) {
    gray
  } else if visit.place.kind.is_village {
    red
  } else {
    brown
  }

  draw_bear(edit frame, state.game, visit.bear, to_x, y - 1, coat)
}

// A bear is its initial, which is in lower case for a cub.
fn draw_bear(edit frame: Frame, game: Valley, id: BearId, x: Int, y: Int, coat: Color) {
  name = bears.name(id)
  initial = if game.bears[id].is_cub(game.year) { name[..1].lower_ascii() } else { name[..1] }
  frame.put(x, y, initial, Style { color: white, background: coat, bold: true })
}
