// The land behind the map's places, in the colors of the season. None of it affects the game.
import random
import extra/tui { Color, Frame, Style }
import ./places
import ./valley { Season }

// The numbers are from the terminal's 256 colors.
pub table Palette | sky: u8 | peak: u8 | rock: u8 | forest: u8 | tree: u8 | field: u8 | water: u8 {
  winter          | 17      | 255      | 60       | 236        | 103      | 238       | 110
  spring          | 74      | 255      | 240      | 234        | 34       | 236       | 39
  summer          | 32      | 247      | 240      | 234        | 28       | 236       | 32
  autumn          | 173     | 245      | 239      | 234        | 130      | 236       | 31
}

pub table palette(season: Season) -> Palette {
  :winter or :over => :winter
  :awake(0..=8)    => :spring
  :awake(9..=19)   => :summer
  :awake(_)        => :autumn
}

// Where each band of land begins, in the map's own rows.
const rock_row = 2
const forest_row = 4
const field_row = 10
const village_row = 13

// Each peak has its column, and its height as a share of the sky.
const peaks = [(3.0, 0.6), (13.0, 1.0), (22.0, 0.55), (33.0, 0.85), (42.0, 0.5), (49.0, 0.95)]
const eighths = [" ", "▁", "▂", "▃", "▄", "▅", "▆", "▇", "█"]

fn map_row(frame: Frame, y: Int) -> Int { ((y + 1) * places.rows - 1) / frame.rows }

// Returns the color behind this row of the frame, for whatever is drawn there.
pub fn ground(frame: Frame, colors: Palette, y: Int) -> Color {
  row = map_row(frame, y)
  if row < rock_row { return :numbered(colors.sky) }
  if row < forest_row { return :numbered(colors.rock) }
  :numbered(if row < field_row { colors.forest } else { colors.field })
}

pub fn draw(edit frame: Frame, colors: Palette) {
  sky_rows = rock_row * frame.rows / places.rows
  for y in 0..frame.rows {
    background = ground(frame, colors, y)

    // Each row has a generator of its own, so that the trees stay put from frame to frame.
    var rng = random.stream(0, y)
    for x in 0..frame.columns {
      (glyph, color) = if y < sky_rows {
        (
          skyline(F64(x * places.columns) / F64(frame.columns), sky_rows - 1 - y, sky_rows),
          colors.peak,
        )
      } else if x == creek_column(frame, y) and map_row(frame, y) >= forest_row {
        (if colors is :winter { "═" } else { "≈" }, colors.water)
      } else {
        cover(colors, map_row(frame, y), rng.below(100))
      }

      frame.put(x, y, glyph, Style { color: :numbered(color), background })
    }
  }
}

// Returns the part of the mountains that's `level` rows above their foot.
fn skyline(column: F64, level: Int, sky_rows: Int) -> Str {
  var height = 0.1
  for (summit, top) in peaks { height = max(height, top - (column - summit).abs() / 9.0) }
  eighths[((height * F64(sky_rows) - F64(level)) * 8.0).to_int_clamped(0, 8)]
}

fn creek_column(frame: Frame, y: Int) -> Int {
  bend = (F64(y * places.rows) / F64(frame.rows) * 0.7).sin()
  ((25.9 - 1.2 * bend) * F64(frame.columns) / F64(places.columns)).to_int_clamped(0, frame.columns)
}

// `roll` is from 0 to 99.
fn cover(colors: Palette, row: Int, roll: Int) -> (Str, u8) {
  if colors is :winter and roll >= 92 { return ("·", colors.peak) }
  if row < forest_row {
    return (if roll < 10 { "^" } else { " " }, 245)
  }

  if row < field_row {
    return (if roll < 16 { "▴" } else { " " }, colors.tree)
  }

  if row < village_row {
    return (if roll < 10 { "," } else { " " }, colors.tree)
  }

  // The windows are lit in winter.
  (if roll < 10 { "⌂" } else { " " }, if colors is :winter { 221 } else { 137 })
}
