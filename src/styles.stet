// The styles of text outside the map, and the row of keys that every page ends with. The styles use
// the terminal's own colors, to suit any theme.
import extra/term_ui as ui
import extra/tui { Run, Style }
import ./food { Crop }

pub const plain = Style {}
pub const heading = Style { bold: true }
pub const muted = Style { dim: true }
pub const good = Style { color: :green }
pub const warning = Style { color: :yellow }
pub const trouble = Style { color: :red }
pub const alarm = Style { color: :red, bold: true }
pub const open_tab = Style { bold: true, reverse: true }
pub const key = Style { color: :cyan, bold: true }

pub table of_crop(crop: Crop) -> Style {
  :failed          => trouble
  :poor            => warning
  :fair            => plain
  :good or :bumper => good
}

// Shows the bottom row: these keys with what they do, and then those that work everywhere.
pub fn key_line(keys: [(Text, Text)]) {
  var runs = List<Run>()
  for (name, action) in keys + [("?", "help"), ("q", "quit")] {
    runs.push(Run { text: " {name} ", style: key })
    runs.push(Run { text: "{action} ", style: muted })
  }

  ui.styled_text(runs, wraps: false)
}
