// The styles of text outside the map. They use the terminal's own colors, to suit any theme.
import extra/tui { Style }

pub const plain = Style {}
pub const heading = Style { bold: true }
pub const muted = Style { dim: true }
pub const good = Style { color: :green }
pub const warning = Style { color: :yellow }
pub const trouble = Style { color: :red }
pub const key = Style { color: :cyan, bold: true }
