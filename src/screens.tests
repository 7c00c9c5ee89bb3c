// Reads the parts of the valley's page off a screen of 80 by 24, for other tests to use.
import extra/tui { Color }
import ./places { Place }

// The coats that a bear is drawn in.
pub const brown = Color.numbered(94)
pub const red = Color.numbered(160)
pub const gray = Color.numbered(243)

pub fn notice(screen: Str) -> Text { screen.lines()[18].trim() }

pub fn news_lines(screen: Str) -> List<Text> { screen.lines()[19..23].map(line => "{line.trim()}") }

pub fn panel_rows(screen: Str) -> List<Text> {
  screen.lines()[1..18].map(line => {
    "{line.pad_end(80).char_list()[55..].map(char => "{char}").join("").trim()}"
  })
}

// Returns the initials of the bears that are drawn. A z is a snore.
pub fn bears_on_map(screen: Str) -> Text {
  var map = screen.lines()[1..18]
    .map(line => line.char_list().first_items(54).map(char => "{char}").join(""))
    .join("\n")
  for place in Place.all { map = map.replace(place.label, "") }
  initials = map.char_list().filter(char => char is 'A'..='Z' | 'a'..='y')
  initials.sorted().map(char => "{char}").join("")
}
