// Reads the parts of the valley's page off a screen of 80 by 24, for other tests to use.
import extra/tui { Color, Frame }
import ./places { Place }

// The coats that a bear is drawn in.
const brown = Color.numbered(94)
pub const red = Color.numbered(160)
pub const gray = Color.numbered(243)

pub fn notice(screen: Str) -> Text { screen.lines()[18].trim() }

pub fn news_lines(screen: Str) -> List<Text> { screen.lines()[19..23].map(line => "{line.trim()}") }

pub fn panel_rows(screen: Str) -> List<Text> {
  screen.lines()[1..18].map(line => {
    "{line.pad_end(80).char_list()[55..].map(char => "{char}").join("").trim()}"
  })
}

// A bear as it's drawn.
pub data Figure { letter: Char, coat: Color }

fn is_in_a_label(x: Int, y: Int) -> Bool {
  Place.all.any(place => place.y == y and 0 <= x - (place.x + 2) < place.label.size)
}

// Returns the bear that's drawn in each cell of the map, by column and row.
pub fn bears_on_map(frame: Frame) -> Map<(Int, Int), Figure> {
  var figures = Map<(Int, Int), Figure>()
  for y, runs in frame.runs()[1..18] {
    var x = 0
    for run in runs {
      coat = run.style.background
      for letter in run.text.chars {
        if [brown, red, gray].has(coat) {
          if letter != '!' { figures[(x, y)] = Figure { letter, coat } }
        } else if x < 54 and letter is 'A'..='Z' | 'a'..='y' {
          // So no bear goes unseen for want of a coat. A z is a snore.
          expect is_in_a_label(x, y)
        }

        x += 1
      }
    }
  }

  figures
}
