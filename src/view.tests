// A Session runs the view with no terminal.
import ./places { Place }

// Returns the text on the screen after these keys are typed.
fn screen_after(keys: Str) -> Text {
  var state = App {}, session = ui.Session.new((80, 24))
  session.send_keys(keys)
  frame = session.render((edit provider) => with ui.View = edit provider { show(edit state) })
  frame.text()
}

test "the map names every place" {
  screen = screen_after("")
  for place in Place.all { expect screen.contains(place.label) }
}

test "an arrow picks the next place" { expect screen_after("\x1b[C").contains("the dairy bins") }
