// The boxes that open over a page.
import extra/term_ui as ui
import extra/tui { Run }
import ./app { App }
import ./bears
import ./styles
import ./warden

const story = [
  "You're the warden of a mountain village, for twenty years.",
  "Bears go where they remember eating well, if it isn't too far or too busy.",
  "One lucky raid makes a habit, and mothers teach it to their cubs. Only failed visits cure it.",
  "A bear is shot after {bears.fatal_raids} raids, and a thin one starves in its den.",
  "No bear can be trapped twice.",
  "Keep both raids and deaths down.",
]

const legend: List<(Text, Text)> = [
  ("■ ♣", "Bins and orchards. Latch or fence them, for less in winter."),
  ("[■] (■)", "Sound, which always holds, and worn, which may give way."),
  ("■ Inn!", "A bear knows this place, and could get in."),
  ("○", "A clearing. Plant it in winter, for berries that never fail."),
  ("\" ● ♠", "Wild greens, berries and pine nuts. Some years, berries fail."),
  ("@", "Your watch. It's free, and puts bears off, but cures nothing."),
  ("#", "The trap. A catch goes over the pass, and settles if aged 1 or 2."),
  ("A a", "A bear and a cub. Red is a raid, and gray a failed visit."),
]

const keys: List<(Text, Text)> = [
  ("Arrows", "Pick a place."),
  ("Enter", "Build, mend or plant.   x sells, u undoes, and w stands watch."),
  ("c", "Set the trap in the village for ${warden.trap_price}, or take it up."),
  ("s", "Start spring.   Space pauses, n plays a week, f sets the pace."),
  ("t", "Trace a place's habits.   1 to 4 turn the pages."),
]

pub fn help(edit state: App) {
  ui.dialog("help", "Before the Bears Wake", width: :fixed(80), gap: 1, () => {
    ui.text(story.join(" "))
    explain(legend)
    explain(keys)
    ui.label(
      "Press Enter to play valley {state.seed}, and ? to see this again.",
      style: styles.heading,
    )
    if ui.is_pressed(:enter) or ui.is_pressed(:escape) or ui.is_pressed(:char('?')) {
      state.dialog = none
    }

    if ui.is_pressed(:char('q')) { state.dialog = :quit }
  })
}

fn explain(rows: [(Text, Text)]) {
  ui.column(() => {
    for (sign, meaning) in rows {
      ui.styled_text([Run { text: sign.pad_end(9), style: styles.key }, Run { text: meaning }])
    }
  })
}

pub fn confirm_quit(edit state: App) {
  ui.dialog("quit", "Leave the valley?", () => {
    ui.text("The game isn't saved. Press y to leave, or n to stay.")
    if ui.is_pressed(:char('y')) { ui.quit() }
    if ui.is_pressed(:char('n')) or ui.is_pressed(:escape) { state.dialog = none }
  })
}
