// The page that sets each year's crop beside its raids, and gives the verdict at the end.
import extra/term_ui as ui
import extra/tui { Run }
import ./app { App }
import ./calendar { Year }
import ./news
import ./record
import ./styles
import ./valley { Valley }
import ./words

pub fn show(edit state: App) {
  game = state.game
  if game.season is :over {
    verdict(game, state.seed)
  } else {
    ui.label(" Trouble so far: {record.total(game).trouble().with_commas()}", style: styles.heading)
  }

  most_raids = List.filled_by(game.year, at => record.year_tally(game, at + 1).raids).max() else 0
  year: Year = state.reviewed else game.year
  ui.row(height: :fill, () => {
    ui.panel("Years", width: :fixed(32), () => {
      ui.label("   Crop   Raids          Lost", style: styles.muted)
      at = ui.list("years", game.year, year - 1, at => year_line(game, at + 1, most_raids))
      if at + 1 != year { state.reviewed = at + 1 }
    })

    ui.panel("Year {year}", width: :fill, padding: (1, 0), () => {
      ui.component("{year}", () => ui.scroll("events", () => chronicle(game, year)))
    })
  })

  styles.key_line([("↑↓", "pick a year"), ("Tab", "scroll its events"), ("Esc", "back")])
}

fn verdict(game: Valley, seed: u32) {
  total = record.total(game)
  judged = record.verdict(total.trouble())
  moved = if total.moved == 0 {
    ""
  } else {
    " {total.moved} moved at {record.raids_per_move} each,"
  }

  ui.panel("After twenty years in valley {seed}", padding: (1, 0), () => {
    ui.label(
      "{judged.title}: {total.trouble().with_commas()} points of trouble",
      style: styles.heading,
    )
    ui.text(judged.epilogue)
    ui.text(
      "{total.raids.with_noun("raid", "raids")} at 1 each,{moved} and {total.shot} shot and {total.starved} starved at {record.raids_per_loss} each. Press 2 to trace them.",
      style: styles.muted,
    )
  })
}

fn year_line(game: Valley, year: Year, most_raids: Size) {
  number = Run { text: "{words.number(year, 2)} " }
  if year == game.year and game.season is :winter {
    return ui.styled_text([number, Run { text: "to come", style: styles.muted }])
  }

  crop = game.crops[year]
  tally = record.year_tally(game, year)
  lost = tally.shot + tally.starved + tally.moved
  ui.styled_text(
    [
      number,
      Run { text: crop.name.pad_end(7), style: styles.of_crop(crop) },
      Run { text: "{words.number(tally.raids, 3)} " },
      Run {
        text: words.bar(tally.raids, max(most_raids, 1), 12).replace("·", " "),
        style: styles.trouble,
      },
      Run { text: if lost == 0 { "" } else { words.number(lost, 3) }, style: styles.alarm },
    ],
    wraps: false,
  )
}

// Lists what changed in the year, and leaves out the everyday raids and failures.
fn chronicle(game: Valley, year: Year) {
  notable = record.year_entries(game, year).filter(entry => {
    entry.event is not (:raid(_, _) | :shut_out(_, _) | :condemned(_))
      or record.first_meal(game, entry) is not none
  })

  if notable.is_empty() { ui.label("Nothing to tell.", style: styles.muted) }
  for entry in notable { ui.styled_text([news.describe(game, entry)]) }
}
