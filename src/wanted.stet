// What the screen says of the wanted bear, on the village's panels and on its own page.
import extra/term_ui as ui
import extra/tui { Style }
import ./bears
import ./lore { BearId }
import ./styles
import ./valley { Valley }

// Whether the trap could catch the bear in the next week played, and if not, why not.
table Outlook      | on_panel: Str | panel_style: Style | on_page: Str {
  catchable        | "Wanted:"     | styles.warning     | "Wanted for the trap."
  trap_wise        | "Can't catch" | styles.trouble     | "Wanted for the trap."
  trap_wise_mother | "Can't catch" | styles.trouble     | "Wanted, but its mother is trap-wise."
}

fn outlook(game: Valley, id: BearId) -> Outlook {
  // A panel still names a bear that's walking to its catch. It's trap-wise already, but no longer
  // wanted.
  if game.warden.wanted != id or not game.would_ignore_trap(id) { return :catchable }
  if game.bears[id].is_trap_wise() { :trap_wise } else { :trap_wise_mother }
}

pub fn panel_line(game: Valley, id: BearId) {
  said = outlook(game, id)
  ui.label("{said.on_panel} {bears.name(id)}", style: said.panel_style)
}

pub fn page_line(game: Valley, id: BearId) {
  ui.label(outlook(game, id).on_page, style: styles.warning)
}
