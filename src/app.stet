// The state of the interface, and what the player can do to it.
import ./places { Direction, Place }
import ./valley { Valley }
import ./words

pub data App {
  seed: u32,
  game: Valley,
  // The game before each thing that was bought or sold since time last moved.
  undo: List<Frozen<Valley>> = [],
  cursor: Place = :inn,
  notice: Text = "",
}

pub fn App.new(seed: u32) -> App { App { seed, game: Valley.new(seed) } }

pub fn App.move_cursor(edit self, direction: Direction) { @cursor = @cursor.neighbor(direction) }

pub fn App.build(edit self) {
  before = Frozen.of(@game)
  paid = @game.build(@cursor) catch refusal {
    @notice = refusal.message
    return
  }

  @undo.push(before)
  @notice = "{words.job_done(paid.job)} {@cursor.title} for ${paid.price}."
}

pub fn App.sell(edit self) {
  before = Frozen.of(@game)
  price = @game.sell(@cursor) catch refusal {
    @notice = refusal.message
    return
  }

  @undo.push(before)
  @notice = "Sold the {words.barrier(@cursor)} from {@cursor.title} for ${price}."
}

pub fn App.undo_last(edit self) {
  before = @undo.pop() else {
    @notice = "There's nothing to undo."
    return
  }

  post = @game.warden.post
  @game = before
  @game.stand_watch(post)
  @notice = "Undone."
}

pub fn App.toggle_watch(edit self) {
  if @game.warden.post == @cursor {
    @game.stand_watch(none)
    @notice = "You go home."
  } else {
    @game.stand_watch(@cursor)
    @notice = "You stand watch at {@cursor.title}. That puts bears off, but they won't forget."
  }
}
