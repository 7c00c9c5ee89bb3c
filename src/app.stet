// The state of the interface, and what the player can do to it.
import ./places { Direction, Place }

pub data App { cursor: Place = :inn }

pub fn App.move_cursor(edit self, direction: Direction) { @cursor = @cursor.neighbor(direction) }
