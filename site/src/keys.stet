// Playing from the keyboard.
import page
import widgets/shortcuts { Command, Listener }
import ./game
import ./rules/grid { Direction }
import ./wording

pub type Action = move(Direction) | deselect | take_back | start_over | hint

pub const commands: List<Command<Action>> = Direction.all.map(move_command) + [
  Command { id: Action.deselect, label: "Cancel a word", keys: "escape" },
  Command { id: Action.take_back, label: "Undo", keys: "z" },
  Command { id: Action.start_over, label: "Restart", keys: "r" },
  Command { id: Action.hint, label: "Hint", keys: "h" },
]

fn move_command(direction: Direction) -> Command<Action> {
  Command { id: :move(direction), label: "Move {wording.way(direction)}", keys: "{direction.name}" }
}

var listener = Listener()

pub fn handle(event: KeyEvent) {
  action = @listener.press(event, commands) else return
  match action {
    :move(direction) => {
      game.move_cursor(direction)

      // Otherwise Space would press whichever button was used last. Once the cat is out, there's
      // nothing to press in the house.
      if not game.is_won { Window.focus("board") }
    }
    :deselect => game.deselect()
    :take_back => game.take_back()
    :start_over => game.start_over()

    // Asking again gives the whole word, so a key that's held down asks only once.
    :hint => if not event.repeat { game.ask_for_hint() }
  }
}

pub fn is_focus_taken() -> Bool { page.exists("button:enabled:focus, dialog") }

// The focus is lost whenever its button goes or is disabled, so Space and Enter belong to the game
// wherever nothing else has a use for them. Returns whether this is a new press for the game.
pub fn take_press(event: KeyEvent) -> Bool {
  if is_focus_taken() or (event.key == " " and page.exists(".story:focus")) { return false }
  event.prevent_default()
  not event.repeat
}

pub fn tap() {
  game.tap_cursor()
  if not game.is_won { Window.focus("board") }
}
