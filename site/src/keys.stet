// What every key does, and where the focus goes. The views only pass their events on to this file.
import browser
import page
import widgets/shortcuts { Command, Listener }
import ./game
import ./navigation
import ./rules/grid { Direction }
import ./wording

pub type Action = move(Direction) | deselect | take_back | start_over | hint

pub const commands: List<Command<Action>> = Direction.all.map(move_command) + [
  Command { id: Action.deselect, label: "Cancel a word", keys: "escape" },
  Command { id: Action.take_back, label: "Undo", keys: "z" },
  Command { id: Action.start_over, label: "Restart", keys: "r" },
  Command { id: Action.hint, label: "Hint", keys: "h" },
]

fn move_command(direction: Direction) -> Command<Action> {
  Command { id: :move(direction), label: "Move {wording.way(direction)}", keys: "{direction.name}" }
}

var listener = Listener()

pub fn press_shortcut(event: KeyEvent) {
  if event.key.starts_with("Arrow") and is_on_story_or_its_words() { return }
  action = @listener.press(event, commands) else return
  match action {
    :move(direction) => {
      game.move_cursor(direction)
      follow_cursor()
    }
    :deselect => game.deselect()
    :take_back => game.take_back()
    :start_over => game.start_over()

    // Asking again gives the whole word, so a key that's held down asks only once.
    :hint => if not event.repeat { game.ask_for_hint() }
  }
}

// Space taps the cursor's square.
pub fn press_space(event: KeyEvent) {
  if is_on_button_or_dialog() or is_on_story() { return }
  event.prevent_default()
  if not event.repeat { tap_cursor() }
}

// So does Enter, until the cat is out and the fall is over. Then it goes on.
pub fn press_enter(event: KeyEvent) {
  if is_on_button_or_dialog() { return }
  event.prevent_default()
  if event.repeat { return }
  if game.is_over { navigation.go_on() } else { tap_cursor() }
}

fn tap_cursor() {
  game.tap_cursor()
  follow_cursor()
}

// The house has no focus ring, so the cursor shows that Tab has reached it.
pub fn release_on_house(event: KeyEvent) {
  if event.key == "Tab" { game.show_cursor() }
}

// The focus is lost whenever its button goes or is disabled, so Space and Enter can't wait for the
// house to have it. They're the game's everywhere but here.
fn is_on_button_or_dialog() -> Bool { page.exists("button:enabled:focus, dialog") }

// In a small window the story scrolls, and Tab stops there. A browser scrolls it a page for Space,
// and has no use for Enter.
fn is_on_story() -> Bool { page.exists(".story:focus") }

// Its row of words can scroll too, but only sideways, which takes the arrows and not Space.
fn is_on_story_or_its_words() -> Bool { page.exists(".story:focus-within") }

// Otherwise Space would press whichever button was used last. Once the cat is out, there's nothing
// to press in the house.
fn follow_cursor() {
  if not game.is_won { focus_house(scrolls_into_view: true) }
}

pub fn focus_house(scrolls_into_view: Bool = false) {
  canvas = document.get_element_by_id("board") else return
  canvas.focus(prevent_scroll: not scrolls_into_view)
}

// "Next house" takes the focus as it appears, unless the player has moved to another button.
pub fn focus_onward() {
  if not is_on_button_or_dialog() { Window.focus("onward") }
}
