// Getting around: on to the next house, and into and out of the dialogs.
import ./catalog { HouseId }
import ./game
import ./progress

pub type Topic = houses | rules

// The dialog that's open, if any.
pub var topic: Topic? = none

pub fn go_on() {
  if game.house_id.next() is some(next) { game.open_house(next) } else { show_houses() }
}

pub fn show_houses() {
  progress.catch_up()
  @topic = :houses
}

pub fn show_rules() { @topic = :rules }

pub fn close_dialog() { @topic = none }

pub fn choose_house(id: HouseId) {
  // Picking the house that's already open is a way to close the list, and shouldn't lose any work.
  if id != game.house_id or game.is_won { game.open_house(id) }
  close_dialog()
}
