// Saving to a device that may be full. A change that it refuses still counts in this tab, and is
// tried again after the next save that works.
import widgets/toasts
import ./device { Change }

// `in_place_of` is the saved visit or words that the change would have replaced.
pub data Refused { change: Change, in_place_of: Change? }

pub var refused = List<Refused>()

pub fn save(change: Change) {
  catch_up()
  if device.write(change) {
    drop_superseded_by(change)
    retry()
  } else {
    if is_news_if_refused(change) { say_not_saved() }
    drop_superseded_by(change)
    @refused.push(Refused { change, in_place_of: saved_in_place_of(change) })
  }
}

// These go one at a time, and after the new change, so that they never take the room that it needs.
fn retry() {
  for earlier in replace(edit @refused, []) {
    if not device.write(earlier.change) { @refused.push(earlier) }
  }

  if @refused.is_empty() { say_not_saved.stop() }
}

// Only the latest visit matters, and the latest words for each house. Every win is kept.
fn drop_superseded_by(change: Change) {
  @refused.retain(earlier => match (earlier.change, change) {
    (:visit(_), :visit(_)) => false
    (:words(house, _), :words(id, _)) => house != id
    else => true
  })
}

// A tab that was asleep hasn't heard what the others have saved.
pub fn catch_up() {
  device.read_again()
  drop_overtaken()
}

// If another tab has saved something else in a refused change's place, that's newer, and stays.
pub fn drop_overtaken() {
  @refused.retain(it => it.in_place_of == saved_in_place_of(it.change))
}

// A win replaces nothing, since the better score always stays.
fn saved_in_place_of(change: Change) -> Change? {
  match change {
    :visit(_) => :visit(device.last_opened())
    :win(_, _) => none
    :words(id, _) => :words(id, device.words_for(id))
  }
}

// The player is told of every win or word that's refused. A visit loses no work, so it's only news
// if nothing else is waiting, and doesn't bring back a notice that was dismissed.
fn is_news_if_refused(change: Change) -> Bool {
  match change {
    :win(_, _) | :words(_, _) => true
    :visit(_) => @refused.is_empty()
  }
}

action say_not_saved() {
  skip if running

  message = "Your changes couldn't be saved on this device."
  _ = await toasts.show_with_button(message, "Dismiss", kind: :error, duration: 0s)
}
