// What the browser remembers between visits. Levels go by title, so that they can be reordered.
import json
import storage
import widgets/toasts
import ./catalog { HouseId }
import ./rules/resuming { KeptWord, resume }
import ./rules/turn { Turn }
import ./saving/kept_words { HalfPlayed, from_lines, put_words, to_lines, words_in }
import ./saving/scores { Progress, read_progress }

// The slots only read, and `write` saves. A slot whose own save has failed stops hearing other
// tabs.
live saved = storage.slot(
  "progress",
  Progress {},
  from_text: read_progress,
  on.outside_change: drop_overtaken(),
)

pub live solved_count = catalog.originals.count(id => best(id) is not none)

live counted = with_unsaved_wins()

fn with_unsaved_wins() -> Progress {
  var progress = @saved.value
  for it in @unsaved {
    if it.change is :win(id, words) { progress.add_win(id, words) }
  }

  progress
}

pub fn best(id: HouseId) -> Int? { @counted.best(id) }

pub fn has_star(id: HouseId) -> Bool { best(id) == id.par() }

pub fn last_opened() -> HouseId {
  catalog.by_title.get(@saved.value.last_opened) else :original(0)
}

pub fn record_visit(id: HouseId) { save(:visit(id)) }

pub fn record_win(id: HouseId, words: Int) { save(:win(id, words)) }

live half_played = storage.slot(
  "words",
  List<HalfPlayed>(),
  from_text: from_lines,
  on.outside_change: drop_overtaken(),
)

// A tab that was opened before there were new houses would drop their lines from "words".
live new_half_played = storage.slot(
  "new-words",
  List<HalfPlayed>(),
  from_text: from_lines,
  on.outside_change: drop_overtaken(),
)

pub fn kept_turns(id: HouseId) -> List<Turn> { resume(id.level().house(), words_for(id)) }

// Words that are stale or damaged don't count, since the house would open at its start.
pub fn is_half_played(id: HouseId) -> Bool {
  not words_for(id).is_empty() and not kept_turns(id).is_empty()
}

fn words_for(id: HouseId) -> List<KeptWord> {
  for it in @unsaved {
    if it.change is :words(house, words) and house == id { return words }
  }

  saved_words(id)
}

fn saved_words(id: HouseId) -> List<KeptWord> {
  words_in(if id is :original(_) { @half_played.value } else { @new_half_played.value }, id.title())
}

// A tab that was asleep hasn't heard what the others have saved.
pub fn catch_up() {
  @saved.read_again()
  @half_played.read_again()
  @new_half_played.read_again()
  drop_overtaken()
}

pub fn record_words(id: HouseId, words: [KeptWord]) { save(:words(id, words)) }

type Change = visit(HouseId) | win(HouseId, words: Int) | words(HouseId, List<KeptWord>)

// `replaces` is what was saved in this change's place when it was made.
data Unsaved { change: Change, replaces: Change? }

// The changes that the browser refused. They count in this tab, and are tried again after a save.
var unsaved = List<Unsaved>()

// A win replaces nothing, since the better score always stays.
fn saved_in_place_of(change: Change) -> Change? {
  match change {
    :visit(_) => :visit(last_opened())
    :win(_, _) => none
    :words(id, _) => :words(id, saved_words(id))
  }
}

// What another tab has saved since is newer.
fn drop_overtaken() {
  @unsaved.retain(it => it.replaces == saved_in_place_of(it.change))
}

fn save(change: Change) {
  catch_up()
  replaces = saved_in_place_of(change)

  // Opening a house loses no work, so it doesn't bring back a notice that was dismissed.
  is_worth_saying = change is not :visit(_) or @unsaved.is_empty()

  // This takes the place of any earlier visit, or of earlier words for the same house.
  @unsaved.retain(it => replaces is none or it.replaces != replaces)
  if not write(change) {
    @unsaved.push(Unsaved { change, replaces })
    if is_worth_saying { say_not_saved() }
    return
  }

  // These go one at a time, and last, so that they never take the room that a new change needs.
  for earlier in replace(edit @unsaved, []) {
    if not write(earlier.change) { @unsaved.push(earlier) }
  }

  if @unsaved.is_empty() { say_not_saved.stop() }
}

// Makes one change to what's saved, and returns false if the browser refuses it.
fn write(change: Change) -> Bool {
  var progress = copy @saved.value
  match change {
    :visit(id) => progress.last_opened = id.title()
    :win(id, words) => progress.add_win(id, words)
    :words(id, words) => return write_words(id, words)
  }

  progress == @saved.value or store("progress", json.encode(progress))
}

fn write_words(id: HouseId, words: [KeptWord]) -> Bool {
  is_new = id is :new(_, _)
  var houses = if is_new { copy @new_half_played.value } else { copy @half_played.value }
  put_words(edit houses, id.title(), words)
  words == saved_words(id) or store(if is_new { "new-words" } else { "words" }, to_lines(houses))
}

fn store(key: Str, text: Str) -> Bool {
  is_stored = Storage.set(:local, key, text)
  catch_up()
  is_stored
}

action say_not_saved() {
  skip if running

  message = "Your changes couldn't be saved on this device."
  _ = await toasts.show_with_button(message, "Dismiss", kind: :error, duration: 0s)
}
