// What the browser remembers between visits. Levels go by title, so that they can be reordered.
import json { Json }
import storage
import widgets/toasts
import ./catalog { HouseId }
import ./rules/resuming { KeptWord, resume }
import ./rules/turn { Turn }

data Progress { fewest_words: Map<Text, Int> = Map(), last_opened: Text = "" }
Progress is Json

// The slots only read, and `write` saves. A slot whose own save has failed stops hearing other
// tabs.
live saved = storage.slot(
  "progress",
  Progress {},
  from_text: read_progress,
  on.outside_change: drop_overtaken(),
)

fn read_progress(text: Str) -> Progress? { json.try_decode<Progress>(text) else salvage(text) }

// No title has a comma, so each entry can be read by itself, whatever has happened to the others.
fn salvage(text: Str) -> Progress {
  var progress = Progress {}
  for entry in text.split(',') {
    id = house_named_in(entry) else continue
    if entry.contains(`"last_opened"`) { progress.last_opened = id.title() }
    score = entry.cut_text("\"{id.title()}\":").1 else continue
    words = score.cut('}').0.trim().parse_digits(10) else continue
    if words >= id.par() { progress.add_win(id, words) }
  }

  progress
}

fn house_named_in(text: Str) -> HouseId? {
  catalog.by_title.get(try text.split('"').list().first_where(part => catalog.by_title.has(part)))
}

pub live solved_count = catalog.originals.count(id => best(id) is not none)

live counted = with_unsaved_wins()

fn with_unsaved_wins() -> Progress {
  var progress = @saved.value
  for it in @unsaved {
    if it.change is :win(id, words) { progress.add_win(id, words) }
  }

  progress
}

pub fn best(id: HouseId) -> Int? { @counted.best(id) }

pub fn has_star(id: HouseId) -> Bool { best(id) == id.par() }

// Nobody can beat the par, so a score that does is stale or damaged.
fn Progress.best(self, id: HouseId) -> Int? {
  words = try @fewest_words.get(id.title())
  if words >= id.par() { words } else { none }
}

pub fn last_opened() -> HouseId {
  catalog.by_title.get(@saved.value.last_opened) else :original(0)
}

pub fn record_visit(id: HouseId) { save(:visit(id)) }

pub fn record_win(id: HouseId, words: Int) { save(:win(id, words)) }

fn Progress.add_win(edit self, id: HouseId, words: Int) {
  // A win changes no score that's saved under another title.
  claim every other: Text {
    other == id.title() or @fewest_words.get(other) == old @fewest_words.get(other)
  }

  // A real win counts, and never makes the house's best worse.
  claim if words >= id.par() {
    @best(id) is some(best) and best <= words and (best == words or best == (old self).best(id))
  }

  claim if words >= id.par() and (old self).best(id) is some(before) {
    @best(id) is some(best) and best <= before
  }

  @fewest_words[id.title()] = min(words, @best(id) else words)
}

data HalfPlayed { title: Text, words: List<KeptWord> }
HalfPlayed is Json { is_saved = true }

// These are saved apart from the scores, with a line for each house, so that damage to one house's
// words loses nothing else.
live half_played = storage.slot(
  "words",
  List<HalfPlayed>(),
  from_text: from_lines,
  on.outside_change: drop_overtaken(),
)

// A tab that was opened before there were new houses would drop their lines from "words".
live new_half_played = storage.slot(
  "new-words",
  List<HalfPlayed>(),
  from_text: from_lines,
  on.outside_change: drop_overtaken(),
)

// A line that can't be read is slow to refuse, so this tries only one for each house.
fn from_lines(text: Str) -> List<HalfPlayed>? {
  var tried = Set<HouseId>(), houses = List<HalfPlayed>()
  for line in text.lines() {
    id = house_named_in(line) else continue
    if tried.add(id) and json.try_decode<HalfPlayed>(line) is some(house) { houses.push(house) }
  }

  houses
}

fn to_lines(houses: List<HalfPlayed>) -> Text { houses.map(house => json.encode(house)).join("\n") }

pub fn kept_turns(id: HouseId) -> List<Turn> { resume(id.level().house(), kept_words(id)) }

// Words that are stale or damaged don't count, since the house would open at its start.
pub fn is_half_played(id: HouseId) -> Bool {
  not kept_words(id).is_empty() and not kept_turns(id).is_empty()
}

fn kept_words(id: HouseId) -> List<KeptWord> {
  for it in @unsaved {
    if it.change is :words(house, words) and house == id { return words }
  }

  saved_words(id)
}

fn saved_words(id: HouseId) -> List<KeptWord> {
  words_in(if id is :original(_) { @half_played.value } else { @new_half_played.value }, id.title())
}

fn words_in(houses: [HalfPlayed], title: Str) -> List<KeptWord> {
  houses.first_where(house => house.title == title)?.words else []
}

// A tab that was asleep hasn't heard what the others have saved.
pub fn catch_up() {
  @saved.read_again()
  @half_played.read_again()
  @new_half_played.read_again()
  drop_overtaken()
}

pub fn record_words(id: HouseId, words: [KeptWord]) { save(:words(id, words)) }

fn put_words(edit houses: List<HalfPlayed>, title: Str, words: [KeptWord]) {
  claim words_in(houses, title) == words

  // No other house's words change.
  claim every other: Text {
    other == title or words_in(houses, other) == words_in(old houses, other)
  }

  houses.retain(house => house.title != title)
  if not words.is_empty() { houses.push(HalfPlayed { title, words }) }
}

type Change = visit(HouseId) | win(HouseId, words: Int) | words(HouseId, List<KeptWord>)

// `replaces` is what was saved in this change's place when it was made.
data Unsaved { change: Change, replaces: Change? }

// The changes that the browser refused. They count in this tab, and are tried again after a save.
var unsaved = List<Unsaved>()

// A win replaces nothing, since the better score always stays.
fn saved_in_place_of(change: Change) -> Change? {
  match change {
    :visit(_) => :visit(last_opened())
    :win(_, _) => none
    :words(id, _) => :words(id, saved_words(id))
  }
}

// What another tab has saved since is newer.
fn drop_overtaken() {
  @unsaved.retain(it => it.replaces == saved_in_place_of(it.change))
}

fn save(change: Change) {
  catch_up()
  replaces = saved_in_place_of(change)

  // Opening a house loses no work, so it doesn't bring back a notice that was dismissed.
  is_worth_saying = change is not :visit(_) or @unsaved.is_empty()

  // This takes the place of any earlier visit, or of earlier words for the same house.
  @unsaved.retain(it => replaces is none or it.replaces != replaces)
  if not write(change) {
    @unsaved.push(Unsaved { change, replaces })
    if is_worth_saying { say_not_saved() }
    return
  }

  // These go one at a time, and last, so that they never take the room that a new change needs.
  for earlier in replace(edit @unsaved, []) {
    if not write(earlier.change) { @unsaved.push(earlier) }
  }

  if @unsaved.is_empty() { say_not_saved.stop() }
}

// Makes one change to what's saved, and returns false if the browser refuses it.
fn write(change: Change) -> Bool {
  var progress = copy @saved.value
  match change {
    :visit(id) => progress.last_opened = id.title()
    :win(id, words) => progress.add_win(id, words)
    :words(id, words) => return write_words(id, words)
  }

  progress == @saved.value or store("progress", json.encode(progress))
}

fn write_words(id: HouseId, words: [KeptWord]) -> Bool {
  is_new = id is :new(_, _)
  var houses = if is_new { copy @new_half_played.value } else { copy @half_played.value }
  put_words(edit houses, id.title(), words)
  words == saved_words(id) or store(if is_new { "new-words" } else { "words" }, to_lines(houses))
}

fn store(key: Str, text: Str) -> Bool {
  is_stored = Storage.set(:local, key, text)
  catch_up()
  is_stored
}

action say_not_saved() {
  skip if running

  message = "Your changes couldn't be saved on this device."
  _ = await toasts.show_with_button(message, "Dismiss", kind: :error, duration: 0s)
}
