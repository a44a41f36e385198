// What's in the browser's storage now, and how one change is written onto it.
import json
import storage
import ../catalog { HouseId }
import ../rules/resuming { KeptWord }
import ./kept_words { HalfPlayed, from_lines, put_words, to_lines, words_in }
import ./retrying { drop_overtaken }
import ./scores { Progress, read_progress }

pub type Change = visit(HouseId) | win(HouseId, words: Int) | words(HouseId, List<KeptWord>)

const progress_key = "progress"
const original_words_key = "words"

// A tab of a page that doesn't have the new houses would drop their lines from "words".
const new_words_key = "new-words"

// The slots only read, and `write` saves. A slot whose own save has failed stops hearing other
// tabs.
live progress_slot = storage.slot(
  progress_key,
  Progress {},
  from_text: read_progress,
  on.outside_change: drop_overtaken(),
)

live original_words_slot = storage.slot(
  original_words_key,
  List<HalfPlayed>(),
  from_text: from_lines,
  on.outside_change: drop_overtaken(),
)

live new_words_slot = storage.slot(
  new_words_key,
  List<HalfPlayed>(),
  from_text: from_lines,
  on.outside_change: drop_overtaken(),
)

pub fn read_again() {
  @progress_slot.read_again()
  @original_words_slot.read_again()
  @new_words_slot.read_again()
}

pub live progress = @progress_slot.value

pub fn last_opened() -> HouseId {
  catalog.by_title.get(@progress.last_opened) else :original(0)
}

// The half-played houses that are saved under each key.
live half_played: Map<Text, List<HalfPlayed>> = Map.of(
  [(original_words_key, @original_words_slot.value), (new_words_key, @new_words_slot.value)],
  entry => entry,
)

fn words_key(id: HouseId) -> Str {
  if id is :original(_) { original_words_key } else { new_words_key }
}

pub fn words_for(id: HouseId) -> List<KeptWord> {
  words_in(@half_played[words_key(id)], id.title())
}

// Makes one change to what's saved, and returns false if the browser refuses it.
pub fn write(change: Change) -> Bool {
  var changed = copy @progress
  match change {
    :visit(id) => changed.last_opened = id.title()
    :win(id, words) => changed.add_win(id, words)
    :words(id, words) => return write_words(id, words)
  }

  changed == @progress or store(progress_key, json.encode(changed))
}

fn write_words(id: HouseId, words: [KeptWord]) -> Bool {
  if words == words_for(id) { return true }
  var houses = copy @half_played[words_key(id)]
  put_words(edit houses, id.title(), words)
  store(words_key(id), to_lines(houses))
}

fn store(key: Str, text: Str) -> Bool {
  is_stored = Storage.set(:local, key, text)
  read_again()
  is_stored
}
