// What the browser remembers between visits. Levels go by title, so that they can be reordered.
import json { Json }
import storage
import ./catalog { HouseId }
import ./rules/resuming { KeptWord, resume }
import ./rules/turn { Turn }

data Progress { fewest_words: Map<Text, Int> = Map(), last_opened: Text = "" }
Progress is Json

live saved = storage.slot("progress", Progress {})

pub live solved_count = catalog.originals.count(id => best(id) is not none)

pub fn best(id: HouseId) -> Int? { @saved.value.best(id) }

pub fn has_star(id: HouseId) -> Bool { best(id) == id.par() }

// Nobody can beat the par, so a score that does is stale or damaged.
fn Progress.best(self, id: HouseId) -> Int? {
  words = try @fewest_words.get(id.title())
  if words >= id.par() { words } else { none }
}

pub fn last_opened() -> HouseId {
  catalog.by_title.get(@saved.value.last_opened) else :original(0)
}

pub fn record_visit(id: HouseId) { @saved.change(it => it.last_opened = id.title()) }

pub fn record_win(id: HouseId, words: Int) { @saved.change(it => it.add_win(id, words)) }

fn Progress.add_win(edit self, id: HouseId, words: Int) {
  // A win changes no score that's saved under another title.
  claim every other: Text {
    other == id.title() or @fewest_words.get(other) == old @fewest_words.get(other)
  }

  // A real win counts, and never makes the house's best worse.
  claim if words >= id.par() {
    @best(id) is some(best) and best <= words and (best == words or best == (old self).best(id))
  }

  claim if words >= id.par() and (old self).best(id) is some(before) {
    @best(id) is some(best) and best <= before
  }

  @fewest_words[id.title()] = min(words, @best(id) else words)
}

data HalfPlayed { title: Text, words: List<KeptWord> }
HalfPlayed is Json { is_saved = true }

// These are saved apart from the scores, with a line for each house, so that damage to one house's
// words loses nothing else.
live half_played =
  storage.slot("words", List<HalfPlayed>(), from_text: from_lines, to_text: to_lines)

// A tab that was opened before there were new houses would drop their lines from "words".
live new_half_played =
  storage.slot("new-words", List<HalfPlayed>(), from_text: from_lines, to_text: to_lines)

// A line that can't be read is slow to refuse, so this tries only one for each house.
fn from_lines(text: Str) -> List<HalfPlayed>? {
  var tried = Set<Text>(), houses = List<HalfPlayed>()
  for line in text.lines() {
    title = line.split('"').list().first_where(part => catalog.by_title.has(part)) else continue
    if tried.add(title) and json.try_decode<HalfPlayed>(line) is some(house) { houses.push(house) }
  }

  houses
}

fn to_lines(houses: List<HalfPlayed>) -> Text { houses.map(house => json.encode(house)).join("\n") }

pub fn kept_turns(id: HouseId) -> List<Turn> { resume(id.level().house(), kept_words(id)) }

// Words that are stale or damaged don't count, since the house would open at its start.
pub fn is_half_played(id: HouseId) -> Bool {
  not kept_words(id).is_empty() and not kept_turns(id).is_empty()
}

fn kept_words(id: HouseId) -> List<KeptWord> {
  words_in(if id is :original(_) { @half_played.value } else { @new_half_played.value }, id.title())
}

fn words_in(houses: [HalfPlayed], title: Str) -> List<KeptWord> {
  houses.first_where(house => house.title == title)?.words else []
}

// A tab that was asleep hasn't heard what the others have saved.
pub fn catch_up() {
  @half_played.read_again()
  @new_half_played.read_again()
}

pub fn record_words(id: HouseId, words: [KeptWord]) {
  match id {
    :original(_) => @half_played.change(houses => put_words(edit houses, id.title(), words))
    :new(_, _) => @new_half_played.change(houses => put_words(edit houses, id.title(), words))
  }
}

fn put_words(edit houses: List<HalfPlayed>, title: Str, words: [KeptWord]) {
  claim words_in(houses, title) == words

  // No other house's words change.
  claim every other: Text {
    other == title or words_in(houses, other) == words_in(old houses, other)
  }

  houses.retain(house => house.title != title)
  if not words.is_empty() { houses.push(HalfPlayed { title, words }) }
}
