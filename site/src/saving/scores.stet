// Each house's best score, and the house that was opened last. They're saved as one text:
//
//     {"fewest_words":{"Catnap":1,"Villa 12":4},"last_opened":"Villa 12"}
import json { Json }
import ../catalog { HouseId }

pub data Progress { fewest_words: Map<Text, Int> = Map(), last_opened: Text = "" }
pub Progress is Json

// Nobody can beat the par, so a score that does is stale or damaged.
pub fn Progress.best(self, id: HouseId) -> Int? {
  words = try @fewest_words.get(id.title())
  if words >= id.par() { words } else { none }
}

pub fn Progress.add_win(edit self, id: HouseId, words: Int) {
  // A win changes no score that's saved under another title.
  claim every other: Text {
    other == id.title() or @fewest_words.get(other) == old @fewest_words.get(other)
  }

  // A real win counts, and never makes the house's best worse.
  claim if words >= id.par() {
    @best(id) is some(best) and best <= words and (best == words or best == (old self).best(id))
  }

  claim if words >= id.par() and (old self).best(id) is some(before) {
    @best(id) is some(best) and best <= before
  }

  @fewest_words[id.title()] = min(words, @best(id) else words)
}

pub fn read_progress(text: Str) -> Progress? { json.try_decode<Progress>(text) else salvage(text) }

// Reads what it can of a damaged text. No title has a comma, so cutting at the commas gives entries
// that can each be read by themselves, whatever has happened to the others:
//
//     {"fewest_words":{"Catnap":1    a score
//     "Back Stairs":"x"              a damaged score, which is skipped
//     "Villa 12":4}                  the last score, with the brace that follows it
//     "last_opened":"Villa 12"}      the house that was opened last
fn salvage(text: Str) -> Progress {
  var progress = Progress {}
  for entry in text.split(',') {
    id = catalog.first_quoted_in(entry) else continue
    if entry.contains(`"last_opened"`) { progress.last_opened = id.title() }
    if score_in(entry, id) is some(words) and words >= id.par() { progress.add_win(id, words) }
  }

  progress
}

// The digits between `"Title":` and a closing brace, or the entry's end.
fn score_in(entry: Str, id: HouseId) -> Int? {
  after_title = try entry.cut_text("\"{id.title()}\":").1
  after_title.cut('}').0.trim().parse_digits(10)
}
