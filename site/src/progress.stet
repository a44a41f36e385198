// What the browser remembers between visits. Levels go by title, so that they can be reordered.
import json { Json }
import storage
import ./levels { Level }
import ./rules/resuming { KeptWord }

data Progress { fewest_words: Map<Text, Int> = Map(), last_opened: Text = "" }
Progress is Json

live saved = storage.slot("progress", Progress {})

pub live solved_count = levels.all.count(level => best(level) is not none)

pub fn best(level: Level) -> Int? { @saved.value.best(level) }

// Nobody can beat the par, so a score that does is stale or damaged.
fn Progress.best(self, level: Level) -> Int? {
  words = try @fewest_words.get(level.title)
  if words >= level.par { words } else { none }
}

pub fn last_opened() -> Int {
  levels.all.find_where(level => level.title == @saved.value.last_opened) else 0
}

pub fn record_visit(level: Level) { @saved.change(it => it.last_opened = level.title) }

pub fn record_win(level: Level, words: Int) {
  @saved.change(it => it.fewest_words[level.title] = min(words, it.best(level) else words))
}

data HalfPlayed { title: Text, words: List<KeptWord> }
HalfPlayed is Json { is_saved = true }

// These are saved apart from the scores, with a line for each house, so that damage to one house's
// words loses nothing else.
live half_played =
  storage.slot("words", List<HalfPlayed>(), from_text: from_lines, to_text: to_lines)

// A line that can't be read is slow to refuse, so this tries only one for each house.
fn from_lines(text: Str) -> List<HalfPlayed>? {
  lines = text.lines()
  levels.all.filter_map(level => {
    title = json.quote(level.title)
    json.try_decode<HalfPlayed>(try lines.first_where(line => line.contains(title)))
  })
}

fn to_lines(houses: List<HalfPlayed>) -> Text { houses.map(house => json.encode(house)).join("\n") }

pub fn kept_words(level: Level) -> List<KeptWord> {
  @half_played.value.first_where(house => house.title == level.title)?.words else []
}

// A tab that was asleep hasn't heard what the others have saved.
pub fn catch_up() { @half_played.read_again() }

pub fn record_words(level: Level, words: [KeptWord]) {
  @half_played.change(houses => {
    houses.retain(house => house.title != level.title)
    if not words.is_empty() { houses.push(HalfPlayed { title: level.title, words }) }
  })
}
