// What the browser remembers between visits. Levels go by title, so that they can be reordered.
import json { Json }
import storage
import ./levels { Level }

data Progress { fewest_words: Map<Text, Int> = Map(), last_opened: Text = "" }
Progress is Json

live saved = storage.slot("progress", Progress {})

pub live solved_count = levels.all.count(level => best(level) is not none)

pub fn best(level: Level) -> Int? { @saved.value.fewest_words.get(level.title) }

pub fn last_opened() -> Int {
  levels.all.find_where(level => level.title == @saved.value.last_opened) else 0
}

pub fn record_visit(level: Level) { @saved.change(it => it.last_opened = level.title) }

pub fn record_win(level: Level, words: Int) {
  @saved.change(
    it => it.fewest_words[level.title] = min(words, it.fewest_words.get(level.title) else words)
  )
}
