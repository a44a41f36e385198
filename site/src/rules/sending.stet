// A game's words as a link writes them, such as "tap-6-4-down.loops-5-6-left".
import ./grid { Direction }
import ./house { House }
import ./resuming { KeptWord, are_words_of, is_game, read_again, words_of }
import ./turn { Turn }

pub fn link_text(turns: [Turn]) -> Text { words_text(words_of(turns)) }

fn words_text(words: [KeptWord]) -> Text { words.map(word_text).join(".") }

fn word_text(it: KeptWord) -> Text {
  "{it.word.lower_ascii()}-{it.column}-{it.row}-{it.direction.name}"
}

// Returns no turns if the text is badly written, or its words can't all be read in order.
pub fn turns_from(start: House, text: Str) -> List<Turn> {
  // Anyone can write a link.
  claim terminates
  claim never panics
  claim is_game(start, result)
  claim result.is_empty() or (parse_words(text) is some(words) and are_words_of(words, result))

  read_again(start, parse_words(text) else return [])
}

fn parse_words(text: Str) -> List<KeptWord>? {
  // Every part is read, in order, and one that's badly written spoils them all.
  spec parts = text.bytes.parts('.')
  claim if result is some(read) {
    read.size == parts.size and every i, part in parts { parse_word(part) == read[i] }
  } else {
    any part in parts { parse_word(part) is none }
  }

  var words = List<KeptWord>()
  for part in text.split('.') { words.push(try parse_word(part)) }

  words
}

fn parse_word(text: Str) -> KeptWord? {
  (word, some(place)) = text.cut('-') else return none
  (column, some(rest)) = place.cut('-') else return none
  (row, some(direction)) = rest.cut('-') else return none
  KeptWord {
    word: word.upper_ascii(),
    column: try column.parse_digits(10),
    row: try row.parse_digits(10),
    direction: try Direction.from_name(direction.lower_ascii()),
  }
}

// Blocks have capital letters, and no house has a negative column or row.
spec fn is_writable(it: KeptWord) -> Bool {
  it.column >= 0 and it.row >= 0 and every letter in it.word.bytes { 'A' <= letter <= 'Z' }
}

proof fn a_word_reads_back(it: KeptWord) {
  require is_writable(it)
  claim parse_word(word_text(it)) == it
  claim not word_text(it).has('.')

  rest = "{it.row}-{it.direction.name}"
  place = "{it.column}-{rest}"
  cut_join(it.word.lower_ascii().bytes, '-', place.bytes)
  cut_join("{it.column}".bytes, '-', rest.bytes)
  cut_join("{it.row}".bytes, '-', it.direction.name.bytes)
}

proof fn joined_texts_split_back(texts: [Text]) {
  require not texts.is_empty() and every text in texts { not text.has('.') }
  claim texts.join(".").bytes.parts('.').size == texts.size
  claim every i, text in texts { texts.join(".").bytes.parts('.')[i] == text.bytes }

  last = texts.size - 1
  if last > 0 { joined_texts_split_back(texts[..last]) }
}

proof fn words_read_back(words: [KeptWord]) {
  require not words.is_empty() and every it in words { is_writable(it) }
  claim parse_words(words_text(words)) == words

  prove every it in words {
    parse_word(word_text(it)) == it and not word_text(it).has('.')
  } by {
    a_word_reads_back(it)
  }

  joined_texts_split_back(words.map(word_text))
}

// A link shows the whole game that was sent, with every piece where it was after each word.
pub proof fn a_link_gives_its_game_back(start: House, turns: [Turn]) {
  require is_game(start, turns) and every it in words_of(turns) { is_writable(it) }
  claim identical(turns_from(start, link_text(turns)), turns)

  if not turns.is_empty() { words_read_back(words_of(turns)) }
}
