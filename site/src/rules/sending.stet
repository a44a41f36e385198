// A game's words as a link writes them, such as "tap-6-4-down.loops-5-6-left".
import ./grid { Direction }
import ./house { House }
import ./resuming { KeptWord, is_game, read_again, words_of }
import ./turn { Turn }

pub fn link_text(turns: [Turn]) -> Text { words_of(turns).map(word_text).join(".") }

fn word_text(it: KeptWord) -> Text {
  "{it.word.lower_ascii()}-{it.column}-{it.row}-{it.direction.name}"
}

// Returns no turns if the text is badly written, or its words can't all be read in order.
pub fn turns_from(start: House, text: Str) -> List<Turn> {
  // Anyone can write a link.
  claim terminates
  claim never panics
  claim is_game(start, result)

  read_again(start, parse_words(text) else return [])
}

fn parse_words(text: Str) -> List<KeptWord>? {
  var words = List<KeptWord>()
  for part in text.split('.') { words.push(try parse_word(part)) }

  words
}

fn parse_word(text: Str) -> KeptWord? {
  [word, column, row, direction] = text.split('-').list() else return none
  KeptWord {
    word: word.upper_ascii(),
    column: try column.parse_digits(10),
    row: try row.parse_digits(10),
    direction: try Direction.from_name(direction.lower_ascii()),
  }
}
