// Help for a player who's stuck, a little at a time.
import ./rules/grid { Line }
import ./rules/house { House }
import ./rules/solver { solve }

pub type Hint = first_letter(Line) | whole_word(Line) | go_back(words: Int)

// `houses` has the house as it was at the start and after each word, and the cat isn't out yet.
pub fn next(houses: [House], given: Hint?) -> Hint {
  if given is some(:first_letter(line) | :whole_word(line)) { return :whole_word(line) }
  for words_back, past in houses.reversed() {
    lines = solve(past) else continue
    return if words_back == 0 { :first_letter(lines[0]) } else { :go_back(words_back) }
  }

  panic("every level can be solved from its start")
}

// The blocks that this hint points out.
pub fn Hint.revealed(self) -> Line? {
  match self {
    :first_letter(line) => Line { ..line, length: 1 }
    :whole_word(line) => line
    :go_back(_) => none
  }
}
