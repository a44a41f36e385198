// Sentences about the game.
import ./rules/grid { Direction }
import ./rules/turn { Refusal, Turn }
import ./rules/words

pub table way(direction: Direction) -> Str {
  :down  => "down"
  :left  => "to the left"
  :up    => "up"
  :right => "to the right"
}

pub fn refusal(reason: Refusal) -> Text {
  match reason {
    :too_short => "A word needs at least {words.shortest} letters."
    :has_gap => "A word's blocks have to touch."
    :not_listed(letters) => {
      backward = letters.bytes.reversed()
      advice = if words.is_word(backward) {
        " For {backward.utf8_lossy()}, start at the other end."
      } else {
        ""
      }

      "{letters} isn't on the word list.{advice}"
    }
  }
}

pub fn promise(next: Turn) -> Text {
  "{next.word} will make the {next.room.title} fall {way(next.line.direction)}."
}

pub fn outcome(last: Turn) -> Text {
  caught = List.filled_by(last.fall.trails.size, i => last.fall.is_caught(i)).count(it => it)
  circling = if caught == 0 {
    ""
  } else {
    " {caught.with_noun("piece", "pieces")} got caught circling."
  }

  "After {last.word}, the {last.room.title} falls {way(last.line.direction)}.{circling}"
}
