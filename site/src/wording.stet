// Sentences about the game.
import ./hints { Hint }
import ./rules/grid { Direction, Line, Spot }
import ./rules/house { House }
import ./rules/turn { Refusal, Turn, letters_on }
import ./rules/words

pub table way(direction: Direction) -> Str {
  :down  => "down"
  :left  => "to the left"
  :up    => "up"
  :right => "to the right"
}

pub fn refusal(reason: Refusal) -> Text {
  match reason {
    :too_short => "A word needs at least {words.shortest} letters."
    :has_gap => "A word's blocks have to touch."
    :not_listed(letters) => {
      backward = letters.bytes.reversed()
      advice = if words.is_word(backward) {
        " For {backward.utf8_lossy()}, start at the other end."
      } else {
        ""
      }

      "{letters} isn't on the word list.{advice}"
    }
  }
}

pub fn promise(next: Turn) -> Text {
  "{next.word} will make the {next.room.title} fall {way(next.line.direction)}."
}

pub fn outcome(last: Turn) -> Text {
  caught = List.filled_by(last.fall.trails.size, i => last.fall.is_caught(i)).count(it => it)
  circling = if caught == 0 {
    ""
  } else {
    " {caught.with_noun("piece", "pieces")} got caught circling."
  }

  "After {last.word}, the {last.room.title} falls {way(last.line.direction)}.{circling}"
}

pub fn hint(here: House, given: Hint) -> Text {
  match given {
    :first_letter(line) =>
      "Start at the green {spelled(here, line).first_bytes(1)}. Ask again for the whole word."
    :whole_word(line) => "Read {spelled(here, line)}, going {way(line.direction)}."
    :go_back(count) => "There's no way out from here. Undo {count.with_noun("word", "words")}."
  }
}

pub fn spelled(here: House, line: Line) -> Text {
  letters_on(here, line)?.utf8_lossy() else panic("only blocks are selected or hinted at")
}

// This is for a screen reader, which can't see into the canvas.
pub fn square(here: House, spot: Spot) -> Text {
  thing = match here.kind_at(spot) {
    some(:basket) => "The cat"
    some(:block(letter)) => "{Char(letter)}"
    none => "Nothing"
  }

  contents = match here.plan.tile(spot) {
    :space(room) => "{thing}, in the {room.title}"
    :stair => "A stair"
    :wall => "A wall"
    :front_door => "The front door"
  }

  is_by_door = Direction.all.any(side => here.plan.tile(spot.toward(side)) == :front_door)
  "{contents}{if is_by_door { ", by the front door" } else { "" }}, column {spot.x}, row {spot.y}"
}
