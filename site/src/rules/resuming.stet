// Picking up a game. Only its words are kept or sent, and they're read again from its start.
import json { Json }
import ./grid { Direction, Line, Spot }
import ./house { House }
import ./turn { Turn, play }

// A word that was read, and the square of its first letter.
pub data KeptWord { word: Text, column: Int, row: Int, direction: Direction }
pub KeptWord is Json

pub fn words_of(turns: [Turn]) -> List<KeptWord> {
  claim are_words_of(result, turns)

  turns.map(turn => {
    Line { start, direction, .. } = turn.line
    KeptWord { word: turn.word, column: start.x, row: start.y, direction }
  })
}

// Returns no turns unless all of the words can be read, in order, and the cat stays in. They may be
// stale or damaged.
pub fn resume(start: House, kept: [KeptWord]) -> List<Turn> {
  claim terminates
  claim never panics

  // Whatever was kept, the turns are real ones, from the start, and none of them is a win.
  claim is_unwon_game(start, result)

  // They're just the words that were kept, in the same places, or there are none.
  claim result.is_empty() or are_words_of(kept, result)

  // A game that was really played comes back whole.
  claim every turns: List<Turn> {
    if is_unwon_game(start, turns) and are_words_of(kept, turns) { identical(result, turns) }
  }

  played = read_again(start, kept)
  if played.last() is some(last) and last.fall.house.is_cat_out() { [] } else { played }
}

// Returns no turns unless all of the words can be read, in order. The last may get the cat out.
pub fn read_again(start: House, kept: [KeptWord]) -> List<Turn> {
  claim terminates
  claim never panics
  claim is_game(start, result)
  claim result.is_empty() or are_words_of(kept, result)
  claim every turns: List<Turn> {
    if is_game(start, turns) and are_words_of(kept, turns) { identical(result, turns) }
  }

  var played = List<Turn>()
  for i, it in kept {
    invariant is_game(start, played)
    invariant if i < kept.size { is_unwon_game(start, played) }
    invariant every turns: List<Turn> {
      if is_game(start, turns) and are_words_of(kept, turns) { identical(played, turns[..i]) }
    }

    line = Line {
      start: Spot { x: it.column, y: it.row },
      direction: it.direction,
      length: it.word.size,
    }

    turn = try_play(played.last()?.fall.house else start, line) else return []
    if turn.word != it.word or (turn.fall.house.is_cat_out() and i < kept.size - 1) { return [] }
    played.push(turn)
  }

  played
}

fn try_play(house: House, line: Line) -> Turn? {
  play(house, line) catch _ { return none }
}

// Each turn is what its line gives in the house that the one before it left. Only the last may win.
pub spec fn is_game(start: House, turns: [Turn]) -> Bool {
  every i, turn in turns {
    before = if i == 0 { start } else { turns[i - 1].fall.house }
    identical(try_play(before, turn.line), some(turn))
      and (i == turns.size - 1 or not turn.fall.house.is_cat_out())
  }
}

// A game in which no turn gets the cat out. It may have no turns at all.
spec fn is_unwon_game(start: House, turns: [Turn]) -> Bool {
  is_game(start, turns) and every turn in turns { not turn.fall.house.is_cat_out() }
}

pub spec fn are_words_of(kept: [KeptWord], turns: [Turn]) -> Bool {
  kept.size == turns.size and every i, turn in turns {
    kept[i].word == turn.word
      and kept[i].column == turn.line.start.x
      and kept[i].row == turn.line.start.y
      and kept[i].direction == turn.line.direction
  }
}
