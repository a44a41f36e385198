// A turn: a word is read and vanishes, its room's gravity swings, and everything falls.
import ./beats { keeps_order }
import ./falling { Fall, settle }
import ./grid { Direction, Line, Spot }
import ./house { House }
import ./plan { Room }
import ./words

pub type Refusal = too_short | has_gap | not_listed(letters: Text)

pub data Turn { word: Text, line: Line, room: Room, fall: Fall }

pub fn play(house: House, line: Line) -> Turn {
  claim terminates
  claim never panics
  claim succeeds == is_readable(house, line)

  // The turn reports the word that was read, where it lay, and the room of its first letter.
  claim if succeeds {
    result.line == line
      and house.plan.room_at(line.start) == result.room
      and spells(house, line, result.word.bytes)
  }

  // No wall, stair, room or door changes.
  claim if succeeds { identical(result.fall.house.plan, house.plan) }

  // The room where the word starts now falls the way that it was read, and no other room changes.
  claim if succeeds {
    every room: Room {
      result.fall.house.gravity(room)
        == if house.plan.room_at(line.start) == room { line.direction } else { house.gravity(room) }
    }
  }

  // The word's blocks vanish, and no other piece is lost, added or changed.
  spec kept =
    house.pieces.filter(piece => not any i in 0..line.length { line.reaches(piece.at, i) })
  claim if succeeds {
    result.fall.house.pieces.size == kept.size
      and every i, piece in kept { result.fall.house.pieces[i].kind == piece.kind }
  }

  // The rest fall from where they were, until they can't.
  claim if succeeds {
    result.fall.is_at_rest() and every i, piece in kept { result.fall.origin(i) == piece.at }
  }

  // The frames that the page plays show that same fall, from start to finish.
  claim if succeeds { result.fall.is_shown_by_frames() }

  // Competing falls resolve in the one fixed order, in every beat.
  claim if succeeds { keeps_order(result.fall.house, result.fall.frames) }

  // No word makes the cat vanish.
  claim if succeeds and has_cat(house) { has_cat(result.fall.house) }

  word = word_on(house, line)
  room = house.plan.room_at(line.start) else panic("a block is always in a room")

  // The word has a last letter, so the line ends on a piece, as `clear` requires.
  prove word.bytes[line.length - 1] >= 0
  var swung = copy house
  swung.clear(line)
  swung.swing(room, line.direction)
  Turn { word, line, room, fall: settle(swung) }
}

spec fn has_cat(house: House) -> Bool {
  any piece in house.pieces { piece.kind == :basket }
}

// The line's squares hold blocks with just these letters, in this order.
spec fn spells(house: House, line: Line, letters: [u8]) -> Bool {
  letters.size == line.length and every i, letter in letters {
    any piece in house.pieces { line.reaches(piece.at, i) and piece.kind == :block(letter) }
  }
}

// The line is an unbroken run of three or more blocks, and they spell a word on the list.
pub spec fn is_readable(house: House, line: Line) -> Bool {
  line.length >= 3 and any word in words.list.sorted { spells(house, line, word.bytes) }
}

fn word_on(house: House, line: Line) -> Text {
  letters = letters_on(house, line) else fail Refusal.has_gap
  if line.length < words.shortest { fail Refusal.too_short }
  if not words.is_word(letters) { fail Refusal.not_listed(letters.utf8_lossy()) }
  letters.utf8_lossy()
}

// Returns none unless every square of the line holds a block.
pub fn letters_on(house: House, line: Line) -> List<u8>? {
  claim if result is some(letters) {
    spells(house, line, letters)
  } else {
    any i in 0..line.length {
      every piece in house.pieces { not line.reaches(piece.at, i) or piece.kind == :basket }
    }
  }

  var found = List<u8>()
  for i in 0..line.length {
    some(:block(letter)) = house.kind_at(line.spot(i)) else return none
    found.push(letter)
  }

  found
}

// Every word that could be read now.
pub fn readable_lines(house: House) -> List<Line> {
  claim terminates
  claim never panics
  claim every line in result { is_readable(house, line) }
  claim every line: Line {
    if is_readable(house, line) { result.has(line) }
  }

  var found = List<Line>()
  for i, piece in house.pieces {
    invariant every line: Line {
      if is_readable(house, line) and house.pieces[..i].any(done => done.at == line.start) {
        found.has(line)
      }
    }

    for j, direction in Direction.all {
      invariant every line in found { is_readable(house, line) }
      invariant every line: Line {
        if is_readable(house, line)
            and line.start == piece.at
            and Direction.all[..j].has(line.direction) {
          found.has(line)
        }
      }

      found.append(readable_from(house, piece.at, direction))
    }
  }

  found
}

fn readable_from(house: House, start: Spot, direction: Direction) -> List<Line> {
  claim terminates
  claim every line in result { is_readable(house, line) }
  claim every line: Line {
    if line.start == start and line.direction == direction and is_readable(house, line) {
      result.has(line)
    }
  }

  var found = List<Line>(), run = Line { start, direction, length: words.shortest }
  while letters_on(house, run) is some(letters) {
    invariant every line: Line {
      if line.start == start
          and line.direction == direction
          and line.length < run.length
          and is_readable(house, line) {
        found.has(line)
      }
    }

    // Each longer run leaves fewer pieces ahead of it.
    decreases house.pieces.count(piece => steps_along(start, direction, piece.at) >= run.length - 1)

    prove any piece in house.pieces { steps_along(start, direction, piece.at) == run.length - 1 }
    if words.is_word(letters) { found.push(run) }
    run.length += 1
  }

  found
}

spec fn steps_along(start: Spot, direction: Direction, spot: Spot) -> Int {
  match direction {
    :down => spot.y - start.y
    :left => start.x - spot.x
    :up => start.y - spot.y
    :right => spot.x - start.x
  }
}
