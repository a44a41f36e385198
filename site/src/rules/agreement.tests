// Compares the rules with the plain model, in houses that are made up at random.
import random { Rng }
import ./falling { Fall, settle }
import ./grid { Direction, Line, Spot }
import ./house { House }
import ./model { Model, Reading, Square, ways }
import ./plan { Room }
import ./sketch { build }
import ./solver { solve }
import ./turn { Refusal, Turn, play, readable_lines }

// One house, as the rules and the model each have it.
pub data Twins { house: House, model: Model }

pub fn Twins.new(sketch: Str, gravity: [(Room, Direction)]) -> Twins {
  downs = Map.of(gravity, ((room, way)) => (room.initial, "{way.name}"))
  Twins { house: build(sketch, gravity), model: Model(sketch, downs) }
}

pub fn reading_of(line: Line) -> Reading {
  Reading { start: square_of(line.start), way: line.direction.name, length: line.length }
}

fn square_of(spot: Spot) -> Square { (spot.x, spot.y) }

fn order(reading: Reading) -> (Square, Text, Int) { (reading.start, reading.way, reading.length) }

// Expects the two to find the same words, and returns them.
pub fn Twins.words(self) -> List<Line> {
  lines = readable_lines(@house)
  expect lines.map(reading_of).sorted_by(order) == @model.words().sorted_by(order)
  lines
}

// Reads a word in both, and expects all that the page shows of the turn to be the same.
pub fn Twins.after(self, line: Line) -> Twins {
  (played, expected) = (play(@house, line), @model.read(reading_of(line)))
  expect (played.word, played.line, played.room.initial) == (expected.word, line, expected.room)
  expect played.fall.house.plan == @house.plan
  expect_same_fall(played.fall, expected.after, expected.frames)
  Twins { house: played.fall.house, model: expected.after }
}

// Expects the solver's words to get the cat out in the model, and no fewer words to.
pub fn Twins.expect_best_solution(self) {
  solution = solve(@house)
  expect solution?.size == @model.fewest_words()
  var twin = copy @model
  for line in solution else return {
    expect twin.is_word(reading_of(line))
    twin = twin.read(reading_of(line)).after
  }

  expect twin.is_won()
}

fn expect_same_fall(fall: Fall, after: Model, frames: [List<Square>]) {
  expect fall.frames.map(frame => frame.map(square_of)) == frames
  expect fall.house.pieces.size == after.things.size
  for i, piece in fall.house.pieces {
    mark = if piece.kind is :block(letter) { letter } else { '@' }
    expect (mark, square_of(piece.at)) == (after.things[i].mark, after.things[i].square)
    expect fall.trails[i].map(square_of) == model.trail(frames, i)
    expect fall.is_caught(i) == model.is_caught(frames, i)
  }

  for room in Room.all {
    expect fall.house.gravity(room).name == (after.downs.get(room.initial) else "down")
  }

  expect fall.house.is_cat_out() == after.is_won()
}

// Five rooms in patches, strewn with a few letters that often make words. It isn't at rest.
pub fn tangle(edit rng: Rng) -> Twins {
  (width, height, crowding) = (rng.between(4, 8), rng.between(3, 7), 0.3 + 0.7 * rng.float())
  (cat, door) = (rng.below(width * height), rng.below(width * height))
  var sketch = "", room = Room.parlor
  for y in 0..height {
    var contents = "", floor = ""
    for x in 0..width {
      if rng.chance(0.4) { room = Room.all[rng.below(5)] }
      (mark, tile): (u8, u8) = match y * width + x {
        i if i == cat => ('@', room.initial)
        i if i == door => ('!', '!')
        _ if rng.chance(0.05) => ('#', '#')
        _ if rng.chance(0.05) => ('=', '=')
        _ if rng.chance(crowding) => ("AAEOTTRSP"[rng.below(9)], room.initial)
        else => ('.', room.initial)
      }

      contents.push(mark)
      floor.push(tile)
    }

    sketch.add("{contents} {floor}\n")
  }

  Twins(sketch, Room.all.map(each_room => (each_room, Direction.all[rng.below(4)])))
}

test "in any tangle of rooms, everything falls as it does in the model, beat for beat" (seed: Int) {
  var rng = random.new(seed)
  var twins = tangle(edit rng)
  frames = twins.model.fall()
  expect_same_fall(settle(twins.house), twins.model, frames)
}

test "a whole game goes as it does in the model" (seed: Int) {
  var rng = random.new(seed)
  var twins = tangle(edit rng)
  while rng.choice(twins.words()) is some(line) { twins = twins.after(line) }
}

test "any line that the model can't read is refused, for the right reason" (seed: Int) {
  var rng = random.new(seed)
  twins = tangle(edit rng)
  for _try in 0..100 {
    start = Spot { x: rng.between(-1, 8), y: rng.between(-1, 7) }
    line = Line { start, direction: Direction.all[rng.below(4)], length: rng.below(6) }
    match twins.model.letters(reading_of(line)) {
      none => expect play(twins.house, line) fails Refusal.has_gap
      some(letters) if letters.size < 3 => expect play(twins.house, line) fails Refusal.too_short
      some(_) if twins.model.is_word(reading_of(line)) => expect play(twins.house, line) succeeds
      some(letters) => expect play(twins.house, line) fails Refusal.not_listed(letters)
    }
  }
}

test "the tangles often have long games, circling, escapes, and words in every direction" {
  var rng = random.new(1), turns = List<Turn>(), long_games = 0
  for _game in 0..300 {
    var house = tangle(edit rng).house
    first = turns.size
    while rng.choice(readable_lines(house)) is some(line) {
      turns.push(play(house, line))
      house = turns[turns.size - 1].fall.house
    }

    if turns.size - first >= 3 { long_games += 1 }
  }

  expect long_games >= 20
  expect turns.count(turn => turn.fall.house.is_cat_out()) >= 10
  expect turns.count(turn => turn.word.size > 3) >= 20
  expect turns.count(turn => any i in 0..turn.fall.trails.size { turn.fall.is_caught(i) }) >= 20
  expect Direction.all.all(way => turns.count(turn => turn.line.direction == way) >= 20)
}
