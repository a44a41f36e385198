// A slow, plain version of the whole game, written from SPEC.md and README.md. It imports nothing
// from the rules, and has to stay that way, or one slip would change both.

// A square is a column and a row, and a way is one of `ways`.
pub type Square = (Int, Int)
pub const ways: List<Text> = ["down", "left", "up", "right"]

// `mark` is a letter, or `@` for the basket.
pub data Thing { mark: u8, square: Square }

// `floor` has the right halves of a sketch's rows, and `downs` has a way for each room's initial.
pub data Model { floor: List<Text>, downs: Map<u8, Text>, things: List<Thing> }

pub data Reading { start: Square, way: Text, length: Size }

// `frames` has the things' squares at the start, and after each beat.
pub data Outcome { word: Text, room: u8, after: Model, frames: List<List<Square>> }

const word_source: Str = embed "words.txt"
const listed_words: Set<Text> = Set.of(word_source.words().list().map(word => "{word}"))

pub fn Model.new(sketch: Str, downs: Map<u8, Text>) -> Model {
  var floor = List<Text>(), things = List<Thing>()
  for y, row in sketch.lines() {
    halves = row.words().list()
    floor.push(halves[1])
    for x, mark in halves[0].bytes {
      if mark is '@' | 'A'..='Z' { things.push(Thing { mark, square: (x, y) }) }
    }
  }

  Model { floor, downs, things }
}

fn step(square: Square, way: Str) -> Square {
  (x, y) = square
  match way {
    "down" => (x, y + 1)
    "left" => (x - 1, y)
    "up" => (x, y - 1)
    "right" => (x + 1, y)
    else => panic("not a way")
  }
}

fn Model.floor_at(self, square: Square) -> u8 { @floor.get(square.1)?.bytes.get(square.0) else '#' }

fn Model.thing_at(self, square: Square) -> Int? {
  @things.find_where(thing => thing.square == square)
}

pub fn Model.is_won(self) -> Bool { @things.any(thing => @floor_at(thing.square) == '!') }

fn Reading.squares(self) -> List<Square> {
  var squares = List<Square>(), next = @start
  while squares.size < @length {
    squares.push(next)
    next = step(next, @way)
  }

  squares
}

// Returns none unless there's a block on every square.
pub fn Model.letters(self, reading: Reading) -> Text? {
  var letters = ""
  for square in reading.squares() {
    mark = @things[try @thing_at(square)].mark
    if mark == '@' { return none }
    letters.push(mark)
  }

  letters
}

pub fn Model.is_word(self, reading: Reading) -> Bool {
  @letters(reading) is some(letters) and letters.size >= 3 and listed_words.has(letters)
}

// Tries every length that the house has room for.
pub fn Model.words(self) -> List<Reading> {
  var found = List<Reading>()
  for thing in @things {
    for way in ways {
      for length in 3..=max(@floor.size, @floor[0].size) {
        reading = Reading { start: thing.square, way, length }
        if @is_word(reading) { found.push(reading) }
      }
    }
  }

  found
}

pub fn Model.read(self, reading: Reading) -> Outcome {
  word = @letters(reading) else panic("only words are read")
  room = @floor_at(reading.start)
  var after = copy self
  after.downs[room] = reading.way
  after.things.retain(thing => not reading.squares().has(thing.square))
  frames = after.fall()
  Outcome { word, room, after, frames }
}

// Tries every order of words, and returns none if none of them gets the cat out.
pub fn Model.fewest_words(self) -> Int? {
  if @is_won() { return 0 }
  @words().filter_map(reading => @read(reading).after.fewest_words()).min().map(rest => rest + 1)
}

// Where the rules pick one piece after another, this settles a whole beat at once.
pub fn Model.fall(edit self) -> List<List<Square>> {
  var frames: List<List<Square>> = [@things.map(thing => thing.square)]
  loop {
    wishes = List.filled_by(@things.size, i => @wish(i, frames))
    next = List.filled_by(@things.size, i => @granted(i, wishes, 0) else @things[i].square)
    if next == frames[frames.size - 1] { return frames }
    for i, square in next { @things[i].square = square }
    frames.push(next)
  }
}

// The square that a thing would fall into, if it were alone in the house.
fn Model.wish(self, index: Int, frames: [List<Square>]) -> Square? {
  thing = @things[index]
  if is_caught(frames, index) or @floor_at(thing.square) == '!' { return none }
  to = step(thing.square, @downs.get(@floor_at(thing.square)) else "down")
  is_open = @floor_at(to) is 'a'..='z' or (@floor_at(to) == '!' and thing.mark == '@')
  if is_open { to } else { none }
}

// A thing gets its wish if no rival is higher, or level and further left, and the square is empty
// or being left. In a ring of things that each wait for the next, nothing moves.
fn Model.granted(self, index: Int, wishes: [Square?], waiting: Int) -> Square? {
  to = try wishes[index]
  (x, y) = @things[index].square
  for i, rival in @things {
    if wishes[i] == to and (rival.square.1, rival.square.0) < (y, x) { return none }
  }

  ahead = @thing_at(to) else return to
  if waiting < @things.size and @granted(ahead, wishes, waiting + 1) is not none {
    to
  } else {
    none
  }
}

// The squares that a thing has left, in order.
pub fn trail(frames: [List<Square>], index: Int) -> List<Square> {
  var squares = List<Square>()
  for beat in 1..frames.size {
    if frames[beat][index] != frames[beat - 1][index] { squares.push(frames[beat - 1][index]) }
  }

  squares
}

pub fn is_caught(frames: [List<Square>], index: Int) -> Bool {
  trail(frames, index).has(frames[frames.size - 1][index])
}
