// Houses written as text. Each line has a row of the house, and then the same row with each
// square's room given by its initial:
//
//     #@RAT.=#  #pppkk=#
//
// `#` is wall, `=` is a stair, `!` is the front door, `@` is the basket and `.` is an empty square.
import ./grid { Direction, Spot }
import ./house { House, Kind, Piece }
import ./plan { Plan, Room, Tile }

// Sketches are part of the source, so a mistake in one is a bug, and panics.
pub fn build(sketch: Str, gravity: [(Room, Direction)]) -> House {
  var tiles = Map<Spot, Tile>(), pieces = List<Piece>()
  for y, line in sketch.lines() {
    [contents, rooms] = line.words().list() else panic("a row needs two halves")
    if contents.size != rooms.size { panic("a row's halves differ in width") }
    for x in 0..rooms.size {
      at = Spot { x, y }
      if rooms[x] != '#' { tiles[at] = tile_of(rooms[x]) }
      if kind_of(contents[x], rooms[x]) is some(kind) { pieces.push(Piece { kind, at }) }
    }
  }

  var built = House(Plan { tiles })
  for (room, direction) in gravity { built.swing(room, direction) }
  for piece in pieces {
    if not built.add(piece) { panic("a piece is inside a wall") }
  }

  built
}

fn tile_of(mark: u8) -> Tile {
  match mark {
    '=' => :stair
    '!' => :front_door
    else => :space(Room.all.first_where(room => room.initial == mark) else panic("unknown room"))
  }
}

fn kind_of(mark: u8, floor: u8) -> Kind? {
  match mark {
    '@' => :basket
    'A'..='Z' => :block(mark)
    '.' if floor is 'a'..='z' => none
    '#' | '=' | '!' if mark == floor => none
    else => panic("a square's mark is unknown, or its halves disagree")
  }
}
