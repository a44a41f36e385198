// A house on one line, which is how the new ones are kept. It has the first letter of each room's
// gravity, and then the right half of each row of the house's sketch. A piece's mark follows the
// initial of the room that it's in:
//
//     pd,kl ######/#=p@pRk!/######
import ./grid { Direction, Spot }
import ./house { House }
import ./plan { Room }

pub data Unpacked { gravity: List<(Room, Direction)>, sketch: Text }

// These lines are part of the source, so a mistake in one is a bug, and panics.
pub fn unpack(line: Str) -> Unpacked {
  [downs, rows] = line.words().list() else panic("a line needs gravity and rows")
  Unpacked {
    gravity: downs.split(',').list().map(pair => unpack_gravity(pair)),
    sketch: rows.split('/').list().map(row => unpack_row(row)).join("\n"),
  }
}

fn unpack_gravity(pair: Str) -> (Room, Direction) {
  (
    Room.all.first_where(room => room.initial == pair[0]) else panic("unknown room"),
    Direction.all.first_where(way => way.name[0] == pair[1]) else panic("unknown direction"),
  )
}

fn unpack_row(row: Str) -> Text {
  var contents = List<u8>(), floor = List<u8>()
  for mark in row.bytes {
    if mark is '@' | 'A'..='Z' {
      contents[contents.size - 1] = mark
    } else {
      contents.push(if mark is 'a'..='z' { '.' } else { mark })
      floor.push(mark)
    }
  }

  "{contents.utf8_lossy()} {floor.utf8_lossy()}"
}

// The house's top left wall has to be at (0, 0).
pub fn pack(house: House) -> Text {
  downs = house.plan.rooms().map(room => "{Char(room.initial)}{Char(house.gravity(room).name[0])}")
  width = (house.plan.indoors().map(spot => spot.x).max() else 0) + 2
  height = (house.plan.indoors().map(spot => spot.y).max() else 0) + 2
  rows =
    List.filled_by(height, y => List.filled_by(width, x => square(house, Spot { x, y })).join(""))
  "{downs.join(",")} {rows.join("/")}"
}

fn square(house: House, spot: Spot) -> Text {
  match (house.plan.tile(spot), house.kind_at(spot)) {
    (:wall, _) => "#"
    (:stair, _) => "="
    (:front_door, _) => "!"
    (:space(room), none) => "{Char(room.initial)}"
    (:space(room), some(:basket)) => "{Char(room.initial)}@"
    (:space(room), some(:block(letter))) => "{Char(room.initial)}{Char(letter)}"
  }
}
