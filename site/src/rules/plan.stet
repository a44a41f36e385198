// The parts of a house that never move.
import ./grid { Direction, Spot }

pub table Room | title: Str   | initial: u8 {
  parlor       | "Parlor"     | 'p'
  kitchen      | "Kitchen"    | 'k'
  library      | "Library"    | 'l'
  attic        | "Attic"      | 'a'
  greenhouse   | "Greenhouse" | 'g'
}

// A doorway needs no tile of its own. It's wherever squares of two rooms touch.
pub type Tile = wall | stair | space(Room) | front_door

// A square that isn't listed is wall.
pub data Plan { tiles: Map<Spot, Tile> } where tiles.all((spot, _) => spot.has_neighbors())

pub fn Plan.tile(self, spot: Spot) -> Tile {
  claim if @tiles.has(spot) { @tiles.get(spot) == result } else { result == :wall }

  @tiles.get(spot) else :wall
}

pub fn Plan.room_at(self, spot: Spot) -> Room? {
  claim every room: Room { (result == room) == (@tiles.get(spot) == some(:space(room))) }

  if @tile(spot) is :space(room) { room } else { none }
}

pub fn Plan.spots_of(self, tile: Tile) -> List<Spot> {
  @tiles.keys().filter(spot => @tile(spot) == tile)
}

pub fn Plan.indoors(self) -> List<Spot> {
  @tiles.keys().filter(spot => @tile(spot) is :space(_) | :stair)
}

// The way that the basket is going when it drops through this door.
pub fn Plan.outward(self, door: Spot) -> Direction {
  Direction.all.first_where(way => @room_at(door.toward(way, steps: -1)) is not none)
    else panic("a front door opens from a room")
}

pub fn Plan.rooms(self) -> List<Room> {
  Room.all.filter(room => @tiles.any((_, tile) => tile == :space(room)))
}
