// The parts of a house that never move.
import ./grid { Spot }

pub table Room | title: Str   | initial: u8 {
  parlor       | "Parlor"     | 'p'
  kitchen      | "Kitchen"    | 'k'
  library      | "Library"    | 'l'
  attic        | "Attic"      | 'a'
  greenhouse   | "Greenhouse" | 'g'
}

// A doorway needs no tile of its own. It's wherever squares of two rooms touch.
pub type Tile = wall | stair | space(Room) | front_door

// A square that isn't listed is wall.
pub data Plan { tiles: Map<Spot, Tile> }

pub fn Plan.tile(self, spot: Spot) -> Tile { @tiles.get(spot) else :wall }

pub fn Plan.room_at(self, spot: Spot) -> Room? {
  if @tile(spot) is :space(room) { room } else { none }
}
