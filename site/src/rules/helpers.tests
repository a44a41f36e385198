import ./grid { Spot }
import ./house { House }

pub fn at(x: Int, y: Int) -> Spot { Spot { x, y } }

// The left half of the house's sketch, with a space between rows.
pub fn drawn(house: House) -> Text {
  spots = house.plan.tiles.keys()
  width = (spots.map(spot => spot.x).max() else 0) + 1
  height = (spots.map(spot => spot.y).max() else 0) + 1
  List.filled_by(height, y => List.filled_by(width, x => mark(house, at(x, y))).join("")).join(" ")
}

fn mark(house: House, spot: Spot) -> Text {
  match (house.kind_at(spot), house.plan.tile(spot)) {
    (some(:basket), _) => "@"
    (some(:block(letter)), _) => "{Char(letter)}"
    (none, :space(_)) => "."
    (none, :front_door) => "!"
    (none, :stair) => "="
    (none, :wall) => "#"
  }
}
