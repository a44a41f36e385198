// Where the squares of a house are on the canvas.
import math { tau }
import ../rules/grid { Direction, Spot }
import ../rules/plan { Plan }

// A place in the house, measured in squares. The middle of a square is at whole numbers.
pub data Point { x: F64, y: F64 }

pub fn middle(spot: Spot) -> Point { Point { x: F64(spot.x), y: F64(spot.y) } }

pub fn Point.spot(self) -> Spot { Spot { x: nearest(@x), y: nearest(@y) } }

// A pointer can be dragged any distance off the house, and all of those squares are alike.
fn nearest(place: F64) -> Int { place.round().to_int_clamped(-1000, 1000) }

pub fn Point.toward(self, direction: Direction, distance: F64) -> Point {
  Point { x: @x + F64(direction.dx) * distance, y: @y + F64(direction.dy) * distance }
}

pub fn Point.blend(self, other: Point, share: F64) -> Point {
  Point { x: @x + (other.x - @x) * share, y: @y + (other.y - @y) * share }
}

// How far to turn an upright drawing so that its bottom faces this way.
pub fn angle_of(direction: Direction) -> F64 { F64(Int(direction)) * tau / 4.0 }

// `scale` is a square's width in pixels, and `left` and `top` are the pixel of the point (0, 0).
pub data Camera { scale: F64, left: F64, top: F64 }

// Centers the house, with room for its walls at the sides and its roofs above and below.
pub fn Camera.new(plan: Plan, width: F64, height: F64) -> Camera {
  var (low, high) = corners(plan)

  // A door in a side wall needs more room than the wall does.
  for door in plan.spots_of(:front_door).map(middle) {
    low.x = min(low.x, door.x + 0.5)
    high.x = max(high.x, door.x - 0.5)
  }

  scale = min(width / (high.x - low.x + 3.1), height / (high.y - low.y + 4.8))
  center = low.blend(high, 0.5)
  Camera { scale, left: width / 2.0 - center.x * scale, top: height / 2.0 - center.y * scale }
}

pub fn Camera.spot_at(self, x: F64, y: F64) -> Spot {
  Point { x: (x - @left) / @scale, y: (y - @top) / @scale }.spot()
}

// The top left and bottom right squares of the box around the rooms and stairs.
pub fn corners(plan: Plan) -> (Point, Point) {
  spots = plan.indoors()
  if spots.is_empty() { panic("a house has a room") }
  (xs, ys) = (spots.map(spot => spot.x), spots.map(spot => spot.y))
  low = Spot { x: xs.min() else never, y: ys.min() else never }
  high = Spot { x: xs.max() else never, y: ys.max() else never }
  (middle(low), middle(high))
}
