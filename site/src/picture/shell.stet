// The outside of a house: its brick walls, and a roof at each end, since either may be the top.
import browser
import ../rules/grid { Direction }
import ../rules/plan { Plan }
import ./paint { Pen, disc, fill, placed, squares, stroke }
import ./space { Point, angle_of, corners, middle }

// This is measured from the middle of a square, so the walls of two rooms meet in the one between.
const wall_reach = 1.0

pub fn draw(pen: Pen, plan: Plan, clock: F64) {
  for down in [Direction.down, Direction.up] { draw_roof(pen, plan, down, clock) }
  spots = plan.indoors()
  fill(pen, "#8b7499", squares(spots, reach: wall_reach + 0.04))
  walls = squares(spots, reach: wall_reach)
  fill(pen, "#3b2b4a", walls)
  pen.save()
  pen.clip(Path2D(walls))
  stroke(pen, "#2d2039", 0.025, mortar(plan))
  pen.restore()
}

fn mortar(plan: Plan) -> Text {
  (_, high) = corners(plan)
  var lines = "", y = 0.0
  while y < high.y + wall_reach {
    lines.add("M0 {y}H{high.x + wall_reach}M{y % 0.5} {y}")
    lines.add("v.25m.5 -.25".repeat((2.0 * high.x).to_int_clamped(0, 99) + 2))
    y += 0.25
  }

  lines
}

// Roofs the row of squares that would be the highest if `down` were down.
fn draw_roof(pen: Pen, plan: Plan, down: Direction, clock: F64) {
  (low, high) = corners(plan)
  level = if down == :down { low.y } else { high.y }
  var row = plan.indoors().map(middle).filter(point => point.y == level)
  for door in plan.spots_of(:front_door).map(middle) {
    if door.toward(down, 1.0).y == level { row = wider_side(row, door) }
  }

  (some(first), some(last)) = (row.first(), row.last()) else return
  reach = (last.x - first.x) / 2.0 + wall_reach + 0.25
  eaves = first.blend(last, 0.5).toward(down, -wall_reach)
  placed(pen, eaves, angle: angle_of(down), () => {
    placed(pen, Point { x: (reach - 1.0) * 0.6, y: -0.7 }, () => draw_chimney(pen, clock))
    draw_slates(pen, reach)
  })
}

// A roof has to keep clear of the front door.
fn wider_side(row: [Point], door: Point) -> List<Point> {
  left = row.filter(point => point.x <= door.x - 2.0)
  right = row.filter(point => point.x >= door.x + 2.0)
  if left.size > right.size { left } else { right }
}

fn draw_slates(pen: Pen, reach: F64) {
  roof = "M{-reach} 0L{0.8 - reach} -.8H{reach - 0.8}L{reach} 0z"
  fill(pen, "#2f5d73", roof)
  pen.save()
  pen.clip(Path2D(roof))
  scallops = "a.2 .17 0 0 0 .4 0".repeat((reach * 5.0).to_int_clamped(0, 99) + 2)
  for row in 0..3 {
    start = "M{-reach - 0.2 * F64(row % 2)} {-0.75 + 0.23 * F64(row)}"
    stroke(pen, "#214458", 0.035, start + scallops)
  }

  pen.restore()
  stroke(pen, "#6fa3b3", 0.06, roof)
}

fn draw_chimney(pen: Pen, clock: F64) {
  for puff in 0..5 {
    age = (clock * 0.12 + F64(puff) / 5.0) % 1.0
    disc(
      pen,
      "rgb(220 210 255 / {0.2 - 0.2 * age})",
      age * age,
      -0.3 - 0.35 * age.sqrt(),
      0.07 + 0.14 * age,
    )
  }

  fill(pen, "#7c4a58", "M-.2 0v-.35h.4v.35z")
  stroke(pen, "#a9707a", 0.1, "M-.22 -.36h.44")
}
