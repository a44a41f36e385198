// A win, when the basket leaves the door and floats off under balloons.
import browser
import ../rules/grid { Spot }
import ../rules/plan { Plan }
import ./cat
import ./paint { Pen, fill, placed, square, stroke }
import ./rooms
import ./space { Point, corners, middle }

pub const duration = 2.2

pub fn draw(pen: Pen, plan: Plan, door: Spot, seconds: F64, clock: F64) {
  (low, high) = corners(plan)
  center = low.blend(high, 0.5)
  outside = middle(door).toward(plan.outward(door), 0.8 * eased(seconds / 0.5))
  flown = eased((seconds - 0.5) / (duration - 0.5))
  dim_house(pen, center, flown)
  aloft = center.toward(:down, 1.9 + 0.12 * (clock * 1.2).sin())
  placed(pen, outside.blend(aloft, flown), size: 1.0 + 1.1 * flown, () => {
    draw_balloons(pen, plan, eased(seconds / 0.8), clock)
    cat.draw(pen, clock)
  })
}

fn eased(share: F64) -> F64 {
  t = share.clamp(0.0, 1.0)
  t * t * (3.0 - 2.0 * t)
}

fn dim_house(pen: Pen, center: Point, share: F64) {
  pen.global_composite_operation = :source_atop
  fill(pen, "rgb(24 20 60 / {0.68 * share})", square(center, 50.0))
  pen.global_composite_operation = :source_over
}

// There's a balloon in the color of each room.
fn draw_balloons(pen: Pen, plan: Plan, size: F64, clock: F64) {
  bunch = plan.rooms()
  for i, room in bunch {
    lean = 0.33 * (F64(i) - F64(bunch.size - 1) / 2.0) + 0.04 * (clock + F64(i) * 2.0).sin()
    placed(pen, Point { x: lean * 0.5, y: 0.15 }, angle: lean, size: size, () => {
      string = 1.15 + 0.3 * F64(i % 2)
      stroke(pen, "#fff3da", 0.012, "M0 0V{-string}")
      pen.translate(0, -string)
      fill(
        pen,
        rooms.color(room),
        "M-.04 .05L0 0C-.2 -.08 -.32 -.3 -.32 -.46a.32 .32 0 0 1 .64 0C.32 -.3 .2 -.08 0 0l.04 .05z",
      )
      stroke(pen, "rgb(255 255 255 / .5)", 0.045, "M-.21 -.48q.01 -.14 .13 -.19")
    })
  }
}
