// The front door.
import browser
import ../rules/grid { Spot }
import ../rules/plan { Plan }
import ./paint { Pen, disc, fill, glow, placed, stroke }
import ./space { angle_of, middle }

const arch = "M-.31 .45v-.56a.31 .31 0 0 1 .62 0v.56z"

// `opening` goes from 0, when it's shut, to 1.
pub fn draw(pen: Pen, plan: Plan, spot: Spot, opening: F64, clock: F64) {
  placed(pen, middle(spot), angle: angle_of(plan.outward(spot)), () => {
    glow(pen, 1.3, 0.6)
    pen.translate(0, 0.04 * (clock * 3.0).sin())
    stroke(pen, "#ffd479", 0.07, "M-.16 .68l.16 .14l.16 -.14")
  })

  placed(pen, middle(spot), () => {
    fill(pen, "#2d2039", "M-.5 -.5h1v1h-1z")
    stroke(pen, "#ffd479", 0.04, "M-.48 -.48h.96v.96h-.96z")
    stroke(pen, "#ffd479", 0.07, arch)
    fill(pen, "#fff0b8", arch)
    pen.translate(-0.31 * 0.85 * opening, 0)
    pen.scale(1.0 - 0.85 * opening, 1)
    draw_leaf(pen)
  })
}

fn draw_leaf(pen: Pen) {
  fill(pen, "#d63c3c", arch)
  fill(pen, "#fff0b8", "M-.19 -.12a.19 .19 0 0 1 .38 0z")
  stroke(pen, "#8f1f2c", 0.025, "M0 -.12v-.19M0 -.12l-.13 -.13M0 -.12l.13 -.13")
  fill(pen, "#8f1f2c", "M-.12 .42v-.13a.12 .12 0 0 1 .24 0v.13z")
  disc(pen, "#ffd479", 0.21, 0.07, 0.04)
}
