// Staircases. Each has treads and banisters on both sides, since either side can be the top.
import browser
import ../rules/grid { Direction, Spot }
import ../rules/plan { Plan }
import ./paint { Pen, disc, fill, placed, squares, stroke }
import ./space { angle_of, middle }

pub fn draw(pen: Pen, plan: Plan) {
  steps = plan.spots_of(:stair)
  for spot in steps { draw_banisters(pen, plan, spot) }
  fill(pen, "#5d382d", squares(steps))
  for spot in steps { draw_carving(pen, plan, spot) }
  for spot in steps {
    for down in Direction.all.filter(way => is_tread(plan, spot, way)) {
      placed(pen, middle(spot), angle: angle_of(down), () => {
        fill(pen, "#3f241f", "M-.5 -.5h1v.15h-1z")
        fill(pen, "#c08a58", "M-.5 -.5h1v.11h-1z")
      })
    }
  }
}

// Whether someone could stand on this square, if `down` were down.
fn is_tread(plan: Plan, spot: Spot, down: Direction) -> Bool {
  plan.tile(spot) == :stair and plan.room_at(spot.toward(down, steps: -1)) is not none
}

// A little flight is carved into the side of each step, and climbs the same way as the large one.
fn draw_carving(pen: Pen, plan: Plan, spot: Spot) {
  descends = [-1, 1].any(side => plan.tile(Spot { x: spot.x + side, y: spot.y + side }) == :stair)
  placed(pen, middle(spot), () => {
    if not descends { pen.scale(-1, 1) }
    zigzag = "M-.5 -.5" + "v.25h.25".repeat(4)
    fill(pen, "#7d4d38", zigzag + "H-.5z")
    stroke(pen, "#a8734c", 0.03, zigzag)
  })
}

// Runs a handrail from this step to the next one up, on each side of the flight.
fn draw_banisters(pen: Pen, plan: Plan, spot: Spot) {
  for down in [Direction.down, Direction.up] {
    for side in [-1, 1] {
      next = Spot { x: spot.x + side, y: spot.y - down.dy }
      if not is_tread(plan, spot, down) or plan.tile(next) != :stair { continue }
      placed(pen, middle(spot), () => {
        pen.scale(side, down.dy)
        stroke(pen, "rgb(60 30 30 / .4)", 0.04, "M-.1 -.5v-.6M.1 -.5v-.7M.3 -.5v-.8")
        stroke(pen, "rgb(60 30 30 / .55)", 0.07, "M-.33 -.5v-.5L.5 -1.42")
        disc(pen, "#6b4032", -0.33, -1.06, 0.07)
      })
    }
  }
}
