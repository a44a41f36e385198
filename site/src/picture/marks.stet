// Marks that are drawn over the house while the player chooses a word.
import browser
import ../rules/grid { Line, Spot }
import ../rules/house { House }
import ../rules/turn { Turn }
import ./paint { Pen, disc, fill, placed, squares, stroke }
import ./space { angle_of, middle }

// Shades every room but the one that the word would swing.
pub fn draw_spotlight(pen: Pen, next: Turn) {
  plan = next.fall.house.plan
  others = plan.indoors().filter(spot => plan.room_at(spot) != next.room)
  fill(pen, "rgb(24 20 60 / .4)", squares(others))
}

// Puts an arrowhead between the letters, so that it's plain which way the line is being read.
pub fn draw_reading(pen: Pen, line: Line) {
  for i in 1..line.length {
    between = middle(line.spot(i)).toward(line.direction, -0.5)
    placed(pen, between, angle: angle_of(line.direction), () => {
      disc(pen, "#3b2b4a", 0.0, 0.0, 0.16)
      stroke(pen, "#fff3da", 0.05, "M-.075 -.025L0 .055L.075 -.025")
    })
  }
}

// Dots the way that the basket would go.
pub fn draw_route(pen: Pen, next: Turn, clock: F64) {
  basket = next.fall.house.basket_index()
  trail = next.fall.trails[basket]
  if trail.is_empty() { return }
  end = next.fall.house.pieces[basket].at
  route = "M" + (trail + [end]).map(spot => "{spot.x} {spot.y}").join("L")
  pen.save()
  pen.set_line_dash([0.001, 0.249])
  pen.line_dash_offset = -0.6 * clock
  stroke(pen, "#4a2518", 0.125, route)
  stroke(pen, "#ffe9a8", 0.085, route)
  pen.restore()
}

// Puts a cat's head where the basket would stop. On a block, it keeps clear of the letter.
pub fn draw_destination(pen: Pen, now: House, next: Turn) {
  end = next.fall.house.pieces[next.fall.house.basket_index()].at
  corner = middle(end).toward(:up, 0.33).toward(:left, 0.33)
  placed(pen, if now.kind_at(end) is none { middle(end) } else { corner }, () => {
    head = "M-.2 -.04l-.01 -.21l.14 .1h.14l.14 -.1l-.01 .21C.3 .28 -.3 .28 -.2 -.04z"
    stroke(pen, "#4a2518", 0.06, head)
    fill(pen, "#ffe9a8", head)
    stroke(pen, "#4a2518", 0.025, "M-.14 .02q.04 .05 .09 0M.05 .02q.05 .05 .09 0")
  })
}

pub fn draw_cursor(pen: Pen, spot: Spot) {
  stroke(pen, "#15142f", 0.14, squares([spot]))
  stroke(pen, "#ffffff", 0.07, squares([spot]))
}
