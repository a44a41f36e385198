// The cat, who sleeps through everything.
import browser
import ./paint { Pen, disc, fill, glow, placed, stroke }
import ./space { Point }

const fur = "#f7a34f"
const stripes = "#cf6f28"
const ink = "#4a2518"

// Fills the square around the origin.
pub fn draw(pen: Pen, clock: F64) {
  glow(pen, 0.85, 0.55)
  breath = 1.0 + 0.035 * (clock * 1.9).sin()
  placed(pen, Point { x: 0.1, y: 0.14 }, size: breath, () => draw_back(pen))
  draw_basket(pen)
  placed(pen, Point { x: -0.17, y: -0.06 }, angle: -0.16, () => draw_head(pen))
  placed(pen, Point { x: 0.35, y: 0.08 }, angle: 0.12 * (clock * 1.1).sin(), () => draw_tail(pen))
  draw_snores(pen, clock)
}

fn draw_outlined(pen: Pen, color: Str, outline: Str) {
  stroke(pen, ink, 0.05, outline)
  fill(pen, color, outline)
}

fn draw_back(pen: Pen) {
  draw_outlined(pen, fur, "M-.36 0C-.36 -.52 .35 -.54 .33 0z")
  stroke(pen, stripes, 0.04, "M.02 -.37l-.02 .12M.14 -.34l-.05 .11M.24 -.26l-.08 .08")
}

fn draw_basket(pen: Pen) {
  draw_outlined(pen, "#c98f4c", "M-.45 .14h.9q-.02 .33 -.2 .33h-.5q-.18 0 -.2 -.33z")
  stroke(pen, "#8d5a2b", 0.025, "M-.41 .29h.82M-.37 .38h.74M-.28 .2" + "v.25m.14 -.25".repeat(5))
  stroke(pen, ink, 0.15, "M-.42 .15h.84")
  stroke(pen, "#8fdad2", 0.1, "M-.42 .15h.84")
}

fn draw_head(pen: Pen) {
  draw_outlined(
    pen,
    fur,
    "M-.22 -.08l-.01 -.24l.15 .12q.08 -.02 .16 0l.15 -.12l-.01 .24C.34 .27 -.34 .27 -.22 -.08z",
  )
  fill(pen, "#ffc4b8", "M-.19 -.14l-.01 -.11l.08 .07zM.19 -.14l.01 -.11l-.08 .07z")
  fill(pen, "#fff3da", "M-.11 .11a.11 .07 0 1 0 .22 0a.11 .07 0 1 0 -.22 0")
  stroke(pen, stripes, 0.028, "M0 -.19v.08M-.06 -.18v.05M.06 -.18v.05")
  stroke(pen, ink, 0.025, "M-.16 -.01q.05 .06 .1 0M.06 -.01q.05 .06 .1 0")
  stroke(pen, ink, 0.012, "M-.05 .12q.04 .02 .05 -.03q.01 .05 .05 .03")
  stroke(
    pen,
    "#fff3da",
    0.01,
    "M-.14 .08l-.16 -.02M-.14 .11l-.15 .02M.14 .08l.16 -.02M.14 .11l.15 .02",
  )
  disc(pen, "#e0707a", 0.0, 0.07, 0.024)
}

fn draw_tail(pen: Pen) {
  curl = "M0 0q.08 .24 -.16 .25"
  stroke(pen, ink, 0.15, curl)
  stroke(pen, fur, 0.1, curl)
  disc(pen, "#fff3da", -0.16, 0.25, 0.05)
}

fn draw_snores(pen: Pen, clock: F64) {
  for snore in 0..3 {
    age = (clock * 0.25 + F64(snore) / 3.0) % 1.0
    placed(pen, Point { x: 0.1 + 0.35 * age, y: -0.35 - 0.5 * age }, size: 0.6 + age, () => {
      stroke(
        pen,
        "rgb(255 255 255 / {min(6.0 * age, 1.0 - age)})",
        0.025,
        "M-.05 -.05h.1l-.1 .1h.1",
      )
    })
  }
}
