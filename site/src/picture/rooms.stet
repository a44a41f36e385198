// The insides of the rooms. The wallpaper, the lamp and the floor all show which way is down.
import browser
import ../rules/grid { Direction, Spot }
import ../rules/plan { Plan, Room }
import ./paint { Pen, disc, fill, glow, placed, squares, stroke }
import ./space { Point, angle_of, middle }

pub table color(room: Room) -> Literal {
  :parlor     => "#c4606f"
  :kitchen    => "#cf9238"
  :library    => "#4a80bd"
  :attic      => "#8a69c2"
  :greenhouse => "#449a72"
}

// Each hangs from a nail at the origin: a painting of a fish, a pan, a shelf, a birdcage and a
// fern.
table ornament(room: Room) -> Str {
  :parlor     => "M-.2 .18L0 0L.2 .18M-.33 .18h.66v.46h-.66zM-.2 .41q.16 -.18 .38 .08v-.16q-.22 .26 -.38 .08"
  :kitchen    => "M0 0v.3a.22 .22 0 1 0 .001 0M0 .39a.13 .13 0 1 0 .001 0"
  :library    => "M-.36 .62L0 0L.36 .62zM-.14 .62v-.22M-.05 .62v-.3M.04 .62v-.26M.2 .62l-.08 -.22"
  :attic      => "M0 0v.7M-.24 .7v-.3a.24 .26 0 0 1 .48 0v.3zM-.12 .7v-.3a.12 .26 0 0 1 .24 0v.3M-.24 .44h.48"
  :greenhouse => "M-.2 .42L0 0L.2 .42zq.02 .24 .2 .24t.2 -.24q.18 -.04 .14 .3M-.2 .42q-.2 -.06 -.14 .22"
}

// `angle` is the way that the room's gravity is drawn, which may be partway through a swing.
pub fn draw(pen: Pen, plan: Plan, room: Room, angle: F64, clock: F64) {
  spots = plan.spots_of(:space(room))
  heart = spots.max_by(spot => elbow_room(plan, spot)) else panic("the house has this room")
  outline = squares(spots)
  fill(pen, color(room), outline)
  pen.save()
  pen.clip(Path2D(outline))
  placed(pen, middle(heart), angle: angle, () => draw_wallpaper(pen, clock))
  for spot in spots { draw_edges(pen, plan, spot, angle) }
  nooks = spots.filter(spot => max((spot.x - heart.x).abs(), (spot.y - heart.y).abs()) > 1)
  if nooks.max_by(spot => elbow_room(plan, spot)) is some(nook) {
    placed(pen, middle(nook), angle: angle, () => draw_ornament(pen, room))
  }

  sway = 0.04 * (clock * 1.3 + F64(Int(room))).sin()
  placed(pen, middle(heart), angle: angle + sway, () => draw_lamp(pen))
  pen.restore()
}

// How many of the nine squares around and including this one are in its room.
fn elbow_room(plan: Plan, spot: Spot) -> Int {
  around = List.filled_by(9, i => Spot { x: spot.x + i % 3 - 1, y: spot.y + i / 3 - 1 })
  around.count(other => plan.tile(other) == plan.tile(spot))
}

// The pattern is of arrowheads, which drift slowly downward.
fn draw_wallpaper(pen: Pen, clock: F64) {
  pen.translate(0, (clock * 0.16) % 1.0)
  stroke(pen, "rgb(255 255 255 / .24)", 0.045, arrowheads)
}

const arrowheads: Text = List
  .filled_by(25, row => {
    "M{F64(row % 2) * 0.5 - 6.1} {F64(row) * 0.5 - 6.5}" + "l.1 .11l.1 -.11m.8 0".repeat(12)
  })
  .join("")

// Shades each side of the square that's against something solid, and lays boards on the floor.
fn draw_edges(pen: Pen, plan: Plan, spot: Spot, angle: F64) {
  for side in Direction.all {
    if plan.tile(spot.toward(side)) is :space(_) | :front_door { continue }
    placed(pen, middle(spot), angle: angle_of(side), () => {
      fill(pen, "rgb(30 10 50 / .2)", "M-.5 .4h1v.1h-1z")
      pen.global_alpha = max((angle - angle_of(side)).cos(), 0.0)
      fill(pen, "#ffeec7", "M-.5 .44h1v.06h-1z")
    })
  }
}

fn draw_ornament(pen: Pen, room: Room) {
  pen.translate(0, -0.34)
  stroke(pen, "rgb(40 15 50 / .36)", 0.04, ornament(room))
}

fn draw_lamp(pen: Pen) {
  pen.translate(0, -0.3)
  placed(pen, Point { x: 0.0, y: 0.55 }, () => glow(pen, 2.2, 0.4))
  beam = pen.create_linear_gradient(0, 0.5, 0, 2.8)
  beam.add_color_stop(0, "rgb(255 244 200 / .4)")
  beam.add_color_stop(1, "rgb(255 244 200 / 0)")
  pen.fill_style = beam
  pen.fill(Path2D("M-.22 .54h.44l1.3 2.3h-3.04z"))
  disc(pen, "#fffbe6", 0.0, 0.55, 0.09)
  disc(pen, "#3b2b4a", 0.0, 0.0, 0.05)
  stroke(pen, "#3b2b4a", 0.03, "M0 0v.35")
  fill(pen, "#3b2b4a", "M-.24 .55a.24 .23 0 0 1 .48 0z")
}

// A row of beads hangs wherever one room opens onto another.
pub fn draw_doorways(pen: Pen, plan: Plan) {
  for spot, tile in plan.tiles {
    for side in [Direction.down, Direction.right] {
      beyond = plan.tile(spot.toward(side))
      if tile is not :space(_) or beyond is not :space(_) or tile == beyond { continue }
      placed(pen, middle(spot), angle: angle_of(side), () => {
        stroke(pen, "rgb(255 246 224 / .7)", 0.05, "M-.42 .5" + "h.001m.139 0".repeat(7))
      })
    }
  }
}
