// Letter blocks. They stay upright whichever way they fall, so that they're easy to read.
import browser
import ../rules/plan { Room }
import ./paint { Pen, fill, placed }
import ./rooms
import ./space { Point }

pub table Finish | face: Str {
  plain          | "#fff3da"
  selected       | "#d9ccff"
  hinted         | "#9ff0b4"
  golden         | "#ffcf5c"
}

// Fills the square around the origin. A block hides the wallpaper, so its rim takes the room's
// color, and a small arrow shows the room's gravity.
pub fn draw(pen: Pen, letter: u8, finish: Finish, room: Room, gravity_angle: F64) {
  slab(pen, "rgb(30 10 40 / .7)", 0.485)
  slab(pen, rooms.color(room), 0.46)
  slab(pen, finish.face, 0.41)
  placed(pen, Point { x: 0.0, y: 0.0 }, angle: gravity_angle, () => {
    fill(pen, rooms.color(room), "M-.11 .3h.22L0 .42z")
  })

  // Some browsers won't draw a font that's less than a pixel high, however it's scaled afterward.
  pen.save()
  pen.scale(0.01, 0.01)
  pen.font = "700 60px 'Iowan Old Style', Georgia, 'DejaVu Serif', serif"
  pen.text_align = :center
  pen.fill_style = "#3b2b4a"
  pen.fill_text("{Char(letter)}", 0, 21)
  pen.restore()
}

fn slab(pen: Pen, color: Str, reach: F64) {
  pen.fill_style = color
  pen.begin_path()
  pen.round_rect(-reach, -reach, 2.0 * reach, 2.0 * reach, reach - 0.33)
  pen.fill()
}
