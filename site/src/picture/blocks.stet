// Letter blocks. They stay upright whichever way they fall, so that they're easy to read.
import browser
import ./paint { Pen }

pub table Finish | face: Str | edge: Str {
  plain          | "#fff3da" | "#cdb184"
}

// Fills the square around the origin.
pub fn draw(pen: Pen, letter: u8, finish: Finish) {
  slab(pen, "rgb(30 10 40 / .55)", -0.475, 0.95, 0.95)
  slab(pen, finish.edge, -0.45, 0.9, 0.9)
  slab(pen, finish.face, -0.45, 0.9, 0.82)

  // Some browsers won't draw a font that's less than a pixel high, however it's scaled afterward.
  pen.save()
  pen.scale(0.01, 0.01)
  pen.font = "700 60px 'Iowan Old Style', Georgia, 'DejaVu Serif', serif"
  pen.text_align = :center
  pen.fill_style = "#3b2b4a"
  pen.fill_text("{Char(letter)}", 0, 18)
  pen.restore()
}

fn slab(pen: Pen, color: Str, corner: F64, width: F64, height: F64) {
  pen.fill_style = color
  pen.begin_path()
  pen.round_rect(corner, corner, width, height, 0.14)
  pen.fill()
}
