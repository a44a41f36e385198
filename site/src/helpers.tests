import test_tabs { BrowserTab, TestColor, css, open_tab, wait }
import ./levels
import ./picture/space { Camera }

// A tab, and the index of the level that it's showing.
pub data Player { tab: BrowserTab, level: Int }

pub fn start() -> Player {
  tab = open_tab("/")
  tab.set_frame_rate(5)
  wait(400ms)
  Player { tab, level: 0 }
}

// The pixel of the canvas for a place in the house.
pub fn Player.pixel(self, x: F64, y: F64) -> (F64, F64) {
  box = @tab.bounding_box(css("canvas"))
  camera = Camera(levels.all[@level].house().plan, box.width, box.height)
  (camera.left + x * camera.scale, camera.top + y * camera.scale)
}

pub fn Player.color(self, x: F64, y: F64) -> TestColor {
  (left, top) = @pixel(x, y)
  @tab.color_at(css("canvas"), left, top)
}

// Reads a row of squares back from the canvas's pixels: `@` for the basket, and `o` for a block.
pub fn Player.shown_row(self, y: Int) -> Text {
  width = levels.all[@level].sketch.find(' ') else panic("a sketch has two halves")
  List
    .filled_by(width, x => {
      color = @color(F64(x) - 0.39, F64(y) + 0.16)
      is_blanket = color.g > 190 and color.b > 190 and color.r < 180
      if is_blanket {
        "@"
      } else if color.r > 245 and color.g > 230 and color.b > 190 {
        "o"
      } else {
        "."
      }
    })
    .join("")
}
