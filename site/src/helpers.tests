import test_tabs { BrowserTab, TestColor, css, open_tab, role, wait }
import ./levels
import ./picture/space { Camera }

// A tab, and the index of the level that it's showing.
pub data Player { tab: BrowserTab, level: Int }

pub fn start() -> Player {
  tab = open_tab("/")
  tab.set_frame_rate(5)
  wait(400ms)
  Player { tab, level: 0 }
}

// The pixel of the canvas for a place in the house.
pub fn Player.pixel(self, x: F64, y: F64) -> (F64, F64) {
  box = @tab.bounding_box(css("canvas"))
  camera = Camera(levels.all[@level].house().plan, box.width, box.height)
  (camera.left + x * camera.scale, camera.top + y * camera.scale)
}

pub fn Player.color(self, x: F64, y: F64) -> TestColor {
  (left, top) = @pixel(x, y)
  @tab.color_at(css("canvas"), left, top)
}

// Reads a row of squares back from the canvas's pixels: `@` for the basket, and `o` for a block.
pub fn Player.shown_row(self, y: Int) -> Text {
  width = levels.all[@level].sketch.find(' ') else panic("a sketch has two halves")
  List
    .filled_by(width, x => {
      color = @color(F64(x) - 0.36, F64(y) + 0.16)
      is_blanket = color.g > 190 and color.b > 190 and color.r < 180
      if is_blanket {
        "@"
      } else if color.r > 245 and color.g > 230 and color.b > 190 {
        "o"
      } else {
        "."
      }
    })
    .join("")
}

pub fn Player.point(self, x: Int, y: Int) {
  (left, top) = @pixel(F64(x), F64(y))
  @tab.point_at(css("canvas"), left, top)
}

pub fn Player.hold(self, from: (Int, Int), to: (Int, Int)) {
  @point(from.0, from.1)
  @tab.pointer_down()
  @point(to.0, to.1)
}

// Drags from one square to another, and waits for everything to land.
pub fn Player.drag(self, from: (Int, Int), to: (Int, Int)) {
  @hold(from, to)
  @tab.pointer_up()
  wait(4s)
}

pub fn Player.tap(self, x: Int, y: Int) {
  @hold((x, y), (x, y))
  @tab.pointer_up()
}

pub fn Player.prompt(self) -> Text { @tab.texts(css(".prompt p")).join("") }

pub fn Player.words_read(self) -> List<Text> { @tab.texts(css(".words-read li:not(.blank)")) }

pub fn Player.compass(self) -> Text { @tab.texts(css(".compass li")).join(", ") }
