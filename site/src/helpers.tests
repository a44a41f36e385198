import test_tabs { BrowserTab, TestColor, css, open_blank_tab, open_tab, wait }
import ./catalog { HouseId }
import ./picture/space { Camera }
import ./rules/grid { Line }
import ./rules/solver { solve }
import ./rules/turn { play }
import ./share { Copier }
import ./wording

// A tab, the house that it's showing, and where that house's squares are.
pub data Player { tab: BrowserTab, id: HouseId, camera: Camera }

// One of the fourteen, by the number that the page gives it, from 1.
pub fn house_number(number: Int) -> HouseId { catalog.originals[number - 1] }

// A first visit, with nothing saved.
pub fn start() -> Player { looking_into(open_tab("/"), house_number(1)) }

pub fn start_in(id: HouseId) -> Player {
  tab = open_blank_tab()
  store_progress(tab, [], last_opened: id.title())
  tab.visit("/")
  looking_into(tab, id)
}

// Saves these scores by title, as another tab would, and leaves out a field that's empty. The text
// is written by hand, so that it doesn't follow a change in how the page writes it.
pub fn store_progress(tab: BrowserTab, scores: [(Text, Int)], last_opened: Str = "") {
  entries = scores.map(((title, words)) => "\"{title}\":{words}")
  var fields = List<Text>()
  if not entries.is_empty() { fields.push("\"fewest_words\":\{{entries.join(",")}}") }
  if not last_opened.is_empty() { fields.push("\"last_opened\":\"{last_opened}\"") }
  tab.store(:local, "progress", "\{{fields.join(",")}}")
}

// Takes up a tab that's already showing this house, at the size that it is now.
pub fn looking_into(tab: BrowserTab, id: HouseId) -> Player {
  tab.set_frame_rate(3)
  wait(700ms)
  box = tab.bounding_box(css("canvas"))
  Player { tab, id, camera: Camera(id.level().house().plan, box.width, box.height) }
}

// Chooses a house in Houses.
pub fn Player.open(self, id: HouseId) -> Player {
  @tab.click("Houses")
  match id {
    :original(index) => @tab.click(css(".street button", showing: "{index + 1}. {id.title()}"))
    :new(size, number) => {
      @tab.type("{size.title} number", "{number}")
      @tab.press("enter")
    }
  }

  looking_into(@tab, id)
}

// What Houses says.
pub data Listing {
  // Such as "You've solved 1 of 14."
  summary: Text,
  // What's under each of the fourteen, such as "★ Out in 1" or "3 words".
  standings: List<Text>,
  // The cottages', the villas' and the mansions', such as "3 rooms. 1 solved, 1 with a star."
  tallies: List<Text>,
  // The new houses that are listed as half played, and then those of the fourteen that are marked.
  half_played: List<Text>,
}

pub fn Listing.standing(self, number: Int) -> Text { @standings[number - 1] }

// Opens Houses, reads it and closes it.
pub fn Player.listing(self) -> Listing {
  @tab.click("Houses")
  listing = Listing {
    summary: @tab.texts(css("dialog p", showing: "You've solved"))[0].cut_text(" A star").0,
    standings: @tab.texts(css(".street small")),
    tallies: @tab.texts(css(".size .tally")),
    half_played: @tab.texts(css(".half-played button, .street button:has(.mark) strong")),
  }

  @tab.click("Close")
  listing
}

pub fn Player.reload(self) {
  @tab.reload()
  _ = looking_into(@tab, @id)
}

// The pixel of the canvas for a place in the house.
pub fn Player.pixel(self, x: F64, y: F64) -> (F64, F64) {
  (@camera.left + x * @camera.scale, @camera.top + y * @camera.scale)
}

pub fn Player.color(self, x: F64, y: F64) -> TestColor {
  (left, top) = @pixel(x, y)
  @tab.color_at(css("canvas"), left, top)
}

// Reads a row of squares back from the canvas's pixels: `@` for the basket, and `o` for a plain
// block.
pub fn Player.shown_row(self, y: Int) -> Text {
  width = @id.level().sketch.find(' ') else panic("a sketch has two halves")
  List.filled_by(width, x => @shown_at(F64(x), F64(y))).join("")
}

pub fn Player.shown_rows(self) -> List<Text> {
  List.filled_by(@id.level().sketch.lines().size, y => @shown_row(y))
}

fn Player.shown_at(self, x: F64, y: F64) -> Text {
  // The basket turns with gravity, so the cat's back may be in any corner. The cat is looked for
  // first, since the tip of its tail is as cream as a block.
  corners = [(0.15, -0.08), (0.08, 0.15), (-0.15, 0.08), (-0.08, -0.15)]
  if corners.any(((dx, dy)) => @color(x + dx, y + dy) == ginger) { return "@" }

  // The cat's glow tints the near edge of a block that's above it.
  if [0.35, -0.35].any(dy => @color(x - 0.2, y + dy) == cream) { "o" } else { "." }
}

pub const cream = TestColor { r: 0xff, g: 0xf3, b: 0xda, a: 255 }
const ginger = TestColor { r: 0xf7, g: 0xa3, b: 0x4f, a: 255 }

pub fn Player.point(self, x: Int, y: Int) {
  (left, top) = @pixel(F64(x), F64(y))
  @tab.point_at(css("canvas"), left, top)
}

pub fn Player.hold(self, from: (Int, Int), to: (Int, Int)) {
  @point(from.0, from.1)
  @tab.pointer_down()
  @point(to.0, to.1)
}

// Drags from one square to another, and waits for everything to land.
pub fn Player.drag(self, from: (Int, Int), to: (Int, Int)) {
  @hold(from, to)
  @tab.pointer_up()
  wait(4s)
}

// Reads a word, and doesn't wait for anything to land.
pub fn Player.read(self, line: Line) {
  @hold((line.start.x, line.start.y), (line.end().x, line.end().y))
  @tab.pointer_up()
}

// The first word of the way out of house 3.
pub fn read_lemon(player: Player) { player.drag((3, 2), (7, 2)) }

// The first two of house 6.
pub fn read_tap(player: Player) { player.drag((6, 4), (6, 6)) }

pub fn read_loops(player: Player) { player.drag((5, 6), (1, 6)) }

// What's saved for house 3 after LEMON.
pub const lemon_kept = `{"title":"The Door in the Ceiling","words":[{"word":"LEMON","column":3,"row":2,"direction":"right"}]}`

// The words of a shortest way out, from the house's start.
pub fn Player.way_out(self) -> List<Line> { solve(@id.level().house()) else panic("there's a way") }

// Asks for each word of the way out, and reads it once the page has named it.
pub fn Player.follow_hints(self) {
  var house = @id.level().house()
  for line in @way_out() {
    next = play(house, line)
    @press("h h")
    expect @prompt() == "Read {next.word}, going {wording.way(line.direction)}."
    @read(line)
    house = next.fall.house
  }

  // A press skips to the end of the fall.
  @tap(2, 2)
}

pub fn Player.title(self) -> Text { @tab.texts(css(".story h2")).join("") }

pub fn Player.tap(self, x: Int, y: Int) {
  @hold((x, y), (x, y))
  @tab.pointer_up()
}

pub fn Player.prompt(self) -> Text { @tab.texts(css(".prompt p")).join("") }

pub fn Player.words_read(self) -> List<Text> { @tab.texts(css(".words-read li:not(.blank)")) }

pub fn Player.compass(self) -> Text { @tab.texts(css(".compass li")).join(", ") }

pub fn Player.press(self, keys: Str) {
  for key in keys.words() { @tab.press(key) }
}

// A browser that won't copy a link.
pub data RefusingCopier {}

pub RefusingCopier is Copier {
  fn copy_text(self, _text: Str) -> Copier.copy_text { :refused }
}
