// The page in windows of every size. style.css says which layouts there are.
import test_tabs { BoundingBox, BrowserTab, becomes_true, css, open_blank_tab, wait }
import ./catalog { HouseId, HouseSize }
import ./helpers { Player, RefusingCopier, house_number, looking_into, start, start_in }
import ./rules/house { House }
import ./rules/sending { link_text }
import ./rules/turn { Turn, play, readable_lines }
import ./share { Copier }

with test_tabs

test "the largest house fits a phone either way up, and can be played there" {
  tab = start_in(house_number(14)).tab
  (width, height) = each((360, 640), (740, 360))
  tab.resize(width, height, pixel_ratio: 2.0)
  player = looking_into(tab, house_number(14))
  before = tab.bounding_box(css("canvas"))
  player.drag((6, 4), (10, 4))
  expect player.words_read() == ["STEEP →"] and tab.bounding_box(css("canvas")) == before
  expect not tab.overflows_horizontally(css("html"))
  buttons = tab.bounding_box(css(".controls"))
  expect buttons.y + buttons.height <= F64(height)
}

test "the last mansion can be played on a phone without the house moving, and ends as 14 does" {
  set_time_limit(5m)
  tab = start_in(:new(:mansion, 365)).tab
  (width, height) = each((360, 640), (740, 360))
  tab.resize(width, height)
  player = looking_into(tab, :new(:mansion, 365))
  before = tab.bounding_box(css("canvas"))
  player.follow_hints()
  expect player.prompt() == "Out in 5 words, and still asleep."
  expect tab.is_visible("★ Your best is 5 words.") and tab.bounding_box(css("canvas")) == before
  tab.click("See all houses")
  expect tab.has_text(css("dialog"), "You've solved 0 of 14.")
}

test "all seven buttons fit in a small window" {
  set_time_limit(120s)
  tab = start_in(:new(:mansion, 1)).tab
  for (width, height) in [(320, 568), (568, 320), (700, 600), (1280, 800)] {
    tab.resize(width, height)
    wait(400ms)
    expect not tab.overflows_horizontally(css(".controls"))
    for place in 1..=7 {
      expect not tab.overflows_horizontally(css(".controls button:nth-child({place})"))
    }
  }
}

const send = "Send these words"

test "in any window, Send is in view, and neither covers nor moves anything" {
  set_time_limit(5m)
  id = each(HouseId.new(:mansion, 365), house_number(3))
  tab = start_in(id).tab
  for (width, height) in [(320, 568), (568, 320), (700, 600), (768, 1024), (1280, 800)] {
    tab.resize(width, height)
    player = looking_into(tab, id)
    before = tab.bounding_boxes(css("canvas, .controls button"))
    player.read(player.way_out()[0])
    expect tab.bounding_boxes(css("canvas, .controls button")) == before
    box = tab.bounding_box(send)
    expect 0.0 <= box.x and box.x + box.width <= F64(width)
    expect 0.0 <= box.y and box.y + box.height <= F64(height)
    expect not before.any(other => other.overlaps(box)) and not tab.overflows_horizontally(send)
    expect not tab.bounding_box(css(".note")).overlaps(box)
    player.press("r")
  }
}

test "on the smallest phone, words are sent by a link that's shown if it can't be copied"
    with Copier = RefusingCopier {} {
  set_time_limit(120s)
  tab = start_in(:new(:mansion, 365)).tab
  tab.resize(320, 568)
  looking_into(tab, :new(:mansion, 365)).drag((5, 9), (8, 9))
  expect not tab.overflows_horizontally(css("html"))
  expect not tab.overflows_horizontally(css(".words-read"))
  tab.click(send)
  expect tab.value(css("dialog input")).ends_with("/?house=mansion-365&words=wick-5-9-right")
  expect not tab.overflows_horizontally(css("dialog"))
}

// Plays the largest house in a window of this size, up to its last word.
fn nearly_out(width: Int, height: Int) -> Player {
  tab = start_in(house_number(14)).tab
  tab.resize(width, height)
  player = looking_into(tab, house_number(14))
  for line in player.way_out()[..5] { player.read(line) }

  player
}

test "in a small window, the arrows scroll the words that were read" {
  set_time_limit(120s)
  player = nearly_out(640, 400)
  (row, last) = (css(".words-read"), css(".words-read li", text: "DEN →"))
  expect not player.tab.bounding_box(last).overlaps(player.tab.bounding_box(row))
  player.press("shift+tab right right right right")
  expect becomes_true(
    5s,
    () => player.tab.bounding_box(last).overlaps(player.tab.bounding_box(row)),
  )
}

test "in any shape of window, Tab and the arrows can bring the latest word into full view" {
  set_time_limit(5m)
  (width, height) = each((320, 568), (568, 320), (1280, 600))
  player = nearly_out(width, height)
  tab = player.tab
  for _stop in 0..10 {
    player.press("tab")
    if tab.count(css(".story:focus-within")) > 0 { player.press("down right ".repeat(6)) }
  }

  for box in [".words-read", ".story"] {
    expect becomes_true(5s, () => {
      (word, frame) =
        (tab.bounding_box(css(".words-read li", text: "DEN →")), tab.bounding_box(css(box)))
      word.x + word.width <= frame.x + frame.width + 1.0
        and word.y + word.height <= frame.y + frame.height + 1.0
    })
  }
}

test "Space is left to a story that Tab has stopped at, and Enter isn't" {
  player = start()
  player.tab.resize(568, 200)
  player.press("tab space")
  expect player.tab.is_focused(css(".story")) and not player.tab.has_text(css("#cursor"), "column")
  player.press("enter")
  expect player.tab.is_focused(css("canvas")) and player.tab.has_text(css("#cursor"), "column")
}

test "after a click on the story, the arrows still move the cursor" {
  tab = start().tab
  (width, height) = each((1280, 800), (568, 320))
  tab.resize(width, height)
  tab.click(css(".note"))
  tab.press("right")
  expect tab.texts(css("#cursor")) == ["The cat, in the Parlor, column 1, row 7"]
}

test "a key that works the house scrolls it into view" {
  tab = start().tab
  tab.resize(320, 150)
  expect tab.bounding_box(css("canvas")).y > 150.0
  tab.press(each("right", "space"))
  expect tab.is_focused(css("canvas")) and tab.bounding_box(css("canvas")).y < 150.0
}

fn is_inside(box: BoundingBox, frame: BoundingBox) -> Bool {
  frame.x <= box.x
    and box.x + box.width <= frame.x + frame.width
    and frame.y <= box.y
    and box.y + box.height <= frame.y + frame.height
}

// The side panel is whole in a window of this size, and the house has all the room beside it.
fn expect_all_in_view(tab: BrowserTab, width: Int, height: Int) {
  tab.resize(width, height)
  window = BoundingBox { x: 0.0, y: 0.0, width: F64(width), height: F64(height) }
  story = tab.bounding_box(css(".story"))
  for box in tab.bounding_boxes(css(".story h2, .note, .compass li, .words-read li")) {
    expect is_inside(box, story) and is_inside(box, window)
  }

  buttons = tab.bounding_boxes(css(".send, .controls button"))
  expect buttons.size == 8
    and buttons.all(box => is_inside(box, window) and not box.overlaps(story))
  expect tab.bounding_box(css("canvas"))
    == BoundingBox { x: 352.0, y: 0.0, width: window.width - 352.0, height: window.height - 72.0 }
}

test "on a laptop, a link's words are in full view, with the rest of the panel" {
  set_time_limit(120s)
  link = each(
    "mansion-365&words=wick-5-9-right.boa-7-6-down.roe-7-7-up.huh-4-1-down",
    "13&words=cream-5-4-right.drawer-7-7-up.snooze-8-2-left.stop-3-1-down",
    "14&words=loop-1-9-right.steep-6-4-right.ink-10-3-down.war-8-8-left.red-9-8-left.den-7-9-right.now-10-7-down",
  )
  tab = open_blank_tab()
  tab.visit("/?house={link}")
  expect tab.count(css(".words-read li:not(.blank)")) == link.count(".") + 1
  for (width, height) in [(1280, 590), (1280, 593), (1366, 625)] {
    expect_all_in_view(tab, width, height)
  }
}

// A listed word's box and arrow are about as wide as four letters.
fn bulk(turns: [Turn]) -> Int { turns.sum(turn => turn.word.size + 4) }

// The game that gives the longest list of words.
fn fullest_game(house: House) -> List<Turn> {
  if house.is_cat_out() { return [] }
  games = readable_lines(house).map(line => {
    first = play(house, line) catch _ { panic("it was readable") }
    [first] + fullest_game(first.fall.house)
  })

  games.max_by(turns => bulk(turns)) else []
}

test "from 1280 by 590 up, the whole panel is in view with any house's longest list of words" {
  set_time_limit(10m)

  // New houses of one size have the same note and as many rooms, so the fullest stands for all.
  groups: List<List<HouseId>> =
    catalog.originals.map(id => [id]) + HouseSize.all.map(size => size.houses())
  tab = open_blank_tab()
  for group in groups {
    games = group.map(id => (id, fullest_game(id.level().house())))
    (id, turns) = games.max_by(it => bulk(it.1)) else panic("a group has a house")
    tab.visit("/?house={id.link_name()}&words={link_text(turns)}")
    expect tab.count(css(".words-read li:not(.blank)")) == turns.size
    for height in [590, 625, 680, 720, 768, 800, 864, 865, 1080] {
      expect_all_in_view(tab, 1280, height)
    }

    expect_all_in_view(tab, 2560, 590)
  }
}
