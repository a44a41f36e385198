import test_tabs { BoundingBox, BrowserTab, css, open_blank_tab }
import ./catalog { HouseId, HouseSize }
import ./helpers { looking_into, start_in, store_progress }
import ./rules/house { House }
import ./rules/sending { link_text }
import ./rules/turn { Turn, play, readable_lines }

with test_tabs

test "a new house shows its title, its par and then its best, and leads to the next number" {
  set_time_limit(120s)
  player = start_in(:new(:villa, 12))
  expect player.title() == "Villa 12" and player.tab.is_visible("It can be done in 4 words")
  expect player.tab.texts(css(".note")) == ["Get the cat to the red door."]
  player.follow_hints()
  expect player.prompt() == "Out in 4 words, and still asleep."
  expect player.tab.texts(css(".note")) == ["★ Your best is 4 words."]
  player.tab.click("Next house")
  player.tab.reload()
  expect player.title() == "Villa 13" and player.words_read().is_empty()
  expect player.tab.texts(css(".note")) == ["Get the cat to the red door."]
}

test "a best that's over the par has no star, and one that's under it is ignored" {
  player = start_in(:new(:villa, 12))
  (words, note) = each((5, "Your best is 5 words."), (3, "Get the cat to the red door."))
  store_progress(player.tab, [("Villa 12", words)])
  expect player.tab.texts(css(".note")) == [note]
}

test "the last mansion can be played on a phone without the house moving, and ends as 14 does" {
  set_time_limit(5m)
  tab = start_in(:new(:mansion, 365)).tab
  (width, height) = each((360, 640), (740, 360))
  tab.resize(width, height)
  player = looking_into(tab, :new(:mansion, 365))
  before = tab.bounding_box(css("canvas"))
  player.follow_hints()
  expect player.prompt() == "Out in 5 words, and still asleep."
  expect tab.is_visible("★ Your best is 5 words.") and tab.bounding_box(css("canvas")) == before
  tab.click("See all houses")
  expect tab.has_text(css("dialog"), "You've solved 0 of 14.")
}

test "a best from before a house was mended still counts, and its old link opens" {
  set_time_limit(120s)
  tab = start_in(:new(:villa, 12)).tab
  store_progress(tab, [("Villa 33", 4)])
  tab.visit("/?house=villa-33&words=get-2-5-down.lob-8-6-up.sis-2-6-right")
  player = looking_into(tab, :new(:villa, 33))
  expect tab.texts(css(".note")) == ["★ Your best is 4 words."]
  player.press("r")
  player.follow_hints()
  expect player.prompt() == "Out in 4 words, and still asleep."
}

fn is_inside(box: BoundingBox, frame: BoundingBox) -> Bool {
  frame.x <= box.x
    and box.x + box.width <= frame.x + frame.width
    and frame.y <= box.y
    and box.y + box.height <= frame.y + frame.height
}

// The side panel is whole in a window of this size, and the house has all the room beside it.
fn expect_all_in_view(tab: BrowserTab, width: Int, height: Int) {
  tab.resize(width, height)
  window = BoundingBox { x: 0.0, y: 0.0, width: F64(width), height: F64(height) }
  story = tab.bounding_box(css(".story"))
  for box in tab.bounding_boxes(css(".story h2, .note, .compass li, .words-read li")) {
    expect is_inside(box, story) and is_inside(box, window)
  }

  buttons = tab.bounding_boxes(css(".send, .controls button"))
  expect buttons.size == 8
    and buttons.all(box => is_inside(box, window) and not box.overlaps(story))
  expect tab.bounding_box(css("canvas"))
    == BoundingBox { x: 352.0, y: 0.0, width: window.width - 352.0, height: window.height - 72.0 }
}

test "on a laptop, a link's words are in full view, with the rest of the panel" {
  set_time_limit(120s)
  link = each(
    "mansion-365&words=wick-5-9-right.boa-7-6-down.roe-7-7-up.huh-4-1-down",
    "13&words=cream-5-4-right.drawer-7-7-up.snooze-8-2-left.stop-3-1-down",
    "14&words=loop-1-9-right.steep-6-4-right.ink-10-3-down.war-8-8-left.red-9-8-left.den-7-9-right.now-10-7-down",
  )
  tab = open_blank_tab()
  tab.visit("/?house={link}")
  expect tab.count(css(".words-read li:not(.blank)")) == link.count(".") + 1
  for (width, height) in [(1280, 590), (1280, 593), (1366, 625)] {
    expect_all_in_view(tab, width, height)
  }
}

// A listed word's box and arrow are about as wide as four letters.
fn bulk(turns: [Turn]) -> Int { turns.sum(turn => turn.word.size + 4) }

// The game that gives the longest list of words.
fn fullest_game(house: House) -> List<Turn> {
  if house.is_cat_out() { return [] }
  games = readable_lines(house).map(line => {
    first = play(house, line) catch _ { panic("it was readable") }
    [first] + fullest_game(first.fall.house)
  })

  games.max_by(turns => bulk(turns)) else []
}

test "from 1280 by 590 up, the whole panel is in view with any house's longest list of words" {
  set_time_limit(10m)

  // New houses of one size have the same note and as many rooms, so the fullest stands for all.
  groups: List<List<HouseId>> =
    catalog.originals.map(id => [id]) + HouseSize.all.map(size => size.houses())
  tab = open_blank_tab()
  for group in groups {
    games = group.map(id => (id, fullest_game(id.level().house())))
    (id, turns) = games.max_by(it => bulk(it.1)) else panic("a group has a house")
    tab.visit("/?house={id.link_name()}&words={link_text(turns)}")
    expect tab.count(css(".words-read li:not(.blank)")) == turns.size
    for height in [590, 625, 680, 720, 768, 800, 864, 865, 1080] {
      expect_all_in_view(tab, 1280, height)
    }

    expect_all_in_view(tab, 2560, 590)
  }
}
