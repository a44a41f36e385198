import test_tabs { css, open_blank_tab, open_tab, wait }
import ./helpers { Player, looking_into, start, start_in }

with test_tabs

const first_prompt = "Drag along a word, or tap its first and last letters."

// The blocks and the basket, as they're read back from the canvas.
fn shown_rows(player: Player) -> List<Text> {
  List.filled_by(player.id.level().sketch.lines().size, y => player.shown_row(y))
}

test "a link opens the same house in any browser, on any day, whatever was played before" {
  set_time_limit(10m)
  id = HouseId.new(:mansion, 365)
  rows = id.level().sketch.lines().map(row => {
    row.cut(' ').0.bytes
      .map(mark => if mark == '@' { "@" } else if mark is 'A'..='Z' { "o" } else { "." })
      .join("")
  })

  first = looking_into(open_tab("/?house=mansion-365"), id)
  compass = first.compass()
  expect first.tab.count(css(".compass li")) == 5 and shown_rows(first) == rows
  wait(2s)
  expect shown_rows(first) == rows
  first.tab.close()
  wait(50h)
  phone = open_blank_tab(browser: "phone")
  phone.resize(390, 800)
  phone.visit("/?house=villa-1")
  looking_into(phone, :new(:villa, 1)).follow_hints()
  phone.visit("/?house=MANSION-365")
  second = looking_into(phone, id)
  expect second.title() == "Mansion 365" and phone.address() == "/?house=mansion-365"
  expect second.compass() == compass and shown_rows(second) == rows
  second.follow_hints()
  expect second.prompt() == "Out in 5 words, and still asleep."
  expect phone.is_visible("See all houses")
}

test "an address with no house, or no such house, opens the last one that a link opened" {
  set_time_limit(5m)
  tab = open_tab("/?HOUSE=Villa-12")
  player = looking_into(tab, :new(:villa, 12))
  tab.visit("/")
  expect player.title() == "Villa 12" and player.prompt() == first_prompt
  for name in ["villa-0", "villa-366", "castle-1", "15", "villa-99999999999999999999", "", "%ff%"] {
    tab.visit("/?house={name}")
    expect player.title() == "Villa 12" and player.prompt() == "There's no such house."
    expect tab.address() == "/?house=villa-12"
  }

  player.tap(0, 0)
  expect player.prompt() == first_prompt
}

test "a link opens with the visitor's own words, and a broken one loses none" {
  set_time_limit(120s)
  player = start_in(:new(:villa, 12))
  player.read(player.way_out()[0])
  listed = player.words_read()
  player.tab.visit("/?house=6")
  expect player.title() == "Back Stairs" and player.words_read().is_empty()
  player.tab.visit("/?from=friend&house=villa-12#top")
  expect listed.size == 1 and player.words_read() == listed
  player.tab.visit("/?house=castle-1")
  expect player.prompt() == "There's no such house." and player.words_read() == listed
  expect player.open_house(0).prompt() == first_prompt
}

test "the address follows the open house, and adds nothing to the history" {
  set_time_limit(120s)
  player = start()
  expect player.tab.address() == "/?house=1"
  player.tab.visit("/?house=3")
  expect player.open_number(:cottage, 7).tab.address() == "/?house=cottage-7"
  expect player.open_house(5).tab.address() == "/?house=6"
  player.tab.back()
  expect player.tab.address() == "/?house=1" and player.title() == "Catnap"
}

test "a reload keeps a tab's own house, whatever another tab has opened" {
  set_time_limit(120s)
  player = start_in(:new(:villa, 12))
  _ = looking_into(open_tab("/?house=6"), :original(5))
  player.tab.reload()
  expect player.title() == "Villa 12"
}
