import test_tabs { css, open_blank_tab, open_tab, wait }
import ./helpers { Player, house_number, looking_into, start, start_in }

with test_tabs

const first_prompt = "Drag along a word, or tap its first and last letters."

test "a link opens the same house in any browser, on any day, whatever was played before" {
  set_time_limit(10m)
  id = HouseId.new(:mansion, 365)
  rows = id.level().sketch.lines().map(row => {
    row.cut(' ').0.bytes
      .map(mark => if mark == '@' { "@" } else if mark is 'A'..='Z' { "o" } else { "." })
      .join("")
  })

  first = looking_into(open_tab("/?house=mansion-365"), id)
  compass = first.compass()
  expect first.tab.count(css(".compass li")) == 5 and first.shown_rows() == rows
  wait(2s)
  expect first.shown_rows() == rows
  first.tab.close()
  wait(50h)
  phone = open_blank_tab(browser: "phone")
  phone.resize(390, 800)
  phone.visit("/?house=villa-1")
  looking_into(phone, :new(:villa, 1)).follow_hints()
  phone.visit("/?house=MANSION-365")
  second = looking_into(phone, id)
  expect second.title() == "Mansion 365" and phone.address() == "/?house=mansion-365"
  expect second.compass() == compass and second.shown_rows() == rows
  second.follow_hints()
  expect second.prompt() == "Out in 5 words, and still asleep."
  expect phone.is_visible("See all houses")
}

test "an address with no house, or no such house, opens the last one that a link opened" {
  set_time_limit(5m)
  tab = open_tab("/?HOUSE=Villa-12")
  player = looking_into(tab, :new(:villa, 12))
  tab.visit("/")
  expect player.title() == "Villa 12" and player.prompt() == first_prompt
  for name in ["villa-0", "villa-366", "castle-1", "15", "villa-99999999999999999999", "", "%ff%"] {
    tab.visit("/?house={name}")
    expect player.title() == "Villa 12" and player.prompt() == "There's no such house."
    expect tab.address() == "/?house=villa-12"
  }

  player.tap(0, 0)
  expect player.prompt() == first_prompt
}

test "a link opens with the visitor's own words, and a broken one loses none" {
  set_time_limit(120s)
  player = start_in(:new(:villa, 12))
  player.read(player.way_out()[0])
  listed = player.words_read()
  player.tab.visit("/?house=6")
  expect player.title() == "Back Stairs" and player.words_read().is_empty()
  player.tab.visit("/?from=friend&house=villa-12#top")
  expect listed.size == 1 and player.words_read() == listed
  player.tab.visit("/?house=castle-1")
  expect player.prompt() == "There's no such house." and player.words_read() == listed
  expect player.open(house_number(1)).prompt() == first_prompt
}

test "the address follows the open house, and adds nothing to the history" {
  set_time_limit(120s)
  player = start()
  expect player.tab.address() == "/?house=1"
  player.tab.visit("/?house=3")
  expect player.open(:new(:cottage, 7)).tab.address() == "/?house=cottage-7"
  expect player.open(house_number(6)).tab.address() == "/?house=6"
  player.tab.back()
  expect player.tab.address() == "/?house=1" and player.title() == "Catnap"
}

test "a reload keeps a tab's own house, whatever another tab has opened" {
  set_time_limit(120s)
  player = start_in(:new(:villa, 12))
  _ = looking_into(open_tab("/?house=6"), house_number(6))
  player.tab.reload()
  expect player.title() == "Villa 12"
}

const two_words = "/?house=6&words=tap-6-4-down.loops-5-6-left"
const way_out = "{two_words}.too-1-4-down"
const were_sent = "These words were sent to you."
const dont_fit = "Those words don't fit this house."

test "a link's words are listed, and are still there after a reload" {
  set_time_limit(120s)
  tab = open_tab(two_words)
  player = looking_into(tab, house_number(6))
  for _visit in 0..2 {
    expect player.title() == "Back Stairs" and player.words_read() == ["TAP ↓", "LOOPS ←"]
    expect player.compass().contains("← Library") and player.prompt() == were_sent
    expect tab.address() == two_words and tab.count(css(".is-refusal")) == 0
    tab.reload()
  }
}

test "sent words can be undone one at a time, and a reload keeps the place" {
  set_time_limit(120s)
  player = looking_into(open_tab(two_words), house_number(6))
  player.tab.click("Undo")
  player.reload()
  expect player.words_read() == ["TAP ↓"] and player.compass().contains("↓ Library")
  expect player.prompt() == "After TAP, the Library falls down."
  expect player.tab.address() == "/?house=6"
  player.tab.click("Undo")
  expect player.words_read().is_empty() and player.compass().contains("↑ Library")
  expect player.tab.is_disabled("Undo")
}

test "a tap or a hint ends the message, and a reload after it still has the sent words" {
  set_time_limit(120s)
  player = looking_into(open_tab(two_words), house_number(6))
  player.tap(0, 0)
  expect player.prompt() == "After LOOPS, the Library falls to the left."
  player.reload()
  player.tab.click("Hint")
  expect player.prompt() == "Start at the green T. Ask again for the whole word."
  player.reload()
  expect player.words_read() == ["TAP ↓", "LOOPS ←"]
}

test "a link in capitals opens, and its words don't follow the visitor to another house" {
  set_time_limit(120s)
  player = looking_into(open_tab("/?house=MANSION-7&words=GAB-8-7-RIGHT"), :new(:mansion, 7))
  expect player.words_read() == ["GAB →"]
  expect player.tab.address() == "/?house=mansion-7&words=gab-8-7-right"
  player.tab.click("Hint")
  expect player.prompt() == "There's no way out from here. Undo 1 word."
  expect player.open(house_number(3)).words_read().is_empty()
    and player.tab.address() == "/?house=3"
}

test "words that don't fit open the house at its start, and the page says so" {
  set_time_limit(120s)
  words = each(
    "",
    "tap-6-4",
    "tap-6-4-up",
    "pat-6-4-down",
    "loops-5-6-left.tap-6-4-down",
    "tap-6-4-down.tap-6-4-down",
    "tap-6-4-down.loops-99999999999999999999-6-left",
    "%ff%00%ed%a0%80%#%",
    "tap-6-4-down.".repeat(1000) + "tap-6-4-down",
  )
  player = looking_into(open_tab("/?house=6&words={words}"), house_number(6))
  expect player.title() == "Back Stairs" and player.words_read().is_empty()
  expect player.compass() == "← Parlor, ↑ Library, ↓ Attic" and player.prompt() == dont_fit
  expect player.tab.address() == "/?house=6" and player.tab.count(css(".is-refusal")) == 1
  player.tap(0, 0)
  expect player.prompt() == first_prompt
}

test "words are ignored in a link with no house, or no such house, even where they would fit" {
  (address, message) = each(
    ("/?house=castle-1&words=tap-6-4-down", "There's no such house."),
    ("/?words=tap-6-4-down", first_prompt),
    ("/?house=castle-1&words=cat-2-7-right", "There's no such house."),
    ("/?words=cat-2-7-right", first_prompt),
  )
  player = looking_into(open_tab(address), house_number(1))
  expect player.title() == "Catnap" and player.words_read().is_empty()
  expect player.prompt() == message and player.tab.address() == "/?house=1"
}

// The visitor has read POO in house 6.
fn with_own_word() -> Player {
  player = start_in(house_number(6))
  player.drag((2, 6), (4, 6))
  player
}

test "looking at a link, whether it fits or not, leaves the visitor's own words alone" {
  set_time_limit(5m)
  player = with_own_word()
  player.tab.visit("/?house=6&words=pat-6-4-down")
  expect player.words_read() == ["POO →"] and player.prompt() == dont_fit
  player.tab.visit(each(two_words, way_out))
  looking_into(player.tab, house_number(6)).tap(0, 0)
  player.press("h")
  player.reload()
  expect player.words_read()[..2] == ["TAP ↓", "LOOPS ←"]
  expect looking_into(open_tab("/?house=6"), house_number(6)).words_read() == ["POO →"]
  expect player.open(house_number(3)).open(house_number(6)).words_read() == ["POO →"]
}

test "reading on, Undo and Restart each make what's listed the visitor's own" {
  set_time_limit(5m)
  player = with_own_word()
  player.tab.visit("/?house=6&words=tap-6-4-down")
  _ = looking_into(player.tab, house_number(6))
  step = each("read", "z", "r", "r z")
  if step == "read" { player.drag((5, 6), (1, 6)) } else { player.press(step) }
  expect player.tab.address() == "/?house=6"
  player.reload()
  expect player.words_read().join(", ") == match step {
    "read" => "TAP ↓, LOOPS ←"
    "r z" => "TAP ↓"
    else => ""
  }
}

test "a win that was sent shows the cat out and earns nothing, but one that's finished counts" {
  set_time_limit(120s)
  player = looking_into(open_tab(way_out), house_number(6))
  player.tab.reload()
  expect player.words_read() == ["TAP ↓", "LOOPS ←", "TOO ↓"] and player.prompt() == were_sent
  expect player.tab.is_visible("Next house") and player.tab.is_disabled("Hint")
  expect player.listing().standing(6) == "3 words"
  expect player.open(player.id).words_read().is_empty() and player.tab.address() == "/?house=6"
  player.tab.visit(two_words)
  looking_into(player.tab, house_number(6)).drag((1, 4), (1, 6))
  expect player.prompt() == "Out in 3 words, and still asleep."
  expect player.listing().standing(6) == "★ Out in 3"
}

test "choosing the open house in Houses leaves its sent words, and coming back gives one's own" {
  set_time_limit(120s)
  player = with_own_word()
  player.tab.visit("/?house=6&words=tap-6-4-down")
  expect player.open(house_number(6)).words_read() == ["TAP ↓"] and player.prompt() == were_sent
  expect player.tab.address() == "/?house=6&words=tap-6-4-down"
  expect player.open(house_number(1)).open(house_number(6)).words_read() == ["POO →"]
}
