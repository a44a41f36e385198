import test_tabs { TestColor, css, wait }
import ./catalog
import ./helpers { house_number, looking_into, start, start_in }

with test_tabs

test "reading CAT swings the parlor alone, and gets the cat out" {
  player = start()
  expect player.compass() == "↓ Parlor, ↓ Kitchen, ↑ Library, → Attic"
  player.hold((2, 7), (4, 7))
  expect player.prompt() == "CAT will make the Parlor fall to the right."
  expect player.words_read().is_empty()
  player.tab.pointer_up()
  wait(4s)
  expect player.compass() == "→ Parlor, ↓ Kitchen, ↑ Library, → Attic"
  expect player.words_read() == ["CAT →"] and player.shown_row(7).find('o') is none
  expect player.prompt() == "Out in 1 word, and still asleep."
  player.tab.click("Next house")
  expect player.tab.texts(css("h2")) == ["Either Way"]
  expect player.words_read().is_empty() and player.tab.is_disabled("Undo")
}

test "a line that isn't a word changes nothing, and the page says why" {
  player = start()
  player.drag((4, 7), (2, 7))
  expect player.prompt() == "TAC isn't on the word list. For CAT, start at the other end."
  player.drag((3, 7), (4, 7))
  expect player.prompt() == "A word needs at least 3 letters."
  expect player.shown_row(7) == ".@ooo......." and player.tab.is_disabled("Undo")
}

test "a wrong turn can be undone, and so can a restart" {
  set_time_limit(120s)
  var player = start()
  player.drag((2, 7), (4, 7))
  player.tab.click("Next house")
  player = looking_into(player.tab, house_number(2))
  player.tap(4, 3)
  player.tap(7, 3)
  wait(4s)
  expect player.prompt() == "There are no words left. Undo, and try another way."
  expect player.shown_row(2) == ".......@."
  player.tab.click("Restart")
  expect player.words_read().is_empty() and player.compass() == "↓ Parlor, ↓ Greenhouse"
  player.tab.click("Undo")
  expect player.words_read() == ["STAR →"]
  player.tab.click("Undo")
  wait(400ms)
  expect player.shown_row(2) == ".....@..." and player.shown_row(3) == "....oooo."
}

test "Undo takes back one word at a time, and never reaches into another house" {
  var player = start_in(house_number(5))
  player.drag((5, 3), (3, 3))
  (compass, row) = (player.compass(), player.shown_row(3))
  player.drag((3, 3), (5, 3))
  player.tab.click("Undo")
  wait(400ms)
  expect player.words_read() == ["RAW ←"]
  expect player.compass() == compass and player.shown_row(3) == row
  player = player.open(house_number(1))
  expect player.tab.is_disabled("Undo")
  player.press("z")
  expect player.words_read().is_empty()
}

test "the basket is seen to fall before the house is won, and Undo works in midair" {
  player = start()
  player.hold((2, 7), (4, 7))
  player.tab.pointer_up()
  wait(400ms)
  expect player.shown_row(7).starts_with(".@")
  wait(800ms)
  expect player.shown_row(7) == "............" and player.prompt() == "CAT →"
  expect not player.tab.is_visible("Next house")
  player.tab.click("Undo")
  wait(4s)
  expect player.shown_row(7) == ".@ooo......." and not player.tab.is_visible("Next house")
}

test "with reduced motion, a turn takes no time" {
  player = start()
  player.tab.set_reduced_motion(true)
  player.hold((2, 7), (4, 7))
  player.tab.pointer_up()
  wait(400ms)
  expect player.tab.is_visible("Next house")
}

test "blocks that circle the house stop in a line behind the first one that's caught" {
  player = start_in(house_number(7))
  player.drag((8, 1), (5, 1))
  expect player.prompt()
    == "After FLOW, the Library falls to the left. 1 piece got caught circling."
  expect player.shown_row(2) == "......o..." and player.shown_row(6) == "..@oooo..."
  badge = TestColor { r: 0x3b, g: 0x2b, b: 0x4a, a: 255 }
  expect player.color(6.31, 1.69) == badge and player.color(6.31, 2.69) != badge
}

test "the page counts the pieces that were caught circling, and again after a reload" {
  player = start_in(house_number(7))
  player.drag((7, 1), (5, 1))
  player.drag((3, 6), (5, 6))
  said = "After PEW, the Kitchen falls to the right. 6 pieces got caught circling."
  expect player.prompt() == said
  player.reload()
  expect player.prompt() == said
}

test "every house can be played through with the pointer, without waiting for things to land" {
  set_time_limit(5m)
  tab = start().tab
  for id in catalog.originals {
    player = looking_into(tab, id)
    for line in player.way_out() { player.read(line) }

    player.tap(2, 2)
    expect player.words_read().size == id.par()
    tab.click(css(".onward"))
  }

  expect tab.has_text(css("dialog"), "You've solved 14 of 14.")
  expect tab.count(css(".street small"), showing: "★") == 14
}

test "random clicks and keys never break the page" {
  set_time_limit(5m)
  start_in(house_number(7)).tab.run_random_steps(40)
}
