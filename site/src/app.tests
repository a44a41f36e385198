import test_tabs { TestColor, css, wait }
import ./catalog
import ./helpers { house_number, looking_into, start, start_in }

with test_tabs

test "each room is drawn in its own color" {
  player = start()
  parlor = player.color(1.25, 5.0)
  expect parlor.r > parlor.g + 50 and parlor.r > parlor.b + 50
  library = player.color(5.25, 3.0)
  expect library.b > library.r + 50
}

test "the blocks, the cat and the door are drawn where the level has them" {
  player = start()
  expect player.shown_row(7) == ".@ooo......."
  expect player.shown_row(4) == "......o...o."
  door = player.color(8.0, 8.05)
  expect (door.r, door.g, door.b) == (0xd6, 0x3c, 0x3c)
}

test "the cat is drawn on its square whichever way up it is, and isn't a block" {
  (number, y, row) = each((3, 2, ".@oooooo."), (4, 1, "..o@.o..."), (5, 3, ".ooooooo@."))
  expect start_in(house_number(number)).shown_row(y) == row
}

test "reading CAT swings the parlor alone, and gets the cat out" {
  player = start()
  expect player.compass() == "↓ Parlor, ↓ Kitchen, ↑ Library, → Attic"
  player.hold((2, 7), (4, 7))
  expect player.prompt() == "CAT will make the Parlor fall to the right."
  expect player.words_read().is_empty()
  player.tab.pointer_up()
  wait(4s)
  expect player.compass() == "→ Parlor, ↓ Kitchen, ↑ Library, → Attic"
  expect player.words_read() == ["CAT →"] and player.shown_row(7).find('o') is none
  expect player.prompt() == "Out in 1 word, and still asleep."
  player.tab.click("Next house")
  expect player.tab.texts(css("h2")) == ["Either Way"]
  expect player.words_read().is_empty() and player.tab.is_disabled("Undo")
}

test "a line that isn't a word changes nothing, and the page says why" {
  player = start()
  player.drag((4, 7), (2, 7))
  expect player.prompt() == "TAC isn't on the word list. For CAT, start at the other end."
  player.drag((3, 7), (4, 7))
  expect player.prompt() == "A word needs at least 3 letters."
  expect player.shown_row(7) == ".@ooo......." and player.tab.is_disabled("Undo")
}

test "a wrong turn can be undone, and so can a restart" {
  set_time_limit(120s)
  var player = start()
  player.drag((2, 7), (4, 7))
  player.tab.click("Next house")
  player = looking_into(player.tab, house_number(2))
  player.tap(4, 3)
  player.tap(7, 3)
  wait(4s)
  expect player.prompt() == "There are no words left. Undo, and try another way."
  expect player.shown_row(2) == ".......@."
  player.tab.click("Restart")
  expect player.words_read().is_empty() and player.compass() == "↓ Parlor, ↓ Greenhouse"
  player.tab.click("Undo")
  expect player.words_read() == ["STAR →"]
  player.tab.click("Undo")
  wait(400ms)
  expect player.shown_row(2) == ".....@..." and player.shown_row(3) == "....oooo."
}

test "Undo takes back one word at a time, and never reaches into another house" {
  var player = start_in(house_number(5))
  player.drag((5, 3), (3, 3))
  (compass, row) = (player.compass(), player.shown_row(3))
  player.drag((3, 3), (5, 3))
  player.tab.click("Undo")
  wait(400ms)
  expect player.words_read() == ["RAW ←"]
  expect player.compass() == compass and player.shown_row(3) == row
  player = player.open(house_number(1))
  expect player.tab.is_disabled("Undo")
  player.press("z")
  expect player.words_read().is_empty()
}

test "a second finger is ignored, and a touch that's interrupted reads nothing" {
  player = start()
  (c, t) = (player.pixel(2.0, 7.0), player.pixel(4.0, 7.0))
  player.tab.finger_down(css("canvas"), c.0, c.1)
  player.tab.finger_move(css("canvas"), t.0, t.1)
  player.tab.finger_down(css("canvas"), 20.0, 20.0, finger: 2)
  player.tab.finger_up(finger: 2)
  expect player.prompt() == "CAT will make the Parlor fall to the right."
  player.tab.cancel_touch()
  expect player.prompt() == "Drag along a word, or tap its first and last letters."
  player.drag((2, 7), (4, 7))
  expect player.words_read() == ["CAT →"]
}

test "the basket is seen to fall before the level is won, and Undo works in midair" {
  player = start()
  player.hold((2, 7), (4, 7))
  player.tab.pointer_up()
  wait(400ms)
  expect player.shown_row(7).starts_with(".@")
  wait(800ms)
  expect player.shown_row(7) == "............" and player.prompt() == "CAT →"
  expect not player.tab.is_visible("Next house")
  player.tab.click("Undo")
  wait(4s)
  expect player.shown_row(7) == ".@ooo......." and not player.tab.is_visible("Next house")
}

test "a press skips to the end of a fall" {
  player = start()
  player.hold((2, 7), (4, 7))
  player.tab.pointer_up()
  player.tap(5, 5)
  expect player.tab.is_visible("Next house")
}

test "with reduced motion, a turn takes no time" {
  player = start()
  player.tab.set_reduced_motion(true)
  player.hold((2, 7), (4, 7))
  player.tab.pointer_up()
  wait(400ms)
  expect player.tab.is_visible("Next house")
}

test "a held word turns gold and shows where the basket would stop, and other letters don't" {
  player = start()
  (gold, marker) =
    (TestColor { r: 255, g: 207, b: 92, a: 255 }, TestColor { r: 255, g: 233, b: 168, a: 255 })
  player.hold((2, 7), (4, 7))
  wait(400ms)
  expect player.color(2.8, 7.35) == gold and player.color(8.0, 8.0) == marker
  player.point(3, 7)
  wait(400ms)
  expect player.color(2.8, 7.35) != gold and player.color(8.0, 8.0) != marker
  expect player.prompt() == "CA…"
}

test "a block has an arrow on the side that it would fall toward" {
  player = start()
  attic = TestColor { r: 0x8a, g: 0x69, b: 0xc2, a: 255 }
  expect player.color(6.34, 1.0) == attic and player.color(5.66, 1.0) != attic
}

test "blocks that circle the house stop in a line behind the first one that's caught" {
  player = start_in(house_number(7))
  player.drag((8, 1), (5, 1))
  expect player.prompt()
    == "After FLOW, the Library falls to the left. 1 piece got caught circling."
  expect player.shown_row(2) == "......o..." and player.shown_row(6) == "..@oooo..."
  badge = TestColor { r: 0x3b, g: 0x2b, b: 0x4a, a: 255 }
  expect player.color(6.31, 1.69) == badge and player.color(6.31, 2.69) != badge
}

test "every house can be played through with the pointer, without waiting for things to land" {
  set_time_limit(5m)
  tab = start().tab
  for id in catalog.originals {
    player = looking_into(tab, id)
    for line in player.way_out() { player.read(line) }

    player.tap(2, 2)
    expect player.words_read().size == id.par()
    tab.click(css(".onward"))
  }

  expect tab.has_text(css("dialog"), "You've solved 14 of 14.")
  expect tab.count(css(".street small"), showing: "★") == 14
}

test "random clicks and keys never break the page" {
  set_time_limit(5m)
  start_in(house_number(7)).tab.run_random_steps(40)
}

test "a room's floorboards move to the side that a word was read toward, and no other room's do" {
  player = start_in(house_number(2))
  boards = TestColor { r: 0xff, g: 0xee, b: 0xc7, a: 255 }
  expect player.color(7.47, 1.0) != boards
  player.hold((4, 3), (7, 3))
  player.tab.set_frame_rate(30)
  wait(400ms)
  player.tab.pointer_up()

  // The swing has only just begun.
  wait(70ms)
  expect player.color(7.47, 1.0) != boards
  player.tab.set_frame_rate(3)
  wait(4s)
  expect player.color(7.47, 1.0) == boards and player.color(2.47, 1.0).r < 200
}

test "a drag is dropped on a switch to another tab" {
  player = start()
  player.hold((2, 7), (4, 7))
  player.tab.hide()
  player.tab.show()
  player.tab.pointer_up()
  expect player.words_read().is_empty()
  expect player.prompt() == "Drag along a word, or tap its first and last letters."
}

test "the page counts the pieces that were caught circling, and again after a reload" {
  player = start_in(house_number(7))
  player.drag((7, 1), (5, 1))
  player.drag((3, 6), (5, 6))
  said = "After PEW, the Kitchen falls to the right. 6 pieces got caught circling."
  expect player.prompt() == said
  player.reload()
  expect player.prompt() == said
}
