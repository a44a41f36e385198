import test_tabs { TestColor, wait }
import ../helpers { house_number, start, start_in }

with test_tabs

test "each room is drawn in its own color" {
  player = start()
  parlor = player.color(1.25, 5.0)
  expect parlor.r > parlor.g + 50 and parlor.r > parlor.b + 50
  library = player.color(5.25, 3.0)
  expect library.b > library.r + 50
}

test "a room's floorboards move to the side that a word was read toward, and no other room's do" {
  player = start_in(house_number(2))
  boards = TestColor { r: 0xff, g: 0xee, b: 0xc7, a: 255 }
  expect player.color(7.47, 1.0) != boards
  player.hold((4, 3), (7, 3))
  player.tab.set_frame_rate(30)
  wait(400ms)
  player.tab.pointer_up()

  // The swing has only just begun.
  wait(70ms)
  expect player.color(7.47, 1.0) != boards
  player.tab.set_frame_rate(3)
  wait(4s)
  expect player.color(7.47, 1.0) == boards and player.color(2.47, 1.0).r < 200
}

test "the blocks, the cat and the door are drawn where the level has them" {
  player = start()
  expect player.shown_row(7) == ".@ooo......."
  expect player.shown_row(4) == "......o...o."
  door = player.color(8.0, 8.05)
  expect (door.r, door.g, door.b) == (0xd6, 0x3c, 0x3c)
}

test "the cat is drawn on its square whichever way up it is, and isn't a block" {
  (number, y, row) = each((3, 2, ".@oooooo."), (4, 1, "..o@.o..."), (5, 3, ".ooooooo@."))
  expect start_in(house_number(number)).shown_row(y) == row
}

test "a block has an arrow on the side that it would fall toward" {
  player = start()
  attic = TestColor { r: 0x8a, g: 0x69, b: 0xc2, a: 255 }
  expect player.color(6.34, 1.0) == attic and player.color(5.66, 1.0) != attic
}

test "a held word turns gold and shows where the basket would stop, and other letters don't" {
  player = start()
  (gold, marker) =
    (TestColor { r: 255, g: 207, b: 92, a: 255 }, TestColor { r: 255, g: 233, b: 168, a: 255 })
  player.hold((2, 7), (4, 7))
  wait(400ms)
  expect player.color(2.8, 7.35) == gold and player.color(8.0, 8.0) == marker
  player.point(3, 7)
  wait(400ms)
  expect player.color(2.8, 7.35) != gold and player.color(8.0, 8.0) != marker
  expect player.prompt() == "CA…"
}
