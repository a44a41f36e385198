import test_tabs
import ./helpers { start }

with test_tabs

test "each room is drawn in its own color" {
  player = start()
  parlor = player.color(1.25, 5.0)
  expect parlor.r > parlor.g + 50 and parlor.r > parlor.b + 50
  library = player.color(5.25, 3.0)
  expect library.b > library.r + 50
}

test "the blocks, the cat and the door are drawn where the level has them" {
  player = start()
  expect player.shown_row(7) == ".@ooo......."
  expect player.shown_row(4) == "......o...o."
  door = player.color(8.0, 8.05)
  expect (door.r, door.g, door.b) == (0xd6, 0x3c, 0x3c)
}
