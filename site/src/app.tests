import test_tabs
import ./helpers { start }

with test_tabs

test "each room is drawn in its own color" {
  player = start()
  parlor = player.color(1.25, 5.0)
  expect parlor.r > parlor.g + 50 and parlor.r > parlor.b + 50
  library = player.color(5.25, 3.0)
  expect library.b > library.r + 50
}
