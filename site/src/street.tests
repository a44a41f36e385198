import test_tabs
import ./helpers { house_number, start_in }

with test_tabs

test "picking the house that's half played keeps its words" {
  player = start_in(house_number(3))
  player.drag((3, 2), (7, 2))
  expect player.open(player.id).words_read() == ["LEMON →"]
}
