import test_tabs { css }
import ./helpers { start }

with test_tabs

test "a second finger is ignored, and a touch that's interrupted reads nothing" {
  player = start()
  (c, t) = (player.pixel(2.0, 7.0), player.pixel(4.0, 7.0))
  player.tab.finger_down(css("canvas"), c.0, c.1)
  player.tab.finger_move(css("canvas"), t.0, t.1)
  player.tab.finger_down(css("canvas"), 20.0, 20.0, finger: 2)
  player.tab.finger_up(finger: 2)
  expect player.prompt() == "CAT will make the Parlor fall to the right."
  player.tab.cancel_touch()
  expect player.prompt() == "Drag along a word, or tap its first and last letters."
  player.drag((2, 7), (4, 7))
  expect player.words_read() == ["CAT →"]
}

test "a drag is dropped on a switch to another tab" {
  player = start()
  player.hold((2, 7), (4, 7))
  player.tab.hide()
  player.tab.show()
  player.tab.pointer_up()
  expect player.words_read().is_empty()
  expect player.prompt() == "Drag along a word, or tap its first and last letters."
}

test "a press skips to the end of a fall" {
  player = start()
  player.hold((2, 7), (4, 7))
  player.tab.pointer_up()
  player.tap(5, 5)
  expect player.tab.is_visible("Next house")
}
