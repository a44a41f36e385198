import random
import test_tabs { css, open_tab, wait }
import ./helpers { Player, house_number, looking_into, start, start_in }

with test_tabs

test "a house can be played from the keyboard alone" {
  player = start()
  player.press("right")
  expect player.tab.texts(css("#cursor")) == ["The cat, in the Parlor, column 1, row 7"]
  player.press("right space right right")
  expect player.tab.texts(css("#cursor")) == ["T, in the Parlor, column 4, row 7"]
  expect player.prompt() == "CAT will make the Parlor fall to the right."
  player.press("enter")
  wait(4s)
  player.press("enter")
  expect player.tab.texts(css("h2")) == ["Either Way"]
}

test "the cursor stops at the edge of the house" {
  player = start()
  player.press("left left left down down right")
  expect player.tab.texts(css("#cursor")) == ["C, in the Parlor, column 2, row 7"]
}

test "a screen reader is told what's under the cursor, and whether it's by the front door" {
  player = looking_into(open_tab("/?house=3"), house_number(3))
  for (pressed, told) in [
    ("space", "The cat, in the Parlor, column 1, row 2"),
    ("right right right up", "A stair, column 4, row 1"),
    ("right right", "Nothing, in the Kitchen, by the front door, column 6, row 1"),
    ("up", "Nothing, in the Kitchen, by the front door, column 6, row 1"),
  ] {
    player.press(pressed)
    expect player.tab.texts(css("#cursor")) == [told]
  }
}

test "Escape, Z and R each drop a word that's being dragged" {
  player = start()
  for key in ["escape", "z", "r"] {
    player.hold((2, 7), (4, 7))
    player.press(key)
    player.tab.pointer_up()
    expect player.words_read().is_empty()
  }
}

test "R restarts and Z undoes, but not from behind a dialog" {
  player = start()
  player.press("right right space right right space r")
  expect player.words_read().is_empty()
  player.press("z")
  player.tab.click("Houses")
  player.press("z escape")
  expect player.words_read() == ["CAT →"]
}

test "tabbing to the house shows the cursor" {
  player = start()
  player.press("tab")
  expect player.tab.texts(css("#cursor")) == ["The cat, in the Parlor, column 1, row 7"]
}

test "a word isn't promised while the cursor is past its end, where Space wouldn't read it" {
  player = start()
  player.press("right right space right right right")
  expect player.prompt() == "C…"
  player.press("left")
  expect player.prompt() == "CAT will make the Parlor fall to the right."
  player.press("space")
  expect player.words_read() == ["CAT →"]
}

test "Space reads the word that's shown, even if the mouse has moved since the cursor did" {
  player = start_in(house_number(2))
  player.press("right down left space right right right")
  player.point(5, 3)
  expect player.prompt() == "STAR will make the Parlor fall to the right."
  player.press("space")
  expect player.words_read() == ["STAR →"]
}

test "when the cursor appears, a word that the mouse was over is no longer promised" {
  player = start_in(house_number(2))
  player.tap(4, 3)
  player.point(7, 3)
  expect player.prompt() == "STAR will make the Parlor fall to the right."
  player.press(each("right", "space"))
  expect player.prompt() == "S…"
}

test "a drag goes on following the mouse after a stray key" {
  player = start()
  player.hold((2, 7), (3, 7))
  player.press("left")
  player.point(4, 7)
  player.tab.pointer_up()
  expect player.words_read() == ["CAT →"]
}

test "however the mouse and the keys are mixed, Space reads a word just when the page promises it" {
  set_time_limit(5m)
  player = start_in(house_number(2))
  var rng = random.new(1), kept_promises = 0
  for _word in 0..16 {
    // One end of STAR is marked, and then the mouse and the cursor each go somewhere along it.
    player.tap(if rng.chance(0.5) { 4 } else { 7 }, 3)
    player.press("down down")
    for _step in 0..3 {
      match rng.below(3) {
        0 => player.press("left")
        1 => player.press("right")
        else => player.point(rng.between(3, 7), 3)
      }
    }

    (word, promise) = player.prompt().cut_text(" will make")
    player.press("space")
    expect player.words_read().map(read => "{read.cut(' ').0}")
      == if promise is none { [] } else { [word] }
    if promise is not none { kept_promises += 1 }
    player.press("r")
  }

  expect kept_promises >= 3
}

test "after a win, Enter still goes on when an arrow has been pressed" {
  player = start()
  player.press("right right space right right space")
  wait(4s)
  player.press("right enter")
  expect player.tab.texts(css("h2")) == ["Either Way"]
}

test "while the cat is out, no shortcut that leaves it out moves the focus, and Enter goes on" {
  set_time_limit(5m)
  (number, onward) = each((1, "Either Way"), (14, "Houses"))
  player = start_in(house_number(number))
  for line in player.way_out() { player.read(line) }

  wait(6s)
  for target in ["Rules", css(".onward")] {
    player.tab.focus(target)
    for command in commands.filter(it => it.id is not :take_back | :start_over) {
      player.press(command.keys)
      expect player.tab.is_focused(target)
    }
  }

  player.press("enter")
  expect player.tab.texts(css("h2")).last() == onward
}

fn win_by_keys() -> Player {
  player = start()
  player.press("right right space right right space")
  wait(4s)
  player
}

test "after a win, Space marks the cursor's square straight after Z or R" {
  player = win_by_keys()
  player.press("{each("z", "r")} space")
  expect player.prompt() == "T…"
}

test "Enter goes on after a click on the house, during the last fall or after it" {
  player = start()
  player.hold((2, 7), (4, 7))
  player.tab.pointer_up()
  wait(each(400ms, 4s))
  player.tap(5, 5)
  player.press("enter")
  expect player.title() == "Either Way"
}

test "after a win, Enter presses the button that Tab has moved to" {
  player = win_by_keys()
  player.press("tab enter")
  expect player.tab.copied() is some(link) and link.ends_with("?house=1&words=cat-2-7-right")
  expect player.title() == "Catnap"
}

test "whatever is done around a win, Space and Enter work the house or the button that was chosen" {
  set_time_limit(10m)
  var rng = random.new(1), outcomes = Set<Text>()
  (player, other_button) = (start(), css("button:enabled:focus:not(.onward)"))
  tab = player.tab
  for _win in 0..30 {
    tab.visit("/?house=1")
    player.press("right right space right right space")
    if rng.chance(0.5) { wait(4s) }
    for _step in 0..rng.between(1, 3) {
      match ["z", "r", "h", "tab", "shift+tab", "house", "note", "Undo", "Restart"][rng.below(9)] {
        "house" => player.tap(5, 5)
        "note" => tab.click(css(".note"))
        "Undo" => if tab.is_enabled("Undo") { tab.click("Undo") }
        "Restart" => if tab.is_enabled("Restart") { tab.click("Restart") }
        key => player.press(key)
      }
    }

    chosen = tab.texts(other_button)
    wait(4s)
    expect tab.texts(other_button) == chosen
    if not chosen.is_empty() {
      _ = outcomes.add("on a button")
    } else if player.words_read().is_empty() {
      is_on_t = tab.has_text(css("#cursor"), "T, in the Parlor")
      had_cursor = tab.has_text(css("#cursor"), "column")
      player.press("space")
      expect (player.prompt() == "T…") == is_on_t and tab.has_text(css("#cursor"), "column")
      _ = outcomes.add(if had_cursor { "marked" } else { "shown" })
    } else {
      player.press("enter")
      expect player.title() == "Either Way"
      _ = outcomes.add("went on")
    }
  }

  expect outcomes.size == 4
}

test "Enter skips the last fall without going on, and a held Enter never goes on" {
  player = start()
  player.press("right right space right right")
  player.tab.key_down("enter")
  player.tab.key_up("enter")
  player.tab.key_down("enter")
  expect player.tab.is_visible("Next house")
  player.tap(5, 5)
  player.tab.key_repeat("enter")
  expect player.title() == "Catnap"
}

test "Enter doesn't go on from behind a dialog" {
  player = win_by_keys()
  player.tab.click("Rules")
  player.tab.click(css("dialog h2"))
  player.press("enter")
  expect player.title() == "Catnap"
}

test "a win by touch takes the focus from the last button, so that Enter goes on" {
  player = start()
  player.tab.click("Sound")
  (c, t) = (player.pixel(2.0, 7.0), player.pixel(4.0, 7.0))
  player.tab.finger_down(css("canvas"), c.0, c.1)
  player.tab.finger_move(css("canvas"), t.0, t.1)
  player.tab.finger_up()
  wait(4s)
  player.press("enter")
  expect player.title() == "Either Way"
}

test "Enter goes on from a win that was sent, which earns nothing" {
  player = looking_into(open_tab("/?house=1&words=cat-2-7-right"), house_number(1))
  player.press("enter")
  expect player.title() == "Either Way" and player.tab.address() == "/?house=2"
  expect player.listing().summary == "You've solved 0 of 14."
}
