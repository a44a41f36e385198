import test_tabs { css, wait }
import ./helpers { Player, start_at }

with test_tabs

fn read_lemon(player: Player) { player.drag((3, 2), (7, 2)) }

fn read_tap(player: Player) { player.drag((6, 4), (6, 6)) }

fn read_loops(player: Player) { player.drag((5, 6), (1, 6)) }

// What the list of houses says under each one.
fn standings(player: Player) -> List<Text> {
  player.tab.click("Houses")
  shown = player.tab.texts(css(".street small"))
  player.tab.click("Close")
  shown
}

test "a word that's still falling is kept through a reload, and counts toward the score" {
  set_time_limit(120s)
  player = start_at(2)
  player.hold((3, 2), (7, 2))
  player.tab.pointer_up()
  expect player.prompt() == "LEMON →"
  player.tab.reload()
  expect player.prompt() == "After LEMON, the Parlor falls to the right."
  expect player.words_read() == ["LEMON →"] and player.compass() == "→ Parlor, → Kitchen"
  player.tab.set_frame_rate(3)
  wait(400ms)
  expect player.shown_row(2) == "......@o."
  player.drag((7, 4), (7, 1))
  expect player.prompt() == "Out in 2 words, and still asleep."
  player.reload()
  expect player.words_read().is_empty() and player.compass() == "← Parlor, → Kitchen"
  expect player.shown_row(4) == ".o.....o."
  expect standings(player)[2] == "★ Out in 2"
}

test "each house keeps its own words, and Undo takes them back one at a time" {
  set_time_limit(120s)
  var player = start_at(5)
  read_tap(player)
  read_loops(player)
  player = player.open_house(2)
  read_lemon(player)
  player = player.open_house(5)
  expect player.words_read() == ["TAP ↓", "LOOPS ←"] and player.compass().contains("← Library")
  player.tab.click("Undo")
  player.reload()
  expect player.words_read() == ["TAP ↓"] and player.compass().contains("↓ Library")
  player.tab.click("Undo")
  expect player.words_read().is_empty() and player.compass().contains("↑ Library")
  expect player.tab.is_disabled("Undo")
  expect player.open_house(2).words_read() == ["LEMON →"]
}

test "what Restart leaves is kept, and so is what undoing it brings back" {
  set_time_limit(120s)
  player = start_at(5)
  read_tap(player)
  player.tab.click("Restart")
  player.reload()
  expect player.words_read().is_empty()
  read_tap(player)
  player.tab.click("Restart")
  player.tab.click("Undo")
  player.reload()
  expect player.words_read() == ["TAP ↓"]
}

test "a house that's left with the cat out opens at its start, unless the win was undone" {
  set_time_limit(120s)
  var player = start_at(2)
  read_lemon(player)
  player.drag((7, 4), (7, 1))
  player.tab.click("Undo")
  player.reload()
  expect player.words_read() == ["LEMON →"]
  player.drag((7, 4), (7, 1))
  player = player.open_house(each(2, 3)).open_house(2)
  expect player.words_read().is_empty() and player.tab.is_disabled("Undo")
}
