import test_tabs { wait }
import ./helpers { house_number, start_in }
import ./keys { commands }
import ./levels
import ./rules/agreement { Twins }
import ./rules/sketch { build }

test "it counts back to the latest house that still had a way out" {
  (hopeful, hopeless) = (build("@CAT! pppp!", []), build("@XYZ! pppp!", []))
  expect next([hopeful, hopeful, hopeless, hopeless], none) == :go_back(2)
}

// Checks the hint here, and after every run of words from here. The last `wasted` of the `earlier`
// houses have no way out.
fn expect_good_hints(earlier: [House], wasted: Int, now: Twins) {
  if now.model.is_won() { return }
  houses = earlier + [now.house]
  fewest = now.model.fewest_words()
  hint = next(houses, none)
  if fewest is some(words) {
    :first_letter(line) = hint else panic("there's a way out, and the hint doesn't start one")
    expect now.after(line).model.fewest_words() == words - 1
  } else {
    expect hint == :go_back(wasted + 1)
  }

  for line in now.words() {
    expect_good_hints(houses, if fewest is none { wasted + 1 } else { 0 }, now.after(line))
  }
}

test "wherever a player can get to, a hint starts a shortest way out, or undoes just enough" {
  set_time_limit(5m)
  level = levels.all[each(0..levels.all.size)]
  expect_good_hints([], 0, Twins(level.sketch, level.gravity))
}

test "a hint gives the first letter, and then the word" with test_tabs {
  player = start_in(house_number(2))
  player.tab.click("Hint")
  wait(400ms)
  expect player.prompt() == "Start at the green R. Ask again for the whole word."
  expect player.shown_row(3) == "....ooo.."
  player.press("h")
  wait(400ms)
  expect player.prompt() == "Read RATS, going to the left."
  expect player.shown_row(3) == "........."
}

test "a hint says how far to go back, and is dropped when the house changes" with test_tabs {
  player = start_in(house_number(2))
  player.tab.click("Hint")
  player.drag((4, 3), (7, 3))
  player.tab.click("Hint")
  expect player.prompt() == "There's no way out from here. Undo 1 word."
  player.tab.click("Undo")
  expect player.prompt() == "Drag along a word, or tap its first and last letters."
  player.drag((7, 3), (4, 3))
  player.press("h")
  expect player.tab.is_disabled("Hint") and player.prompt() == "Out in 1 word, and still asleep."
}

test "holding H gives only the first letter, and a second press gives the word" with test_tabs {
  player = start_in(house_number(3))
  player.tab.key_down("h")
  for _repeat in 0..3 { player.tab.key_repeat("h") }
  expect player.prompt() == "Start at the green L. Ask again for the whole word."
  player.tab.key_up("h")
  player.press("h")
  expect player.prompt() == "Read LEMON, going to the right."
}

test "a press is one hint, whichever key asks for it and however long it's held" with test_tabs {
  set_time_limit(120s)
  player = start_in(house_number(3))
  shortcuts = commands.filter(command => command.id == :hint).map(command => "{command.keys}")
  for key in shortcuts + ["enter", "space"] {
    for repeats in [0, 1, 2, 7] {
      player.press("r")
      player.tab.focus("Hint")
      for hint in [
        "Start at the green L. Ask again for the whole word.",
        "Read LEMON, going to the right.",
      ] {
        player.tab.key_down(key)
        for _repeat in 0..repeats { player.tab.key_repeat(key) }
        player.tab.key_up(key)
        expect player.prompt() == hint
      }
    }
  }
}

test "in Mansion 7, a hint undoes a first word that leaves no way out" with test_tabs {
  player = start_in(:new(:mansion, 7))
  level = player.id.level()
  start = Twins(level.sketch, level.gravity)
  line = start.words().first_where(first => start.after(first).model.fewest_words() is none)
  player.read(line else panic("some first word leaves no way out"))
  player.tab.click("Hint")
  expect player.prompt() == "There's no way out from here. Undo 1 word."
}
