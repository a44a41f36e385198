import test_tabs { css }
import ./helpers { start }

test "the word list can be searched, and typing there sets off no shortcut" with test_tabs {
  player = start()
  player.drag((2, 7), (4, 7))
  tab = player.tab
  tab.click("Rules")
  expect tab.texts(css(".matches"))[0].words().list().size == most_shown
  tab.type("Look in the word list", " purr")
  expect tab.texts(css(".tally, .matches")) == ["3 words", "PURR PURRED PURRS"]
  tab.type("Look in the word list", "zzz")
  expect tab.texts(css(".tally")) == ["No word on the list starts that way."]
  tab.click("Close")
  expect player.words_read() == ["CAT →"]
}
