import test_tabs { css }
import ./helpers { start_in }

with test_tabs

test "a new house shows its title, its par and then its best, and leads to the next number" {
  set_time_limit(120s)
  player = start_in(:new(:villa, 12))
  expect player.title() == "Villa 12" and player.tab.is_visible("It can be done in 4 words")
  expect player.tab.texts(css(".note")) == ["Get the cat to the red door."]
  player.follow_hints()
  expect player.prompt() == "Out in 4 words, and still asleep."
  expect player.tab.texts(css(".note")) == ["★ Your best is 4 words."]
  player.tab.click("Next house")
  player.tab.reload()
  expect player.title() == "Villa 13" and player.words_read().is_empty()
  expect player.tab.texts(css(".note")) == ["Get the cat to the red door."]
}
