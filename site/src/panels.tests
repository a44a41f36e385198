import test_tabs { css }
import ./helpers { looking_into, start_in, store_progress }

with test_tabs

test "a new house shows its title, its par and then its best, and leads to the next number" {
  set_time_limit(120s)
  player = start_in(:new(:villa, 12))
  expect player.title() == "Villa 12" and player.tab.is_visible("It can be done in 4 words")
  expect player.tab.texts(css(".note")) == ["Get the cat to the red door."]
  player.follow_hints()
  expect player.prompt() == "Out in 4 words, and still asleep."
  expect player.tab.texts(css(".note")) == ["★ Your best is 4 words."]
  player.tab.click("Next house")
  player.tab.reload()
  expect player.title() == "Villa 13" and player.words_read().is_empty()
  expect player.tab.texts(css(".note")) == ["Get the cat to the red door."]
}

test "a best that's over the par has no star, and one that's under it is ignored" {
  player = start_in(:new(:villa, 12))
  (words, note) = each((5, "Your best is 5 words."), (3, "Get the cat to the red door."))
  store_progress(player.tab, [("Villa 12", words)])
  expect player.tab.texts(css(".note")) == [note]
}

test "a best from before a house was mended still counts, and its old link opens" {
  set_time_limit(120s)
  tab = start_in(:new(:villa, 12)).tab
  store_progress(tab, [("Villa 33", 4)])
  tab.visit("/?house=villa-33&words=get-2-5-down.lob-8-6-up.sis-2-6-right")
  player = looking_into(tab, :new(:villa, 33))
  expect tab.texts(css(".note")) == ["★ Your best is 4 words."]
  player.press("r")
  player.follow_hints()
  expect player.prompt() == "Out in 4 words, and still asleep."
}
