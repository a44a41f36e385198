import test_tabs { open_blank_tab, open_tab }
import ../helpers {
  house_number, lemon_kept, looking_into, read_lemon, read_loops, read_tap, start, start_in,
  store_progress,
}

with test_tabs

test "scores, the fourteen's words and the new houses' words are saved as just these texts" {
  set_time_limit(120s)
  player = start()
  player.drag((2, 7), (4, 7))
  read_tap(player.open(house_number(6)))
  player.open(:new(:villa, 12)).drag((1, 5), (4, 5))
  expect player.tab.stored_keys(:local).sorted() == ["new-words", "progress", "words"]
  expect player.tab.stored(:local, "progress")
    == `{"fewest_words":{"Catnap":1},"last_opened":"Villa 12"}`
  expect player.tab.stored(:local, "words")
    == `{"title":"Back Stairs","words":[{"word":"TAP","column":6,"row":4,"direction":"down"}]}`
  expect player.tab.stored(:local, "new-words")
    == `{"title":"Villa 12","words":[{"word":"MOTH","column":1,"row":5,"direction":"right"}]}`
}

test "saved scores and the sound setting open when no words are saved" {
  tab = open_blank_tab()
  store_progress(tab, [("Catnap", 1)], last_opened: "Back Stairs")
  tab.store(:local, "sound", "false")
  tab.visit("/")
  player = looking_into(tab, house_number(6))
  read_tap(player)
  player.reload()
  expect player.words_read() == ["TAP ↓"] and player.listing().standing(1) == "★ Out in 1"
  expect tab.attribute("Sound", "aria-pressed") == "false"
}

test "a new house's words come back after a reload, whatever is saved over the fourteen's" {
  set_time_limit(120s)
  player = start_in(:new(:villa, 12))
  player.read(player.way_out()[0])
  listed = player.words_read()
  player.tab.store(:local, "words", lemon_kept)
  player.reload()
  expect listed.size == 1 and player.words_read() == listed
  player.tab.click("Undo")
  player.reload()
  expect player.words_read().is_empty() and player.open(house_number(3)).words_read() == ["LEMON →"]
}

test "two tabs keep each other's words, and a key that does nothing erases none" {
  set_time_limit(120s)
  first = start_in(house_number(6))
  second = looking_into(open_tab("/"), house_number(6))
  read_tap(second)
  first.press("z r")
  ceiling = first.open(house_number(3))
  read_lemon(ceiling)
  read_loops(second)
  expect ceiling.open(house_number(6)).words_read() == ["TAP ↓", "LOOPS ←"]
  expect second.open(house_number(3)).words_read() == ["LEMON →"]
}

test "two tabs in different new houses keep each other's words and scores" {
  set_time_limit(5m)
  first = start_in(:new(:villa, 1))
  second = looking_into(open_tab("/"), house_number(1)).open(:new(:cottage, 1))
  first.read(first.way_out()[0])
  second.follow_hints()
  mansion = second.open(:new(:mansion, 1))
  mansion.read(mansion.way_out()[0])
  first.read(first.way_out()[1])
  listing = first.listing()
  expect listing.half_played == ["Villa 1", "Mansion 1"]
  expect listing.tallies[0] == "3 rooms. 1 solved, 1 with a star."
  expect mansion.open(:new(:villa, 1)).words_read().size == 2
}

test "a house opens with words that another tab saved while this one was asleep" {
  player = start_in(house_number(6))
  player.tab.store(:local, "words", lemon_kept, is_heard: false)
  expect player.open(house_number(3)).words_read() == ["LEMON →"]
}
