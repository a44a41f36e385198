import test_tabs { css, open_blank_tab, open_tab }
import ./helpers { house_number, looking_into, start, start_in, store_progress }
import ./levels

with test_tabs

test "a win and the house that's open are remembered after a reload" {
  player = start()
  player.drag((2, 7), (4, 7))
  player.open(house_number(7)).tab.reload()
  expect player.tab.texts(css(".story h2")) == ["Round and Round"]
  expect player.tab.count(css(".words-read .blank")) == 3
  listing = player.listing()
  expect listing.standings[..3] == ["★ Out in 1", "1 word", "2 words"]
  expect listing.summary == "You've solved 1 of 14."
}

test "a win in one tab keeps what another tab has saved, and a better score replaces a worse" {
  player = start()
  store_progress(player.tab, [("Catnap", 2), ("Either Way", 3)])
  player.drag((2, 7), (4, 7))
  expect player.listing().standings[..2] == ["★ Out in 1", "Out in 3"]
}

test "a win in more words doesn't replace a better score" {
  player = start_in(house_number(5))
  store_progress(player.tab, [("On the Threshold", 2)], last_opened: "On the Threshold")
  player.drag((5, 3), (3, 3))
  player.drag((3, 3), (5, 3))
  player.drag((4, 3), (4, 5))
  expect player.prompt() == "Out in 3 words, and still asleep."
  expect player.listing().standing(5) == "★ Out in 2"
}

test "progress that makes no sense is ignored" {
  tab = open_blank_tab()
  tab.store(:local, "progress", each("meow", `{"last_opened":"The Doghouse"}`))
  tab.visit("/")
  expect tab.texts(css(".story h2")) == ["Catnap"]
}

test "picking the house that's half played keeps its words" {
  player = start_in(house_number(3))
  player.drag((3, 2), (7, 2))
  expect player.open(player.id).words_read() == ["LEMON →"]
}

test "a score that's been damaged to nothing doesn't mark a house as solved" {
  player = start()
  store_progress(player.tab, [("Catnap", 0)])
  expect player.listing().standing(1) == "1 word"
}

test "no house shows a score that it can't be done in, and a real win replaces one" {
  set_time_limit(120s)
  player = start()
  for over_par in [1, 0, -9, -1] {
    store_progress(player.tab, levels.all.map(level => (level.title, level.par + over_par)))
    listing = player.listing()
    solved = if over_par < 0 { 0 } else { levels.all.size }
    expect listing.standings.count(standing => standing.contains("Out in")) == solved
    expect listing.summary == "You've solved {solved} of 14."
  }

  player.drag((2, 7), (4, 7))
  expect player.listing().standings[..2] == ["★ Out in 1", "1 word"]
}

test "one damaged score costs no other house its best, even after the next save" {
  set_time_limit(5m)
  tab = open_blank_tab()
  scores = `{"fewest_words":{"Catnap":1,"Back Stairs":?,"Villa 12":4},"last_opened":"Catnap"}`
  tab.store(:local, "progress", scores.replace("?", each(`"x"`, "null", "2.5", "[]")))
  tab.visit("/?house=3")
  player = looking_into(tab, house_number(3))
  for solved in [1, 2] {
    listing = player.listing()
    expect listing.summary == "You've solved {solved} of 14."
    expect listing.standing(1) == "★ Out in 1"
    expect listing.tallies[1] == "4 rooms. 1 solved, 1 with a star."
    if solved == 1 { player.follow_hints() }
    player.reload()
  }
}
