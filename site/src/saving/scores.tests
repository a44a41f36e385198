import json
import random { Rng }
import test_tabs { css, open_blank_tab }
import ../helpers { house_number, looking_into, start, start_in, store_progress }
import ../levels

with test_tabs

test "a win and the house that's open are remembered after a reload" {
  player = start()
  player.drag((2, 7), (4, 7))
  player.open(house_number(7)).tab.reload()
  expect player.tab.texts(css(".story h2")) == ["Round and Round"]
  expect player.tab.count(css(".words-read .blank")) == 3
  listing = player.listing()
  expect listing.standings[..3] == ["★ Out in 1", "1 word", "2 words"]
  expect listing.summary == "You've solved 1 of 14."
}

test "a win in one tab keeps what another tab has saved, and a better score replaces a worse" {
  player = start()
  store_progress(player.tab, [("Catnap", 2), ("Either Way", 3)])
  player.drag((2, 7), (4, 7))
  expect player.listing().standings[..2] == ["★ Out in 1", "Out in 3"]
}

test "a win in more words doesn't replace a better score" {
  player = start_in(house_number(5))
  store_progress(player.tab, [("On the Threshold", 2)], last_opened: "On the Threshold")
  player.drag((5, 3), (3, 3))
  player.drag((3, 3), (5, 3))
  player.drag((4, 3), (4, 5))
  expect player.prompt() == "Out in 3 words, and still asleep."
  expect player.listing().standing(5) == "★ Out in 2"
}

test "a best goes by the house's title, so it counts whatever letters the house has now" {
  set_time_limit(120s)
  tab = start_in(:new(:villa, 12)).tab
  store_progress(tab, [("Villa 33", 4)])
  tab.visit("/?house=villa-33&words=get-2-5-down.lob-8-6-up.sis-2-6-right")
  player = looking_into(tab, :new(:villa, 33))
  expect tab.texts(css(".note")) == ["★ Your best is 4 words."]
  player.press("r")
  player.follow_hints()
  expect player.prompt() == "Out in 4 words, and still asleep."
}

test "a best that's over the par has no star, and one that's under it is ignored" {
  player = start_in(:new(:villa, 12))
  (words, note) = each((5, "Your best is 5 words."), (3, "Get the cat to the red door."))
  store_progress(player.tab, [("Villa 12", words)])
  expect player.tab.texts(css(".note")) == [note]
}

test "no house shows a score that it can't be done in, and a real win replaces one" {
  set_time_limit(120s)
  player = start()
  for over_par in [1, 0, -9, -1] {
    store_progress(player.tab, levels.all.map(level => (level.title, level.par + over_par)))
    listing = player.listing()
    solved = if over_par < 0 { 0 } else { levels.all.size }
    expect listing.standings.count(standing => standing.contains("Out in")) == solved
    expect listing.summary == "You've solved {solved} of 14."
  }

  player.drag((2, 7), (4, 7))
  expect player.listing().standings[..2] == ["★ Out in 1", "1 word"]
}

test "progress that makes no sense is ignored" {
  tab = open_blank_tab()
  tab.store(:local, "progress", each("meow", `{"last_opened":"The Doghouse"}`))
  tab.visit("/")
  expect tab.texts(css(".story h2")) == ["Catnap"]
}

test "one damaged score costs no other house its best, even after the next save" {
  set_time_limit(5m)
  tab = open_blank_tab()
  scores = `{"fewest_words":{"Catnap":1,"Back Stairs":?,"Villa 12":4},"last_opened":"Catnap"}`
  tab.store(:local, "progress", scores.replace("?", each(`"x"`, "null", "2.5", "[]")))
  tab.visit("/?house=3")
  player = looking_into(tab, house_number(3))
  for solved in [1, 2] {
    listing = player.listing()
    expect listing.summary == "You've solved {solved} of 14."
    expect listing.standing(1) == "★ Out in 1"
    expect listing.tallies[1] == "4 rooms. 1 solved, 1 with a star."
    if solved == 1 { player.follow_hints() }
    player.reload()
  }
}

test "a new house's win, and damage to that score, cost the fourteen no score or word" {
  set_time_limit(120s)
  tab = open_blank_tab()
  store_progress(tab, [("The Door in the Ceiling", 2)], last_opened: "Back Stairs")
  tab.store(
    :local,
    "words",
    `{"title":"Back Stairs","words":[{"word":"TAP","column":6,"row":4,"direction":"down"}]}`,
  )
  tab.visit("/")
  player = looking_into(tab, house_number(6))
  expect player.title() == "Back Stairs" and player.words_read() == ["TAP ↓"]
  player.open(:new(:cottage, 1)).follow_hints()
  expect player.listing().tallies[0] == "3 rooms. 1 solved, 1 with a star."
  saved = tab.stored(:local, "progress") else panic("the win was saved")
  tab.store(:local, "progress", saved.replace(`"Cottage 1":3`, `"Cottage 1":2`))
  tab.reload()
  expect player.listing().tallies[0] == "3 rooms. 0 solved, 0 with a star."
  expect player.open(house_number(6)).words_read() == ["TAP ↓"]
  expect player.listing().standing(3) == "★ Out in 2"
}

// Each is put where a score or the last house's title should be. Some aren't JSON.
fn damage(edit rng: Rng) -> Text {
  kinds: List<Text> = [
    `"x"`,
    `"5"`,
    "null",
    "true",
    "5.5",
    "1e999",
    "9".repeat(30),
    "[]",
    "[5,6]",
    `"\ud800"`,
    `"a,b:c}"`,
    `{"a":5}`,
    "[".repeat(200) + "]".repeat(200),
    "",
    "x",
    "5x",
    "NaN",
    "[",
    "\{",
    "}",
    `"`,
  ]
  kinds[rng.below(kinds.size)]
}

test "however some of the saved values are damaged, each of the others still counts" {
  set_time_limit(5m)
  var rng = random.new(1)
  player = start()
  for _case in 0..30 {
    var entries = List<Text>(), expected = List<Text>()
    for level in levels.all {
      is_damaged = rng.chance(0.1)
      score = level.par + rng.between(1, 9)
      entries.push("\"{level.title}\":{if is_damaged { damage(edit rng) } else { "{score}" }}")
      expected.push(
        if is_damaged { level.par.with_noun("word", "words") } else { "Out in {score}" }
      )
    }

    last = if rng.chance(0.3) { damage(edit rng) } else { `"Catnap"` }
    player.tab.store(
      :local,
      "progress",
      "\{\"fewest_words\":\{{entries.join(",")}},\"last_opened\":{last}}",
    )
    expect player.listing().standings == expected
  }
}

test "every house's score is saved from a damaged text, and so is the last house opened" {
  fewest_words = Map.of(catalog.by_title.values(), id => (id.title(), id.par()))
  whole = Progress { fewest_words, last_opened: "Villa 12" }
  expect read_progress(json.encode(whole).replace(`"Catnap":1`, `"Catnap":1,"Nowhere":x`)) == whole
}

test "a text that's cut short keeps the scores before the cut, and invents none" {
  text = `{"fewest_words":{"Catnap":1,"Villa 12":4},"last_opened":"Villa 12"}`
  kept = text.first_bytes(each(0..text.size))
  found = read_progress(kept)?.fewest_words else panic("any text can be read")
  expect found.map((title, words) => "{title} {words}")
    == if kept.contains(":4") {
      ["Catnap 1", "Villa 12 4"]
    } else if kept.contains(":1") {
      ["Catnap 1"]
    } else {
      []
    }
}

test "a damaged score that names another house neither earns nor spoils that one's best" {
  inner = each(`{"Villa 1":4}`, `{"a":1,"Catnap":0}`, `{"a":1,"Catnap":9}`)
  text = `{"fewest_words":{"Catnap":1,"Back Stairs":?}}`.replace("?", inner)
  expect read_progress(text) == read_progress(`{"fewest_words":{"Catnap":1}}`)
}
