import json
import test_tabs { css, open_tab }
import ./helpers { Player, house_number, looking_into, start, start_in, store_progress }
import ./rules/resuming { words_of }
import ./rules/turn { play, readable_lines }

with test_tabs

fn press_size(player: Player, id: HouseId) -> Player {
  :new(size, _) = id else panic("only new houses have a size")
  player.tab.click("Houses")
  player.tab.click(size.title)
  expect player.title() == id.title()
  looking_into(player.tab, id)
}

test "the Cottage button opens Cottage 1, and solving it counts apart from the fourteen" {
  set_time_limit(120s)
  player = press_size(start(), :new(:cottage, 1))
  expect player.tab.count(css(".compass li")) == 3 and player.tab.address() == "/?house=cottage-1"
  expect player.tab.is_visible("It can be done in 3 words")
  player.follow_hints()
  expect player.prompt() == "Out in 3 words, and still asleep."
  player.tab.click("Next house")
  expect player.title() == "Cottage 2"
  listing = player.listing()
  expect listing.summary == "You've solved 0 of 14."
  expect listing.tallies == [
    "3 rooms. 1 solved, 1 with a star.",
    "4 rooms. 0 solved, 0 with a star.",
    "5 rooms. 0 solved, 0 with a star.",
  ]
}

test "a size's button opens its lowest number that's unsolved" {
  set_time_limit(120s)
  player = start().open(:new(:cottage, 2))
  player.follow_hints()
  press_size(player, :new(:cottage, 1)).follow_hints()
  _ = press_size(player, :new(:cottage, 3))
}

test "a win over the par has no star, and a size that's all solved has only its field" {
  set_time_limit(120s)
  player = start()
  villas =
    HouseSize.villa.houses().map(id => (id.title(), if id == :new(:villa, 9) { 4 } else { 5 }))
  store_progress(player.tab, villas + [("Mansion 1", 6)])
  expect player.listing().tallies == [
    "3 rooms. 0 solved, 0 with a star.",
    "4 rooms. 365 solved, 1 with a star.",
    "5 rooms. 1 solved, 0 with a star.",
  ]

  _ = press_size(player, :new(:mansion, 2))
  player.tab.click("Houses")
  expect player.tab.is_disabled("Villa")
  player.tab.type("Villa number", " 365 ")
  player.tab.click("Open this villa")
  expect player.title() == "Villa 365"
}

test "anything but a number from 1 to 365 is refused, and the open house stays" {
  set_time_limit(120s)
  player = start_in(:new(:villa, 12))
  player.tab.click("Houses")
  for typed in ["0", "366", "2.5", "ten", ""] {
    player.tab.type("Mansion number", typed)
    expect player.tab.count(css(".size [role=alert]")) == 0
    player.tab.click("Open this mansion")
    expect player.tab.texts(css(".size [role=alert]")) == ["Choose a number from 1 to 365."]
    expect player.title() == "Villa 12"
  }
}

test "Houses lists the half-played houses, and each keeps its own words" {
  set_time_limit(120s)
  var player = start_in(:new(:villa, 12))
  expect player.listing().half_played.is_empty()
  player.read(player.way_out()[0])
  listed = player.words_read()
  player = player.open(:new(:mansion, 12))
  expect listed.size == 1 and player.words_read().is_empty()
  player = player.open(house_number(3))
  player.drag((3, 2), (7, 2))
  expect player.listing().half_played == ["Villa 12", "3. The Door in the Ceiling"]
  player.tab.click("Houses")
  player.tab.click("Villa 12")
  player.tab.reload()
  expect player.title() == "Villa 12" and player.words_read() == listed
  player.tab.click("Undo")
  expect player.words_read().is_empty()
    and player.listing().half_played == ["3. The Door in the Ceiling"]
  expect player.open(house_number(3)).words_read() == ["LEMON →"]
}

// What's saved for a house in which a first word has been read.
fn line_for(id: HouseId) -> Text {
  house = id.level().house()
  words = words_of([play(house, readable_lines(house)[0]) catch _ { panic("it was readable") }])
  "\{\"title\":\"{id.title()}\",\"words\":{json.encode(words)}}"
}

test "a house whose words are damaged, or another house's, isn't half played, and the rest are" {
  set_time_limit(120s)
  player = start()
  lines = [
    line_for(:new(:mansion, 3)),
    line_for(:new(:villa, 1)).first_bytes(40),
    line_for(:new(:villa, 2)).replace("Villa 2", "Villa 3"),
    line_for(:new(:villa, 365)).replace("Villa 365", "Villa 366"),
    line_for(:new(:cottage, 10)),
    line_for(:new(:cottage, 9)),
  ]

  stale = line_for(house_number(3)).replace("The Door in the Ceiling", "Catnap")
  player.tab.store(:local, "new-words", lines.join("\n"), is_heard: false)
  player.tab.store(:local, "words", stale, is_heard: false)
  expect player.listing().half_played == ["Cottage 9", "Cottage 10", "Mansion 3"]
}

test "with every new house half played, all are listed, and winning one changes no other" {
  set_time_limit(5m)
  lines = HouseSize.all.flat_map(size => size.houses()).map(id => line_for(id))
  var player = start()
  player.tab.store(:local, "new-words", lines.join("\n"))
  expect player.listing().half_played.size == 3 * 365
  player = player.open(:new(:cottage, 1))
  player.tab.click("Undo")
  player.follow_hints()
  expect player.tab.stored(:local, "new-words") == lines[1..].join("\n")
}

test "two tabs in different new houses keep each other's words and scores" {
  set_time_limit(5m)
  first = start_in(:new(:villa, 1))
  second = looking_into(open_tab("/"), house_number(1)).open(:new(:cottage, 1))
  first.read(first.way_out()[0])
  second.follow_hints()
  mansion = second.open(:new(:mansion, 1))
  mansion.read(mansion.way_out()[0])
  first.read(first.way_out()[1])
  listing = first.listing()
  expect listing.half_played == ["Villa 1", "Mansion 1"]
  expect listing.tallies[0] == "3 rooms. 1 solved, 1 with a star."
  expect mansion.open(:new(:villa, 1)).words_read().size == 2
}

test "if the device is full, the page says so, and keeps a new house's words until it's closed" {
  set_time_limit(120s)
  player = start_in(:new(:villa, 12))
  player.tab.set_storage_full(true)
  player.read(player.way_out()[0])
  expect player.tab.is_visible("Your changes couldn't be saved on this device.")
  player.tab.click("Dismiss")
  expect player.open(house_number(3)).listing().half_played == ["Villa 12"]
  expect player.open(:new(:villa, 12)).words_read().size == 1
}
