import json
import test_tabs { css, open_blank_tab }
import ./helpers { Player, looking_at, looking_into, start, start_in }

with test_tabs

fn press_size(player: Player, id: HouseId) -> Player {
  :new(size, _) = id else panic("only new houses have a size")
  player.tab.click("Houses")
  player.tab.click(size.title)
  expect player.title() == id.title()
  looking_into(player.tab, id)
}

// What the list of houses says of the cottages, the villas and the mansions.
fn tallies(player: Player) -> List<Text> {
  player.tab.click("Houses")
  shown = player.tab.texts(css(".size .tally")).map(text => "{text.cut_text(". ").1 else ""}")
  player.tab.click("Close")
  shown
}

const none_solved = "0 solved, 0 with a star."

test "the Cottage button opens Cottage 1, and solving it counts apart from the fourteen" {
  set_time_limit(120s)
  player = press_size(start(), :new(:cottage, 1))
  expect player.tab.count(css(".compass li")) == 3
  expect player.tab.is_visible("It can be done in 3 words")
  player.follow_hints()
  expect player.prompt() == "Out in 3 words, and still asleep."
  player.tab.click("Next house")
  expect player.title() == "Cottage 2"
  expect tallies(player) == ["1 solved, 1 with a star.", none_solved, none_solved]
  player.tab.click("Houses")
  expect player.tab.has_text(css("dialog"), "You've solved 0 of 14.")
}

test "a size's button opens its lowest number that's unsolved" {
  set_time_limit(120s)
  player = start().open_number(:cottage, 2)
  player.follow_hints()
  press_size(player, :new(:cottage, 1)).follow_hints()
  _ = press_size(player, :new(:cottage, 3))
}

test "a win over the par has no star, and a size that's all solved has only its field" {
  player = start()
  var scores = Map.of(HouseSize.villa.houses(), id => (id.title(), 5))
  scores["Villa 9"] = 4
  scores["Mansion 1"] = 6
  player.tab.store(:local, "progress", "\{\"fewest_words\":{json.encode(scores)}}")
  expect tallies(player) == [none_solved, "365 solved, 1 with a star.", "1 solved, 0 with a star."]
  _ = press_size(player, :new(:mansion, 2))
  player.tab.click("Houses")
  expect player.tab.is_disabled("Villa")
  player.tab.type("Villa number", " 365 ")
  player.tab.click("Open this villa")
  expect player.title() == "Villa 365"
}

test "anything but a number from 1 to 365 is refused, and the open house stays" {
  set_time_limit(120s)
  player = start_in(:new(:villa, 12))
  player.tab.click("Houses")
  for typed in ["0", "366", "2.5", "ten", ""] {
    player.tab.type("Mansion number", typed)
    expect player.tab.count(css(".size [role=alert]")) == 0
    player.tab.click("Open this mansion")
    expect player.tab.texts(css(".size [role=alert]")) == ["Choose a number from 1 to 365."]
    expect player.title() == "Villa 12"
  }
}

test "what the old page saved opens, and outlasts a new house's win and its damaged score" {
  set_time_limit(120s)
  tab = open_blank_tab()
  tab.store(
    :local,
    "progress",
    `{"fewest_words":{"The Door in the Ceiling":2},"last_opened":"Back Stairs"}`,
  )
  tab.store(
    :local,
    "words",
    `{"title":"Back Stairs","words":[{"word":"TAP","column":6,"row":4,"direction":"down"}]}`,
  )
  tab.visit("/")
  player = looking_at(tab, 5)
  expect player.title() == "Back Stairs" and player.words_read() == ["TAP ↓"]
  press_size(player, :new(:cottage, 1)).follow_hints()
  expect tallies(player)[0] == "1 solved, 1 with a star."
  saved = tab.stored(:local, "progress") else panic("the win was saved")
  tab.store(:local, "progress", saved.replace(`"Cottage 1":3`, `"Cottage 1":2`))
  tab.reload()
  expect tallies(player)[0] == none_solved
  expect player.open_house(5).words_read() == ["TAP ↓"]
  tab.click("Houses")
  expect tab.texts(css(".street small"))[2] == "★ Out in 2"
}
