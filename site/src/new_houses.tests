import test_tabs { css }
import ./helpers { Player, looking_into, start, start_in, store_progress }

with test_tabs

fn press_size(player: Player, id: HouseId) -> Player {
  :new(size, _) = id else panic("only new houses have a size")
  player.tab.click("Houses")
  player.tab.click(size.title)
  expect player.title() == id.title()
  looking_into(player.tab, id)
}

test "the Cottage button opens Cottage 1, and solving it counts apart from the fourteen" {
  set_time_limit(120s)
  player = press_size(start(), :new(:cottage, 1))
  expect player.tab.count(css(".compass li")) == 3 and player.tab.address() == "/?house=cottage-1"
  expect player.tab.is_visible("It can be done in 3 words")
  player.follow_hints()
  expect player.prompt() == "Out in 3 words, and still asleep."
  player.tab.click("Next house")
  expect player.title() == "Cottage 2"
  listing = player.listing()
  expect listing.summary == "You've solved 0 of 14."
  expect listing.tallies == [
    "3 rooms. 1 solved, 1 with a star.",
    "4 rooms. 0 solved, 0 with a star.",
    "5 rooms. 0 solved, 0 with a star.",
  ]
}

test "a size's button opens its lowest number that's unsolved" {
  set_time_limit(120s)
  player = start().open(:new(:cottage, 2))
  player.follow_hints()
  press_size(player, :new(:cottage, 1)).follow_hints()
  _ = press_size(player, :new(:cottage, 3))
}

test "a win over the par has no star, and a size that's all solved has only its field" {
  set_time_limit(120s)
  player = start()
  villas =
    HouseSize.villa.houses().map(id => (id.title(), if id == :new(:villa, 9) { 4 } else { 5 }))
  store_progress(player.tab, villas + [("Mansion 1", 6)])
  expect player.listing().tallies == [
    "3 rooms. 0 solved, 0 with a star.",
    "4 rooms. 365 solved, 1 with a star.",
    "5 rooms. 1 solved, 0 with a star.",
  ]

  _ = press_size(player, :new(:mansion, 2))
  player.tab.click("Houses")
  expect player.tab.is_disabled("Villa")
  player.tab.type("Villa number", " 365 ")
  player.tab.click("Open this villa")
  expect player.title() == "Villa 365"
}

test "anything but a number from 1 to 365 is refused, and the open house stays" {
  set_time_limit(120s)
  player = start_in(:new(:villa, 12))
  player.tab.click("Houses")
  for typed in ["0", "366", "2.5", "ten", ""] {
    player.tab.type("Mansion number", typed)
    expect player.tab.count(css(".size [role=alert]")) == 0
    player.tab.click("Open this mansion")
    expect player.tab.texts(css(".size [role=alert]")) == ["Choose a number from 1 to 365."]
    expect player.title() == "Villa 12"
  }
}
