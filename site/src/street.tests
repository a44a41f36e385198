import test_tabs
import ./helpers { house_number, start_in }

with test_tabs

test "picking the house that's half played keeps its words" {
  player = start_in(house_number(3))
  player.drag((3, 2), (7, 2))
  expect player.open(player.id).words_read() == ["LEMON →"]
}

test "Houses lists the half-played houses, and each keeps its own words" {
  set_time_limit(120s)
  var player = start_in(:new(:villa, 12))
  expect player.listing().half_played.is_empty()
  player.read(player.way_out()[0])
  listed = player.words_read()
  player = player.open(:new(:mansion, 12))
  expect listed.size == 1 and player.words_read().is_empty()
  player = player.open(house_number(3))
  player.drag((3, 2), (7, 2))
  expect player.listing().half_played == ["Villa 12", "3. The Door in the Ceiling"]
  player.tab.click("Houses")
  player.tab.click("Villa 12")
  player.tab.reload()
  expect player.title() == "Villa 12" and player.words_read() == listed
  player.tab.click("Undo")
  expect player.words_read().is_empty()
    and player.listing().half_played == ["3. The Door in the Ceiling"]
  expect player.open(house_number(3)).words_read() == ["LEMON →"]
}
