import json
import random
import test_tabs { becomes_true, open_tab }
import ../catalog { HouseId }
import ../helpers {
  Player, house_number, looking_into, read_lemon, read_loops, read_tap, start, start_in,
  store_progress,
}
import ./kept_words { from_lines, words_in }
import ./scores { Progress }

with test_tabs

const not_saved = "Your changes couldn't be saved on this device."

// Does this with the device full, dismisses the notice, and makes room again.
fn while_full(player: Player, steps: fn()) {
  player.tab.set_storage_full(true)
  steps()
  expect player.tab.is_visible(not_saved)
  player.tab.click("Dismiss")
  player.tab.set_storage_full(false)
}

test "if the device is full, the page says so, and keeps the words until it's closed" {
  set_time_limit(120s)
  var player = start_in(house_number(6))
  player.tab.set_storage_full(true)
  read_tap(player)
  expect player.tab.is_visible(not_saved)
  player.tab.click("Dismiss")
  player = player.open(house_number(3))
  read_lemon(player)
  expect player.open(house_number(6)).words_read() == ["TAP ↓"]
}

test "if the device is full, the page says so, and keeps a new house's words until it's closed" {
  set_time_limit(120s)
  player = start_in(:new(:villa, 12))
  player.tab.set_storage_full(true)
  player.read(player.way_out()[0])
  expect player.tab.is_visible(not_saved)
  player.tab.click("Dismiss")
  expect player.open(house_number(3)).listing().half_played == ["Villa 12"]
  expect player.open(:new(:villa, 12)).words_read().size == 1
}

test "if there's still no room after the notice is dismissed, the next word brings it back" {
  set_time_limit(120s)
  player = start_in(house_number(6))
  while_full(player, () => read_tap(player))
  while_full(player, () => read_loops(player))
}

test "a word brings back a notice that was dismissed, a visit doesn't, and both words are saved" {
  set_time_limit(120s)
  var player = start_in(house_number(6))
  player.tab.set_storage_full(true)
  read_tap(player)
  player.tab.click("Dismiss")
  player = player.open(house_number(3))
  expect not player.tab.is_visible(not_saved)
  while_full(player, () => read_lemon(player))
  player.open(house_number(1)).reload()
  expect player.open(house_number(6)).words_read() == ["TAP ↓"]
  expect player.open(house_number(3)).words_read() == ["LEMON →"]
}

test "a visit that can't be saved brings the notice only if nothing else is waiting" {
  set_time_limit(120s)
  player = start()
  while_full(player, () => _ = player.open(house_number(6)))
  player.tab.set_storage_full(true)
  expect not player.open(house_number(3)).tab.is_visible(not_saved)
}

test "a win is kept once there's room, though a save failed and another tab has opened since" {
  set_time_limit(120s)
  var player = start()
  while_full(player, () => player.drag((2, 7), (4, 7)))
  looking_into(open_tab("/?house=6"), house_number(6)).tab.close()
  player = player.open(house_number(3))
  read_lemon(player)
  player.drag((7, 4), (7, 1))
  player.reload()
  expect player.listing().standings[..3] == ["★ Out in 1", "1 word", "★ Out in 2"]
}

test "a word is kept once there's room, and so are the words that another tab has saved since" {
  set_time_limit(120s)
  player = start_in(house_number(6))
  while_full(player, () => read_tap(player))
  read_lemon(looking_into(open_tab("/?house=3"), house_number(3)))
  read_loops(player)
  player.reload()
  expect player.words_read() == ["TAP ↓", "LOOPS ←"]
  expect player.open(house_number(3)).words_read() == ["LEMON →"]
}

test "words that weren't saved go with the next save, unless another tab has changed that house" {
  set_time_limit(120s)
  (player, other) =
    (start_in(house_number(6)), looking_into(open_tab("/?house=6"), house_number(6)))
  while_full(player, () => {
    read_tap(player)
    read_lemon(player.open(house_number(3)))
  })

  // This leaves house 6 as it was before TAP, but it's the later change.
  other.drag((2, 6), (4, 6))
  other.press("z")
  player.open(house_number(1)).reload()
  expect player.open(house_number(3)).words_read() == ["LEMON →"]
  expect player.open(house_number(6)).words_read().is_empty()
}

test "a win that wasn't saved counts in its tab, and the notice goes once it's saved" {
  set_time_limit(120s)
  player = start()
  player.tab.set_storage_full(true)
  player.drag((2, 7), (4, 7))
  store_progress(player.tab, [("Either Way", 1)])
  expect player.listing().standings[..2] == ["★ Out in 1", "★ Out in 1"]
    and player.tab.is_visible(not_saved)
  player.tab.set_storage_full(false)
  player.tab.click("Next house")
  expect becomes_true(2s, () => not player.tab.is_visible(not_saved))
  player.reload()
  expect player.listing().standings[..2] == ["★ Out in 1", "★ Out in 1"]
}

// What's on the device for a house, which is all that a reload would find.
data Stored { words: List<Text>, best: Int? }

fn stored_for(player: Player, id: HouseId) -> Stored {
  lines = player.tab.stored(:local, if id is :original(_) { "words" } else { "new-words" }) else ""
  scores = json.decode<Progress>(player.tab.stored(:local, "progress") else "\{}").fewest_words
  Stored {
    words: words_in(from_lines(lines) else [], id.title())
      .map(kept => "{kept.word} {kept.direction.arrow}"),
    best: scores.get(id.title()),
  }
}

// Reads the next word of the way out, or else undoes one. Returns what has to be kept of that.
fn play_on(player: Player, goes_back: Bool) -> Stored {
  (way, done) = (player.way_out(), player.words_read().size)
  if done == way.size or (goes_back and done > 0) {
    player.press("z")
  } else {
    player.read(way[done])
  }

  listed = player.words_read()
  if listed.size == way.size {
    Stored { words: [], best: way.size }
  } else {
    Stored { words: listed, best: none }
  }
}

fn Stored.has(self, change: Stored) -> Bool {
  @words == change.words and (change.best is none or @best == change.best)
}

test "as two tabs play and the device fills and empties, a change is kept or the page says so" {
  set_time_limit(10m)
  houses: List<HouseId> = [house_number(3), house_number(4), :new(:cottage, 1)]
  var rng = random.new(each(1, 2, 3)), is_full = false, recoveries = 0
  var players: List<Player> = [
    start_in(house_number(3)),
    looking_into(open_tab("/?house=4"), house_number(4)),
  ]

  // Each tab's last words for a house, if they weren't kept and nobody has saved that house since.
  var unsaved = Map<(Int, HouseId), List<Text>>()
  for _step in 0..40 {
    who = rng.below(2)
    if rng.chance(0.25) {
      is_full = not is_full
      for player in players { player.tab.set_storage_full(is_full) }
    }

    before = houses.map(id => stored_for(players[who], id))
    next = houses[rng.below(houses.size)]
    var change: Stored? = none
    if next != players[who].id and rng.chance(0.3) {
      players[who] = players[who].open(next)
      expect players[who].words_read()
        == (unsaved.get((who, next)) else stored_for(players[who], next).words)
    } else {
      change = play_on(players[who], rng.chance(0.2))
    }

    player = players[who]
    is_told = player.tab.is_visible(not_saved)
    expect is_full or not is_told
    if is_told { player.tab.click("Dismiss") }
    for i, id in houses {
      now = stored_for(player, id)
      expect before[i].best is none or now.best == before[i].best
      if id == player.id and change is some(made) {
        expect now.has(made) or is_told
        if now.words == made.words {
          _ = unsaved.swap_remove((who, id))
        } else {
          unsaved[(who, id)] = made.words
        }
      } else if now.words != before[i].words {
        expect unsaved.get((who, id)) == now.words
      }

      if now.words != before[i].words {
        if unsaved.has((1 - who, id)) or unsaved.has((who, id)) { recoveries += 1 }
        unsaved.retain((key, _) => key.1 != id)
      }
    }
  }

  expect recoveries >= 1
}
