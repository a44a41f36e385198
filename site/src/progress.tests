import json
import random
import test_tabs { becomes_true, open_blank_tab, open_tab, wait }
import ./helpers { Player, house_number, looking_into, start, start_in, store_progress }
import ./rules/agreement { Twins, reading_of }
import ./rules/grid { Line }
import ./saving/kept_words { from_lines, words_in }
import ./saving/scores { Progress }

with test_tabs

fn read_lemon(player: Player) { player.drag((3, 2), (7, 2)) }

fn read_tap(player: Player) { player.drag((6, 4), (6, 6)) }

fn read_loops(player: Player) { player.drag((5, 6), (1, 6)) }

test "a word that's still falling is kept through a reload, and counts toward the score" {
  set_time_limit(120s)
  player = start_in(house_number(3))
  player.hold((3, 2), (7, 2))
  player.tab.pointer_up()
  expect player.prompt() == "LEMON →"
  player.tab.reload()
  expect player.prompt() == "After LEMON, the Parlor falls to the right."
  expect player.words_read() == ["LEMON →"] and player.compass() == "→ Parlor, → Kitchen"
  player.tab.set_frame_rate(3)
  wait(400ms)
  expect player.shown_row(2) == "......@o."
  player.drag((7, 4), (7, 1))
  expect player.prompt() == "Out in 2 words, and still asleep."
  player.reload()
  expect player.words_read().is_empty() and player.compass() == "← Parlor, → Kitchen"
  expect player.shown_row(4) == ".o.....o."
  expect player.listing().standing(3) == "★ Out in 2"
}

test "each house keeps its own words, and Undo takes them back one at a time" {
  set_time_limit(120s)
  var player = start_in(house_number(6))
  read_tap(player)
  read_loops(player)
  player = player.open(house_number(3))
  read_lemon(player)
  player = player.open(house_number(6))
  expect player.words_read() == ["TAP ↓", "LOOPS ←"] and player.compass().contains("← Library")
  player.tab.click("Undo")
  player.reload()
  expect player.words_read() == ["TAP ↓"] and player.compass().contains("↓ Library")
  player.tab.click("Undo")
  expect player.words_read().is_empty() and player.compass().contains("↑ Library")
  expect player.tab.is_disabled("Undo")
  expect player.open(house_number(3)).words_read() == ["LEMON →"]
}

test "what Restart leaves is kept, and so is what undoing it brings back" {
  set_time_limit(120s)
  player = start_in(house_number(6))
  read_tap(player)
  player.tab.click("Restart")
  player.reload()
  expect player.words_read().is_empty()
  read_tap(player)
  player.tab.click("Restart")
  player.tab.click("Undo")
  player.reload()
  expect player.words_read() == ["TAP ↓"]
}

test "a house that's left with the cat out opens at its start, unless the win was undone" {
  set_time_limit(120s)
  var player = start_in(house_number(3))
  read_lemon(player)
  player.drag((7, 4), (7, 1))
  player.tab.click("Undo")
  player.reload()
  expect player.words_read() == ["LEMON →"]
  player.drag((7, 4), (7, 1))
  player = player.open(house_number(each(3, 4))).open(house_number(3))
  expect player.words_read().is_empty() and player.tab.is_disabled("Undo")
}

const lemon_kept = `{"title":"The Door in the Ceiling","words":[{"word":"LEMON","column":3,"row":2,"direction":"right"}]}`
const tap_kept = `{"word":"TAP","column":6,"row":4,"direction":"down"}`
const loops_kept = `{"word":"LOOPS","column":5,"row":6,"direction":"left"}`
const too_kept = `{"word":"TOO","column":1,"row":4,"direction":"down"}`

fn back_stairs_kept(words: [Str]) -> Text {
  "\{\"title\":\"Back Stairs\",\"words\":[{words.join(",")}]}"
}

// Opens house 6 with this saved for it. House 3 has a best of 2, and LEMON.
fn start_with(line: Str) -> Player {
  tab = open_blank_tab()
  store_progress(tab, [("The Door in the Ceiling", 2)], last_opened: "Back Stairs")
  tab.store(:local, "words", "{line}\n{lemon_kept}")
  tab.visit("/")
  looking_into(tab, house_number(6))
}

test "words that were saved open, and TOO is the way out from them" {
  player = start_with(back_stairs_kept([tap_kept, loops_kept]))
  expect player.words_read() == ["TAP ↓", "LOOPS ←"]
  player.drag((1, 4), (1, 6))
  expect player.prompt() == "Out in 3 words, and still asleep."
  expect player.tab.stored(:local, "words") == lemon_kept
}

test "a house whose words are stale, damaged or a way out opens at its start, and no other does" {
  set_time_limit(5m)
  player = start_with(
    each(
      // LOOPS is on a wall, or far outside the house.
      back_stairs_kept([tap_kept, loops_kept.replace("5", "0")]),
      back_stairs_kept([tap_kept, loops_kept.replace("5", "{Int.min_value()}")]),
      back_stairs_kept([tap_kept, loops_kept.replace("left", "sideways")]),
      back_stairs_kept([tap_kept, loops_kept, too_kept]),
      back_stairs_kept([tap_kept, loops_kept]).first_bytes(100),
      "[".repeat(100_000),
      "x\n".repeat(1_000_000),
    )
  )
  expect player.words_read().is_empty() and player.tab.is_disabled("Undo")
  expect player.compass() == "← Parlor, ↑ Library, ↓ Attic"
  listing = player.listing()
  expect listing.standing(3) == "★ Out in 2" and listing.standing(6) == "3 words"
  read_tap(player)
  player.reload()
  expect player.words_read() == ["TAP ↓"]
  expect player.open(house_number(3)).words_read() == ["LEMON →"]
}

test "what was saved before words were kept still opens" {
  tab = open_blank_tab()
  store_progress(tab, [("Catnap", 1)], last_opened: "Back Stairs")
  tab.store(:local, "sound", "false")
  tab.visit("/")
  player = looking_into(tab, house_number(6))
  read_tap(player)
  player.reload()
  expect player.words_read() == ["TAP ↓"] and player.listing().standing(1) == "★ Out in 1"
  expect tab.attribute("Sound", "aria-pressed") == "false"
}

test "two tabs keep each other's words, and a key that does nothing erases none" {
  set_time_limit(120s)
  first = start_in(house_number(6))
  second = looking_into(open_tab("/"), house_number(6))
  read_tap(second)
  first.press("z r")
  ceiling = first.open(house_number(3))
  read_lemon(ceiling)
  read_loops(second)
  expect ceiling.open(house_number(6)).words_read() == ["TAP ↓", "LOOPS ←"]
  expect second.open(house_number(3)).words_read() == ["LEMON →"]
}

test "a house opens with words that another tab saved while this one was asleep" {
  player = start_in(house_number(6))
  player.tab.store(:local, "words", lemon_kept, is_heard: false)
  expect player.open(house_number(3)).words_read() == ["LEMON →"]
}

test "if the device is full, the page says so, and keeps the words until it's closed" {
  set_time_limit(120s)
  var player = start_in(house_number(6))
  player.tab.set_storage_full(true)
  read_tap(player)
  expect player.tab.is_visible("Your changes couldn't be saved on this device.")
  player.tab.click("Dismiss")
  player = player.open(house_number(3))
  read_lemon(player)
  expect player.open(house_number(6)).words_read() == ["TAP ↓"]
}

test "a new house's words come back after a reload, whatever an older tab does to the fourteen's" {
  set_time_limit(120s)
  player = start_in(:new(:villa, 12))
  player.read(player.way_out()[0])
  listed = player.words_read()
  player.tab.store(:local, "words", lemon_kept)
  player.reload()
  expect listed.size == 1 and player.words_read() == listed
  player.tab.click("Undo")
  player.reload()
  expect player.words_read().is_empty() and player.open(house_number(3)).words_read() == ["LEMON →"]
}

// The model's house after these lines, and the words as the page should list them.
fn after_reading(id: HouseId, lines: [Line]) -> (Twins, List<Text>) {
  var now = Twins(id.level().sketch, id.level().gravity), listed = List<Text>()
  for line in lines {
    listed.push("{now.model.letters(reading_of(line)) else "?"} {line.direction.arrow}")
    now = now.after(line)
  }

  (now, listed)
}

test "through any mix of words, Undo, Restart, reloads and visits, a house is as it was left" {
  set_time_limit(5m)
  (first, second) = (house_number(6), house_number(7))
  var rng = random.new(each(1, 2)), player = start_in(first), comebacks = 0
  var games = Map.of([first, second], id => (id, List<Line>())), undoable = List<List<Line>>()
  for _step in 0..30 {
    id = player.id
    now = after_reading(id, games[id]).0
    match rng.below(8) {
      0 => {
        player.press("z")
        if undoable.pop() is some(earlier) { games[id] = earlier }
      }
      1 => {
        player.press("r")
        if not games[id].is_empty() { undoable.push(replace(edit games[id], [])) }
      }
      2 | 3 => {
        if now.model.is_won() { games[id] = [] }
        other = if id == first { second } else { first }
        if rng.chance(0.5) { player.reload() } else { player = player.open(other) }
        kept = games[player.id]
        undoable = List.filled_by(kept.size, count => kept[..count])
        if not kept.is_empty() { comebacks += 1 }
      }
      else => if not now.model.is_won() and rng.choice(now.words()) is some(line) {
        player.read(line)
        undoable.push(games[id])
        games[id].push(line)
      }
    }

    (expected, listed) = after_reading(player.id, games[player.id])
    rooms = expected.house.plan.rooms()
    expect player.words_read() == listed and player.tab.is_disabled("Undo") == undoable.is_empty()
    expect player.compass()
      == rooms.map(room => "{expected.house.gravity(room).arrow} {room.title}").join(", ")
  }

  expect comebacks >= 3
}

const not_saved = "Your changes couldn't be saved on this device."

// Does this with the device full, dismisses the notice, and makes room again.
fn while_full(player: Player, steps: fn()) {
  player.tab.set_storage_full(true)
  steps()
  expect player.tab.is_visible(not_saved)
  player.tab.click("Dismiss")
  player.tab.set_storage_full(false)
}

test "a win is kept once there's room, though a save failed and another tab has opened since" {
  set_time_limit(120s)
  var player = start()
  while_full(player, () => player.drag((2, 7), (4, 7)))
  looking_into(open_tab("/?house=6"), house_number(6)).tab.close()
  player = player.open(house_number(3))
  read_lemon(player)
  player.drag((7, 4), (7, 1))
  player.reload()
  expect player.listing().standings[..3] == ["★ Out in 1", "1 word", "★ Out in 2"]
}

test "a word is kept once there's room, and so are the words that another tab has saved since" {
  set_time_limit(120s)
  player = start_in(house_number(6))
  while_full(player, () => read_tap(player))
  read_lemon(looking_into(open_tab("/?house=3"), house_number(3)))
  read_loops(player)
  player.reload()
  expect player.words_read() == ["TAP ↓", "LOOPS ←"]
  expect player.open(house_number(3)).words_read() == ["LEMON →"]
}

test "if there's still no room after the notice is dismissed, the next word brings it back" {
  set_time_limit(120s)
  player = start_in(house_number(6))
  while_full(player, () => read_tap(player))
  while_full(player, () => read_loops(player))
}

test "words that weren't saved go with the next save, unless another tab has changed that house" {
  set_time_limit(120s)
  (player, other) =
    (start_in(house_number(6)), looking_into(open_tab("/?house=6"), house_number(6)))
  while_full(player, () => {
    read_tap(player)
    read_lemon(player.open(house_number(3)))
  })

  // This leaves house 6 as it was before TAP, but it's the later change.
  other.drag((2, 6), (4, 6))
  other.press("z")
  player.open(house_number(1)).reload()
  expect player.open(house_number(3)).words_read() == ["LEMON →"]
  expect player.open(house_number(6)).words_read().is_empty()
}

test "a win that wasn't saved counts in its tab, and the notice goes once it's saved" {
  set_time_limit(120s)
  player = start()
  player.tab.set_storage_full(true)
  player.drag((2, 7), (4, 7))
  store_progress(player.tab, [("Either Way", 1)])
  expect player.listing().standings[..2] == ["★ Out in 1", "★ Out in 1"]
    and player.tab.is_visible(not_saved)
  player.tab.set_storage_full(false)
  player.tab.click("Next house")
  expect becomes_true(2s, () => not player.tab.is_visible(not_saved))
  player.reload()
  expect player.listing().standings[..2] == ["★ Out in 1", "★ Out in 1"]
}

// What's on the device for a house, which is all that a reload would find.
data Stored { words: List<Text>, best: Int? }

fn stored_for(player: Player, id: HouseId) -> Stored {
  lines = player.tab.stored(:local, if id is :original(_) { "words" } else { "new-words" }) else ""
  scores = json.decode<Progress>(player.tab.stored(:local, "progress") else "\{}").fewest_words
  Stored {
    words: words_in(from_lines(lines) else [], id.title())
      .map(kept => "{kept.word} {kept.direction.arrow}"),
    best: scores.get(id.title()),
  }
}

// Reads the next word of the way out, or else undoes one. Returns what has to be kept of that.
fn play_on(player: Player, goes_back: Bool) -> Stored {
  (way, done) = (player.way_out(), player.words_read().size)
  if done == way.size or (goes_back and done > 0) {
    player.press("z")
  } else {
    player.read(way[done])
  }

  listed = player.words_read()
  if listed.size == way.size {
    Stored { words: [], best: way.size }
  } else {
    Stored { words: listed, best: none }
  }
}

fn Stored.has(self, change: Stored) -> Bool {
  @words == change.words and (change.best is none or @best == change.best)
}

test "as two tabs play and the device fills and empties, a change is kept or the page says so" {
  set_time_limit(10m)
  houses: List<HouseId> = [house_number(3), house_number(4), :new(:cottage, 1)]
  var rng = random.new(each(1, 2, 3)), is_full = false, recoveries = 0
  var players: List<Player> = [
    start_in(house_number(3)),
    looking_into(open_tab("/?house=4"), house_number(4)),
  ]

  // Each tab's last words for a house, if they weren't kept and nobody has saved that house since.
  var refused = Map<(Int, HouseId), List<Text>>()
  for _step in 0..40 {
    who = rng.below(2)
    if rng.chance(0.25) {
      is_full = not is_full
      for player in players { player.tab.set_storage_full(is_full) }
    }

    before = houses.map(id => stored_for(players[who], id))
    next = houses[rng.below(houses.size)]
    var change: Stored? = none
    if next != players[who].id and rng.chance(0.3) {
      players[who] = players[who].open(next)
      expect players[who].words_read()
        == (refused.get((who, next)) else stored_for(players[who], next).words)
    } else {
      change = play_on(players[who], rng.chance(0.2))
    }

    player = players[who]
    is_told = player.tab.is_visible(not_saved)
    expect is_full or not is_told
    if is_told { player.tab.click("Dismiss") }
    for i, id in houses {
      now = stored_for(player, id)
      expect before[i].best is none or now.best == before[i].best
      if id == player.id and change is some(made) {
        expect now.has(made) or is_told
        if now.words == made.words {
          _ = refused.swap_remove((who, id))
        } else {
          refused[(who, id)] = made.words
        }
      } else if now.words != before[i].words {
        expect refused.get((who, id)) == now.words
      }

      if now.words != before[i].words {
        if refused.has((1 - who, id)) or refused.has((who, id)) { recoveries += 1 }
        refused.retain((key, _) => key.1 != id)
      }
    }
  }

  expect recoveries >= 1
}

test "scores, the fourteen's words and the new houses' words are saved as just these texts" {
  set_time_limit(120s)
  player = start()
  player.drag((2, 7), (4, 7))
  read_tap(player.open(house_number(6)))
  player.open(:new(:villa, 12)).drag((1, 5), (4, 5))
  expect player.tab.stored_keys(:local).sorted() == ["new-words", "progress", "words"]
  expect player.tab.stored(:local, "progress")
    == `{"fewest_words":{"Catnap":1},"last_opened":"Villa 12"}`
  expect player.tab.stored(:local, "words")
    == `{"title":"Back Stairs","words":[{"word":"TAP","column":6,"row":4,"direction":"down"}]}`
  expect player.tab.stored(:local, "new-words")
    == `{"title":"Villa 12","words":[{"word":"MOTH","column":1,"row":5,"direction":"right"}]}`
}

test "a word brings back a notice that was dismissed, a visit doesn't, and both words are saved" {
  set_time_limit(120s)
  var player = start_in(house_number(6))
  player.tab.set_storage_full(true)
  read_tap(player)
  player.tab.click("Dismiss")
  player = player.open(house_number(3))
  expect not player.tab.is_visible(not_saved)
  while_full(player, () => read_lemon(player))
  player.open(house_number(1)).reload()
  expect player.open(house_number(6)).words_read() == ["TAP ↓"]
  expect player.open(house_number(3)).words_read() == ["LEMON →"]
}

test "a visit that can't be saved brings the notice only if nothing else is waiting" {
  set_time_limit(120s)
  player = start()
  while_full(player, () => _ = player.open(house_number(6)))
  player.tab.set_storage_full(true)
  expect not player.open(house_number(3)).tab.is_visible(not_saved)
}
