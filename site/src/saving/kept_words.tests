import random
import test_tabs { open_blank_tab, wait }
import ../catalog { HouseSize }
import ../helpers {
  Player, house_number, lemon_kept, looking_into, read_lemon, read_loops, read_tap, start, start_in,
  store_progress,
}
import ../rules/agreement { Twins, reading_of }
import ../rules/grid { Line }
import ../rules/resuming { words_of }
import ../rules/turn { play, readable_lines }

with test_tabs

test "a word that's still falling is kept through a reload, and counts toward the score" {
  set_time_limit(120s)
  player = start_in(house_number(3))
  player.hold((3, 2), (7, 2))
  player.tab.pointer_up()
  expect player.prompt() == "LEMON →"
  player.tab.reload()
  expect player.prompt() == "After LEMON, the Parlor falls to the right."
  expect player.words_read() == ["LEMON →"] and player.compass() == "→ Parlor, → Kitchen"
  player.tab.set_frame_rate(3)
  wait(400ms)
  expect player.shown_row(2) == "......@o."
  player.drag((7, 4), (7, 1))
  expect player.prompt() == "Out in 2 words, and still asleep."
  player.reload()
  expect player.words_read().is_empty() and player.compass() == "← Parlor, → Kitchen"
  expect player.shown_row(4) == ".o.....o."
  expect player.listing().standing(3) == "★ Out in 2"
}

test "each house keeps its own words, and Undo takes them back one at a time" {
  set_time_limit(120s)
  var player = start_in(house_number(6))
  read_tap(player)
  read_loops(player)
  player = player.open(house_number(3))
  read_lemon(player)
  player = player.open(house_number(6))
  expect player.words_read() == ["TAP ↓", "LOOPS ←"] and player.compass().contains("← Library")
  player.tab.click("Undo")
  player.reload()
  expect player.words_read() == ["TAP ↓"] and player.compass().contains("↓ Library")
  player.tab.click("Undo")
  expect player.words_read().is_empty() and player.compass().contains("↑ Library")
  expect player.tab.is_disabled("Undo")
  expect player.open(house_number(3)).words_read() == ["LEMON →"]
}

test "what Restart leaves is kept, and so is what undoing it brings back" {
  set_time_limit(120s)
  player = start_in(house_number(6))
  read_tap(player)
  player.tab.click("Restart")
  player.reload()
  expect player.words_read().is_empty()
  read_tap(player)
  player.tab.click("Restart")
  player.tab.click("Undo")
  player.reload()
  expect player.words_read() == ["TAP ↓"]
}

test "a house that's left with the cat out opens at its start, unless the win was undone" {
  set_time_limit(120s)
  var player = start_in(house_number(3))
  read_lemon(player)
  player.drag((7, 4), (7, 1))
  player.tab.click("Undo")
  player.reload()
  expect player.words_read() == ["LEMON →"]
  player.drag((7, 4), (7, 1))
  player = player.open(house_number(each(3, 4))).open(house_number(3))
  expect player.words_read().is_empty() and player.tab.is_disabled("Undo")
}

// The model's house after these lines, and the words as the page should list them.
fn after_reading(id: HouseId, lines: [Line]) -> (Twins, List<Text>) {
  var now = Twins(id.level().sketch, id.level().gravity), listed = List<Text>()
  for line in lines {
    listed.push("{now.model.letters(reading_of(line)) else "?"} {line.direction.arrow}")
    now = now.after(line)
  }

  (now, listed)
}

test "through any mix of words, Undo, Restart, reloads and visits, a house is as it was left" {
  set_time_limit(5m)
  (first, second) = (house_number(6), house_number(7))
  var rng = random.new(each(1, 2)), player = start_in(first), comebacks = 0
  var games = Map.of([first, second], id => (id, List<Line>())), undoable = List<List<Line>>()
  for _step in 0..30 {
    id = player.id
    now = after_reading(id, games[id]).0
    match rng.below(8) {
      0 => {
        player.press("z")
        if undoable.pop() is some(earlier) { games[id] = earlier }
      }
      1 => {
        player.press("r")
        if not games[id].is_empty() { undoable.push(replace(edit games[id], [])) }
      }
      2 | 3 => {
        if now.model.is_won() { games[id] = [] }
        other = if id == first { second } else { first }
        if rng.chance(0.5) { player.reload() } else { player = player.open(other) }
        kept = games[player.id]
        undoable = List.filled_by(kept.size, count => kept[..count])
        if not kept.is_empty() { comebacks += 1 }
      }
      else => if not now.model.is_won() and rng.choice(now.words()) is some(line) {
        player.read(line)
        undoable.push(games[id])
        games[id].push(line)
      }
    }

    (expected, listed) = after_reading(player.id, games[player.id])
    rooms = expected.house.plan.rooms()
    expect player.words_read() == listed and player.tab.is_disabled("Undo") == undoable.is_empty()
    expect player.compass()
      == rooms.map(room => "{expected.house.gravity(room).arrow} {room.title}").join(", ")
  }

  expect comebacks >= 3
}

const tap_kept = `{"word":"TAP","column":6,"row":4,"direction":"down"}`
const loops_kept = `{"word":"LOOPS","column":5,"row":6,"direction":"left"}`
const too_kept = `{"word":"TOO","column":1,"row":4,"direction":"down"}`

fn back_stairs_kept(words: [Str]) -> Text {
  "\{\"title\":\"Back Stairs\",\"words\":[{words.join(",")}]}"
}

// Opens house 6 with this saved for it. House 3 has a best of 2, and LEMON.
fn start_with(line: Str) -> Player {
  tab = open_blank_tab()
  store_progress(tab, [("The Door in the Ceiling", 2)], last_opened: "Back Stairs")
  tab.store(:local, "words", "{line}\n{lemon_kept}")
  tab.visit("/")
  looking_into(tab, house_number(6))
}

test "words that were saved open, and TOO is the way out from them" {
  player = start_with(back_stairs_kept([tap_kept, loops_kept]))
  expect player.words_read() == ["TAP ↓", "LOOPS ←"]
  player.drag((1, 4), (1, 6))
  expect player.prompt() == "Out in 3 words, and still asleep."
  expect player.tab.stored(:local, "words") == lemon_kept
}

test "a house whose words are stale, damaged or a way out opens at its start, and no other does" {
  set_time_limit(5m)
  player = start_with(
    each(
      // LOOPS is on a wall, or far outside the house.
      back_stairs_kept([tap_kept, loops_kept.replace("5", "0")]),
      back_stairs_kept([tap_kept, loops_kept.replace("5", "{Int.min_value()}")]),
      back_stairs_kept([tap_kept, loops_kept.replace("left", "sideways")]),
      back_stairs_kept([tap_kept, loops_kept, too_kept]),
      back_stairs_kept([tap_kept, loops_kept]).first_bytes(100),
      "[".repeat(100_000),
      "x\n".repeat(1_000_000),
    )
  )
  expect player.words_read().is_empty() and player.tab.is_disabled("Undo")
  expect player.compass() == "← Parlor, ↑ Library, ↓ Attic"
  listing = player.listing()
  expect listing.standing(3) == "★ Out in 2" and listing.standing(6) == "3 words"
  read_tap(player)
  player.reload()
  expect player.words_read() == ["TAP ↓"]
  expect player.open(house_number(3)).words_read() == ["LEMON →"]
}

// What's saved for a house in which a first word has been read.
fn line_for(id: HouseId) -> Text {
  house = id.level().house()
  words = words_of([play(house, readable_lines(house)[0]) catch _ { panic("it was readable") }])
  "\{\"title\":\"{id.title()}\",\"words\":{json.encode(words)}}"
}

test "a house whose words are damaged, or another house's, isn't half played, and the rest are" {
  set_time_limit(120s)
  player = start()
  lines = [
    line_for(:new(:mansion, 3)),
    line_for(:new(:villa, 1)).first_bytes(40),
    line_for(:new(:villa, 2)).replace("Villa 2", "Villa 3"),
    line_for(:new(:villa, 365)).replace("Villa 365", "Villa 366"),
    line_for(:new(:cottage, 10)),
    line_for(:new(:cottage, 9)),
  ]

  stale = line_for(house_number(3)).replace("The Door in the Ceiling", "Catnap")
  player.tab.store(:local, "new-words", lines.join("\n"), is_heard: false)
  player.tab.store(:local, "words", stale, is_heard: false)
  expect player.listing().half_played == ["Cottage 9", "Cottage 10", "Mansion 3"]
}

test "with every new house half played, all are listed, and winning one changes no other" {
  set_time_limit(5m)
  lines = HouseSize.all.flat_map(size => size.houses()).map(id => line_for(id))
  var player = start()
  player.tab.store(:local, "new-words", lines.join("\n"))
  expect player.listing().half_played.size == 3 * 365
  player = player.open(:new(:cottage, 1))
  player.tab.click("Undo")
  player.follow_hints()
  expect player.tab.stored(:local, "new-words") == lines[1..].join("\n")
}
