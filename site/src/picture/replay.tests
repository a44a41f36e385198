import random
import ../levels
import ../rules/agreement { tangle }
import ../rules/grid { Line }
import ../rules/helpers { at }
import ../rules/sketch { build }
import ../rules/turn { play, readable_lines }

fn after(seconds: F64) -> Replay {
  before = build("@CAT. ppppk\n####. ####k", [])
  Replay {
    before,
    turn: play(before, Line { start: at(1, 0), direction: :right, length: 3 }),
    seconds,
  }
}

test "the basket waits for the word to vanish, goes round the corner, and ends where the rules say" {
  expect after(vanishing).place(0) == Point { x: 0.0, y: 0.0 }
  turning = after(1.2).place(0)
  expect turning.x == 4.0 and turning.y.is_near(0.5, 0.001)
  expect after(each(duration(after(0.0).turn), 99.0)).place(0) == Point { x: 4.0, y: 1.0 }
}

test "only the word's room swings, and it goes the shorter way" {
  expect after(0.0).room_angle(:parlor) == 0.0
  expect after(9.0).room_angle(:parlor).is_near(-tau / 4.0, 0.001)
  expect after(each(0.2, 9.0)).room_angle(:kitchen) == 0.0
}

test "turning a corner isn't a landing, and stopping is" {
  played = after(0.0).turn
  expect landings(played, 1.2) == 0 and landings(played, 1.3) == 1
}

test "a replay shows each frame in turn, with all of its pieces in step" (seed: Int) {
  var rng = random.new(seed)
  before = tangle(edit rng).house
  turn = play(before, rng.choice(readable_lines(before)) else return)
  frames = turn.fall.frames

  // Things pick up speed for two beats, and then take a tenth of a second for each.
  for beat, frame in frames {
    seconds = vanishing + if beat < 2 { (0.08 * F64(beat)).sqrt() } else { 0.2 + 0.1 * F64(beat) }
    for i, spot in frame {
      shown = Replay { before, turn, seconds }.place(i)
      expect shown.x.is_near(F64(spot.x), 0.001) and shown.y.is_near(F64(spot.y), 0.001)
    }
  }

  for i, piece in turn.fall.house.pieces {
    expect Replay { before, turn, seconds: duration(turn) }.place(i) == middle(piece.at)
  }
}

test "a block that follows another round a corner waits until the corner is clear" {
  before = build("CAT## ppp##\n##XY# ##kl#\n###.# ###l#", [(:kitchen, :right)])
  turn = play(before, Line { start: at(0, 0), direction: :right, length: 3 })
  expect turn.fall.frames == [[at(2, 1), at(3, 1)], [at(3, 1), at(3, 2)]]

  // This is halfway through the one beat.
  halfway = Replay { before, turn, seconds: vanishing + 0.2 }
  expect halfway.place(0).x.is_near(2.0, 0.001) and halfway.place(1).y.is_near(2.0, 0.001)
}

// Watches a turn as a fast screen would show it.
fn expect_clean_replay(before: House, turn: Turn) {
  var shown = turn.fall.frames[0].map(middle), seconds = vanishing
  while seconds < duration(turn) {
    seconds += 0.004
    moment = Replay { before, turn, seconds }
    next = List.filled_by(shown.size, i => moment.place(i))
    for i, place in next {
      // No piece jumps a square, and each keeps out of the walls and of every other piece.
      expect gap(place, shown[i]) < 0.999
      expect squares_under(place).all(spot => before.plan.tile(spot) is :space(_) | :front_door)
      expect next[..i].all(other => gap(place, other) > 0.999)
    }

    shown = next
  }
}

// Two squares overlap if this is less than 1.
fn gap(a: Point, b: Point) -> F64 { max((a.x - b.x).abs(), (a.y - b.y).abs()) }

fn squares_under(place: Point) -> List<Spot> {
  [(-0.49, -0.49), (0.49, -0.49), (-0.49, 0.49), (0.49, 0.49)].map(
    ((dx, dy)) => Point { x: place.x + dx, y: place.y + dy }.spot()
  )
}

test "in any tangle of rooms, pieces are never shown overlapping, even between frames" (seed: Int) {
  var rng = random.new(seed)
  before = tangle(edit rng).house
  expect_clean_replay(before, play(before, rng.choice(readable_lines(before)) else return))
}

test "wherever a player can get to, pieces are never shown overlapping" {
  set_time_limit(120s)
  var waiting: List<House> = [levels.all[each(0..levels.all.size)].house()]
  while waiting.pop() is some(before) {
    for line in readable_lines(before) {
      turn = play(before, line)
      expect_clean_replay(before, turn)
      if not turn.fall.house.is_cat_out() { waiting.push(turn.fall.house) }
    }
  }
}
