import ../rules/grid { Line }
import ../rules/helpers { at }
import ../rules/sketch { build }
import ../rules/turn { play }

fn after(seconds: F64) -> Replay {
  before = build("@CAT. ppppk\n####. ####k", [])
  Replay {
    before,
    turn: play(before, Line { start: at(1, 0), direction: :right, length: 3 }),
    seconds,
  }
}

test "the basket waits for the word to vanish, goes round the corner, and ends where the rules say" {
  expect after(vanishing).place(0) == Point { x: 0.0, y: 0.0 }
  turning = after(1.2).place(0)
  expect turning.x == 4.0 and turning.y.is_near(0.5, 0.001)
  expect after(each(duration(after(0.0).turn), 99.0)).place(0) == Point { x: 4.0, y: 1.0 }
}

test "only the word's room swings, and it goes the shorter way" {
  expect after(0.0).room_angle(:parlor) == 0.0
  expect after(9.0).room_angle(:parlor).is_near(-tau / 4.0, 0.001)
  expect after(each(0.2, 9.0)).room_angle(:kitchen) == 0.0
}

test "turning a corner isn't a landing, and stopping is" {
  played = after(0.0).turn
  expect landings(played, 1.2) == 0 and landings(played, 1.3) == 1
}
