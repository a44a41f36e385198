import ./helpers { at, drawn }
import ./sketch { build }

fn line(x: Int, y: Int, direction: Direction, length: Size) -> Line {
  Line { start: at(x, y), direction, length }
}

test "the same blocks send the cat opposite ways, as they're read from one end or the other" {
  house = build("..@.. ppppp\n.RAT. ppppp", [])
  forward = play(house, line(1, 1, :right, 3))
  expect forward.word == "RAT" and drawn(forward.fall.house) == "....@ ....."
  backward = play(house, line(3, 1, :left, 3))
  expect backward.word == "TAR" and drawn(backward.fall.house) == "@.... ....."
}

test "a word can be read up or down" {
  house = build("T. pp\nO. pp\nP@ pp", [])
  expect drawn(play(house, line(0, 2, :up, 3)).fall.house) == ".@ .. .."
  expect drawn(play(house, line(0, 0, :down, 3)).fall.house) == ".. .. .@"
}

test "a word that crosses a doorway swings only the room of its first letter" {
  house = build("X...Y ppkkk\nARATB ppkkk", [])
  expect drawn(play(house, line(1, 1, :right, 3)).fall.house) == "..X.Y ..A.B"
  expect drawn(play(house, line(3, 1, :left, 3)).fall.house) == "XY... AB..."
}

test "a line is refused unless it's an unbroken word from the list" {
  house = build("CAT.S@AT pppppppp", [])
  expect play(house, line(2, 0, :left, 3)) fails Refusal.not_listed("TAC")
  expect play(house, line(1, 0, :right, each(0, 1, 2))) fails Refusal.too_short
  expect play(house, line(0, 0, :right, 5)) fails Refusal.has_gap
  expect play(house, line(5, 0, :right, 3)) fails Refusal.has_gap
  expect play(house, line(0, 0, :up, 3)) fails Refusal.has_gap
}

test "every word is found, even inside another" {
  house = build("STAR.CA pppppkk", [])
  expect readable_lines(house).map(found => play(house, found).word)
    == ["STAR", "TAR", "RAT", "RATS"]
}
