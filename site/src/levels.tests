import ./rules/agreement { Twins }
import ./rules/falling { settle }
import ./rules/grid { Line }
import ./rules/helpers { at }
import ./rules/solver { solve }
import ./rules/turn { Turn, play, readable_lines }

fn best_turns(level: Level) -> List<Turn> {
  var house = level.house(), turns = List<Turn>()
  for line in solve(house) else [] {
    turn = play(house, line)
    house = turn.fall.house
    turns.push(turn)
  }

  turns
}

test "every house starts at rest, with one cat and one front door" {
  house = all[each(0..all.size)].house()
  expect settle(house).frames.size == 1
  expect house.pieces.count(piece => piece.kind == :basket) == 1
  expect house.plan.tiles.count((_, tile) => tile == :front_door) == 1
}

test "every house can be solved in its par, and in no fewer words" {
  set_time_limit(120s)
  level = all[each(0..all.size)]
  turns = best_turns(level)
  expect turns.size == level.par and turns[level.par - 1].fall.house.is_cat_out()
}

test "the plain model, which tries every order of words, finds the same par" {
  level = all[each(0..all.size)]
  expect Twins(level.sketch, level.gravity).model.fewest_words() == level.par
}

test "wherever a player can get to, the words, the falls and the way out are the model's" {
  set_time_limit(120s)
  level = all[each(0..all.size)]
  var waiting: List<Twins> = [Twins(level.sketch, level.gravity)]
  while waiting.pop() is some(twins) {
    twins.expect_best_solution()
    if twins.model.is_won() { continue }
    for line in twins.words() { waiting.push(twins.after(line)) }
  }
}

test "the houses that teach a rule make use of it" {
  expect best_turns(all[4]).any(turn => turn.fall.house.plan.room_at(turn.line.end()) != turn.room)
  circling = best_turns(all[6])[0].fall
  expect circling.trails.find_where(trail => trail.size > 10) is some(i) and circling.is_caught(i)
}

test "Five Opinions has only one good first word, as its note says" {
  house = all[11].house()
  expect readable_lines(house).count(line => solve(play(house, line).fall.house) is not none) == 1
}

test "NUB, POO and PEE can be read at the start of a house" {
  (number, word, x, y, direction, room) = each(
    (11, "NUB", 2, 7, Direction.up, Room.parlor),
    (6, "POO", 2, 6, Direction.right, Room.parlor),
    (10, "PEE", 1, 3, Direction.right, Room.library),
  )
  turn = play(all[number - 1].house(), Line { start: at(x, y), direction, length: 3 })
  expect turn.word == word and turn.room == room and turn.fall.house.gravity(room) == direction
}

test "MODS can be read in Five Opinions, after OPT, LAM and WAR" {
  var house = all[11].house()
  for (word, direction) in [("OPT", Direction.right), ("LAM", :left), ("WAR", :down)] {
    turns = readable_lines(house).map(line => play(house, line))
    found = turns.first_where(turn => turn.word == word and turn.line.direction == direction)
    house = found?.fall.house else panic("{word} can't be read")
  }

  turn = play(house, Line { start: at(8, 7), direction: :up, length: 4 })
  expect turn.word == "MODS" and turn.room == :parlor and turn.fall.house.gravity(:parlor) == :up
}
