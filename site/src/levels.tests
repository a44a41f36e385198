import ./rules/agreement { Twins }
import ./rules/falling { settle }
import ./rules/solver { solve }
import ./rules/turn { Turn, play, readable_lines }

fn best_turns(level: Level) -> List<Turn> {
  var house = level.house(), turns = List<Turn>()
  for line in solve(house) else [] {
    turn = play(house, line)
    house = turn.fall.house
    turns.push(turn)
  }

  turns
}

test "every house starts at rest, with one cat and one front door" {
  house = all[each(0..all.size)].house()
  expect settle(house).frames.size == 1
  expect house.pieces.count(piece => piece.kind == :basket) == 1
  expect house.plan.tiles.count((_, tile) => tile == :front_door) == 1
}

test "every house can be solved in its par, and in no fewer words" {
  set_time_limit(120s)
  level = all[each(0..all.size)]
  turns = best_turns(level)
  expect turns.size == level.par and turns[level.par - 1].fall.house.is_cat_out()
}

test "the plain model, which tries every order of words, finds the same par" {
  level = all[each(0..all.size)]
  expect Twins(level.sketch, level.gravity).model.fewest_words() == level.par
}

test "wherever a player can get to, the words, the falls and the way out are the model's" {
  set_time_limit(120s)
  level = all[each(0..all.size)]
  var waiting: List<Twins> = [Twins(level.sketch, level.gravity)]
  while waiting.pop() is some(twins) {
    twins.expect_best_solution()
    if twins.model.is_won() { continue }
    for line in twins.words() { waiting.push(twins.after(line)) }
  }
}

test "the houses that teach a rule make use of it" {
  expect best_turns(all[4]).any(turn => turn.fall.house.plan.room_at(turn.line.end()) != turn.room)
  circling = best_turns(all[6])[0].fall
  expect circling.trails.find_where(trail => trail.size > 10) is some(i) and circling.is_caught(i)
}

test "Five Opinions has only one good first word, as its note says" {
  house = all[11].house()
  expect readable_lines(house).count(line => solve(play(house, line).fall.house) is not none) == 1
}

test "no two houses share a title, since that's what a score is saved under" {
  expect Set.of(all.map(level => level.title)).size == all.size
}
