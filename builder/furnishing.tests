import random
import /site/src/rules/sketch { build }
import /site/src/rules/solver { solve }
import ./plans

test "a furnished plan has gained only a front door, and takes its par" {
  var rng = random.new(each(1, 2, 3))
  loop {
    plan = plans.draw(edit rng, 3)
    house = furnish(edit rng, plan, 3) else continue
    expect house.plan.tiles.filter((_, tile) => tile != :front_door) == plan.tiles
    expect house.plan.spots_of(:front_door).size == 1 and solve(house)?.size == 3
    return
  }
}

test "runs go both ways along three or more blocks, and stop at the basket" {
  runs = runs_in(build("ABCD@EF ppppppp", [])).map(found => found.1.utf8_lossy())
  expect runs.sorted() == ["ABC", "ABCD", "BCD", "CBA", "DCB", "DCBA"]
}

test "a word is fitted around the letters that are there, or not at all" {
  var rng = random.new(1), letters = Map<u8, u8>()
  letters[1] = 'Z'
  letters[2] = 'O'
  fit_word(edit rng, edit letters, [2, 1, 4])
  fit_word(edit rng, edit letters, [1, 2, 3])
  expect letters.size == 3 and letters.get(3) == 'O'
}
