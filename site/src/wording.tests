import ./rules/helpers { at }
import ./rules/sketch { build }
import ./rules/turn { play }

test "the promise, the outcome and the hint each name the way that the word is read" {
  house = build("..T.. kkkkk\n..A.. kkkkk\nTACAT kkpkk\n..A.. kkkkk\n@.T.. kkkkk", [])
  (direction, said) = each(
    (Direction.down, "down"),
    (Direction.left, "to the left"),
    (Direction.up, "up"),
    (Direction.right, "to the right"),
  )
  line = Line { start: at(2, 2), direction, length: 3 }
  expect promise(play(house, line)) == "CAT will make the Parlor fall {said}."
  expect outcome(play(house, line)).starts_with("After CAT, the Parlor falls {said}.")
  expect hint(house, :whole_word(line)) == "Read CAT, going {said}."
}
