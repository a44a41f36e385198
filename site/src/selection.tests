import ./rules/helpers { at }
import ./rules/sketch { build }
import ./rules/turn { letters_on }

type Step = press(x: Int, y: Int) | move(x: Int, y: Int) | release

// The letters of each line that these steps choose.
fn chosen(steps: [Step]) -> List<Text> {
  house = build("STAR.X pppppp\n@O.... pppppp", [])
  var state = Selection.idle, found = List<Text>()
  for step in steps {
    match step {
      :press(x, y) => state.press(house, at(x, y))
      :move(x, y) => state.move(at(x, y))
      :release => {
        line = state.release(house) else continue
        found.push(letters_on(house, line)?.utf8_lossy() else "a gap")
      }
    }
  }

  found
}

test "a drag reads from where it began" {
  expect chosen([:press(3, 0), :move(1, 0), :release]) == ["RAT"]
  expect chosen([:press(1, 0), :move(1, 1), :release]) == ["TO"]
}

test "a drag may wobble and overshoot, and stops at a gap or the basket" {
  expect chosen([:press(0, 0), :move(5, 1), :release]) == ["STAR"]
  expect chosen([:press(0, 0), :move(0, 1), :release]).is_empty()
}

test "sliding back to the first letter chooses nothing, and leaves nothing marked" {
  expect chosen([:press(0, 0), :move(3, 0), :move(0, 0), :release, :press(3, 0), :release])
    .is_empty()
}

test "two taps choose a word, and a second tap on the same block unmarks it" {
  expect chosen([:press(3, 0), :release, :press(0, 0), :release]) == ["RATS"]
  expect chosen([:press(3, 0), :release, :press(3, 0), :release, :press(0, 0), :release]).is_empty()
}

test "a stray tap doesn't spoil the next word" {
  expect chosen([:press(0, 0), :release, :press(1, 0), :move(3, 0), :release]) == ["TAR"]
  expect chosen([:press(5, 0), :release, :press(1, 0), :release, :press(3, 0), :release]) == ["TAR"]
}

test "a release with no press chooses nothing" {
  expect chosen([:release, :press(0, 0), :release, :move(3, 0), :release]).is_empty()
}
