import random
import ./rules/agreement { tangle }
import ./rules/helpers { at }
import ./rules/sketch { build }
import ./rules/turn { letters_on, readable_lines }

type Step = press(x: Int, y: Int) | move(x: Int, y: Int) | release

// The letters of each line that these steps choose.
fn chosen(steps: [Step]) -> List<Text> {
  house = build("STAR.X pppppp\n@O.... pppppp", [])
  var state = Selection.idle, found = List<Text>()
  for step in steps {
    match step {
      :press(x, y) => state.press(house, at(x, y))
      :move(x, y) => state.move(at(x, y))
      :release => {
        line = state.release(house) else continue
        found.push(letters_on(house, line)?.utf8_lossy() else "a gap")
      }
    }
  }

  found
}

test "a drag reads from where it began" {
  expect chosen([:press(3, 0), :move(1, 0), :release]) == ["RAT"]
  expect chosen([:press(1, 0), :move(1, 1), :release]) == ["TO"]
}

test "a drag may wobble and overshoot, and stops at a gap or the basket" {
  expect chosen([:press(0, 0), :move(5, 1), :release]) == ["STAR"]
  expect chosen([:press(0, 0), :move(0, 1), :release]).is_empty()
}

test "sliding back to the first letter chooses nothing, and leaves nothing marked" {
  expect chosen([:press(0, 0), :move(3, 0), :move(0, 0), :release, :press(3, 0), :release])
    .is_empty()
}

test "two taps choose a word, and a second tap on the same block unmarks it" {
  expect chosen([:press(3, 0), :release, :press(0, 0), :release]) == ["RATS"]
  expect chosen([:press(3, 0), :release, :press(3, 0), :release, :press(0, 0), :release]).is_empty()
}

test "a stray tap doesn't spoil the next word" {
  expect chosen([:press(0, 0), :release, :press(1, 0), :move(3, 0), :release]) == ["TAR"]
  expect chosen([:press(5, 0), :release, :press(1, 0), :release, :press(3, 0), :release]) == ["TAR"]
}

test "a release with no press chooses nothing" {
  expect chosen([:release, :press(0, 0), :release, :move(3, 0), :release]).is_empty()
}

test "any word in any house can be chosen, by a drag or by two taps" (seed: Int) {
  var rng = random.new(seed)
  house = tangle(edit rng).house
  for line in readable_lines(house) {
    var dragged = Selection.idle, tapped = Selection.idle
    dragged.press(house, line.start)
    dragged.move(line.end())
    expect dragged.release(house) == line and dragged == :idle
    tapped.press(house, line.start)
    expect tapped.release(house) is none
    tapped.press(house, line.end())
    expect tapped.release(house) == line and tapped == :idle
  }
}

// The prompt spells the selection out, and would panic at a gap.
test "whatever the pointer does, only blocks are selected, and what's read is what was shown" (
  seed: Int,
) {
  var rng = random.new(seed), state = Selection.idle
  house = tangle(edit rng).house
  for _step in 0..60 {
    spot = at(rng.between(-1, 5), rng.between(-1, 4))
    shown = state.line(house)
    match rng.below(3) {
      0 => state.press(house, spot)
      1 => state.move(spot)
      else => if state.release(house) is some(line) { expect shown == line }
    }

    if state.line(house) is some(line) { expect letters_on(house, line) is not none }
  }
}
