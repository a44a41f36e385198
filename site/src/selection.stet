// Choosing a word, by dragging along it or by tapping its first letter and then its last.
import ./rules/grid { Direction, Line, Spot }
import ./rules/house { House }

// A first letter that has been tapped is `marked`. A press becomes a drag when it leaves its
// square.
pub type Selection =
  | idle
  | pressed(start: Spot, pointer: Spot)
  | dragging(start: Spot, pointer: Spot)
  | marked(start: Spot, pointer: Spot)

pub fn Selection.line(self, house: House) -> Line? {
  match self {
    :idle => none
    :pressed(start, pointer) | :dragging(start, pointer) => line_toward(house, start, pointer)

    // Unlike a drag, a second tap has to be right on the last letter.
    :marked(start, pointer) => {
      line = line_toward(house, start, pointer)
      if line.end() == pointer { line } else { Line { ..line, length: 1 } }
    }
  }
}

pub fn Selection.press(edit self, house: House, spot: Spot) {
  // If a line is shown from a marked letter to the pointer, a press there takes hold of that line.
  claim if old self is :marked(_, pointer)
      and pointer == spot
      and (old self).line(house) is some(shown) {
    shown.length <= 1 or (self is :pressed(_, _) and @line(house) == shown)
  }

  self = match self {
    _ if not has_block(house, spot) => :idle
    :marked(start, _) if start == spot => :dragging(spot, spot)
    :marked(start, _) if line_toward(house, start, spot).end() == spot => :pressed(start, spot)
    else => :pressed(spot, spot)
  }
}

pub fn Selection.move(edit self, spot: Spot) {
  self = match self {
    :pressed(_, pointer) if pointer != spot => :dragging(pointer, spot)
    :dragging(start, _) => :dragging(start, spot)
    :marked(start, _) => :marked(start, spot)
    else => return
  }
}

// Returns the line that was chosen, if this finishes one. A drag that ends where it began is
// dropped.
pub fn Selection.release(edit self, house: House) -> Line? {
  // Letting go of two or more blocks chooses just the line that's shown, and nothing else chooses
  // one.
  spec shown = (old self).line(house)
  spec is_held = old self is :pressed(_, _) | :dragging(_, _)
  claim result == if is_held and shown is some(line) and line.length > 1 { shown } else { none }

  if self is :marked(_, _) { return none }
  line = try @line(house)
  self = if line.length == 1 and self is :pressed(_, _) {
    :marked(line.start, line.start)
  } else {
    :idle
  }

  if line.length > 1 { line } else { none }
}

// A hand wobbles and overshoots, so this takes the nearest direction and stops at the last block.
fn line_toward(house: House, start: Spot, pointer: Spot) -> Line {
  (across, along) = (pointer.x - start.x, pointer.y - start.y)
  direction = Direction.all.max_by(way => way.dx * across + way.dy * along) else never
  reach = max(across.abs(), along.abs())
  var line = Line { start, direction, length: 1 }
  while line.length <= reach and has_block(house, line.spot(line.length)) { line.length += 1 }

  line
}

fn has_block(house: House, spot: Spot) -> Bool { house.kind_at(spot) is some(:block(_)) }
