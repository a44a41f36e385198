// Squares, and the four directions between them. As on a screen, y grows downward.
import json { Json }

pub table Direction | dx: Int | dy: Int | arrow: Str {
  down              | 0       | 1       | "↓"
  left              | -1      | 0       | "←"
  up                | 0       | -1      | "↑"
  right             | 1       | 0       | "→"
}

pub Direction is Json

pub data Spot { x: Int, y: Int }

pub fn Spot.toward(self, direction: Direction, steps: Int = 1) -> Spot {
  // Every other claim goes by the table above, so this one spells the directions out without it.
  claim match direction {
    :down => result.x == @x and result.y == @y + steps
    :left => result.x == @x - steps and result.y == @y
    :up => result.x == @x and result.y == @y - steps
    :right => result.x == @x + steps and result.y == @y
  }

  Spot { x: @x + direction.dx * steps, y: @y + direction.dy * steps }
}

// A step in any direction from here can't overflow.
pub fn Spot.has_neighbors(self) -> Bool {
  Int.min_value() < @x < Int.max_value() and Int.min_value() < @y < Int.max_value()
}

// This is the order of a page of text: higher squares first, and then from left to right.
pub fn Spot.is_before(self, other: Spot) -> Bool {
  claim if @y != other.y { result == (@y < other.y) } else { result == (@x < other.x) }

  @y < other.y or (@y == other.y and @x < other.x)
}

// Of any two squares exactly one comes first, and the order never goes round in a circle.
pub proof fn order_has_no_ties(a: Spot, b: Spot, c: Spot) {
  claim a == b or a.is_before(b) != b.is_before(a)
  claim if a.is_before(b) and b.is_before(c) { a.is_before(c) }
}

expect [Direction.down, :left, :up, :right].map(way => way.arrow).join("") == "↓←↑→"
expect Spot { x: 2, y: 5 }.toward(:up, steps: 3) == Spot { x: 2, y: 2 }
expect Spot { x: 9, y: 0 }.is_before(Spot { x: 0, y: 1 })

// A straight run of squares, in the order that they're read.
pub data Line { start: Spot, direction: Direction, length: Size }

pub fn Line.spot(self, index: Int) -> Spot {
  claim @reaches(result, index)

  @start.toward(@direction, steps: index)
}

// The spot is this many squares along the line. Unlike `spot`, this can't overflow.
pub spec fn Line.reaches(self, spot: Spot, steps: Int) -> Bool {
  match @direction {
    :down => spot.x == @start.x and spot.y == @start.y + steps
    :left => spot.x == @start.x - steps and spot.y == @start.y
    :up => spot.x == @start.x and spot.y == @start.y - steps
    :right => spot.x == @start.x + steps and spot.y == @start.y
  }
}

pub fn Line.end(self) -> Spot { @spot(@length - 1) }

pub fn Line.covers(self, spot: Spot) -> Bool {
  claim result == any i in 0..@length { @reaches(spot, i) }

  for i in 0..@length {
    if @spot(i) == spot { return true }
  }

  false
}
