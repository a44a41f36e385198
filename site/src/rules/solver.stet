// Finds the way out of a house, for hints and for testing the levels.
import ./grid { Direction, Line }
import ./house { House, Piece }
import ./turn { play, readable_lines }

data Route { house: House, lines: List<Line> }

// Returns the fewest words that get the cat out, or none if no words can. Each word takes blocks
// away, so there are only so many houses to try.
pub fn solve(start: House) -> List<Line>? {
  if start.is_cat_out() { return [] }
  var waiting = Deque<Route>(), seen = Set<Position>()
  waiting.push_back(Route { house: start, lines: [] })
  while waiting.pop_front() is some(route) {
    // If TRAP and RAP both work, TRAP makes the better hint.
    for line in readable_lines(route.house).sorted_by(found => -found.length) {
      turn = play(route.house, line) catch _ { panic("a readable line was refused") }
      house = turn.fall.house
      if house.is_cat_out() { return route.lines + [line] }
      if seen.add(position_of(house)) {
        waiting.push_back(Route { house, lines: route.lines + [line] })
      }
    }
  }

  none
}

// Two houses play alike if they differ only in the order in which their pieces are listed.
data Position { downs: [Direction; 5], pieces: List<Piece> }

fn position_of(house: House) -> Position {
  Position { downs: house.downs, pieces: house.pieces.sorted_by(piece => (piece.at.y, piece.at.x)) }
}
