// A house at one moment: its plan, which way each room falls, and where everything lies.
import ./grid { Direction, Line, Spot }
import ./plan { Plan, Room }

pub type Kind = basket | block(letter: u8)
pub data Piece { kind: Kind, at: Spot }

// The front door opens only for the cat, so a block rests on it as it would on a wall.
pub fn fits(plan: Plan, kind: Kind, spot: Spot) -> Bool {
  spec is_door = plan.tiles.get(spot) == some(:front_door)
  claim result == (plan.room_at(spot) is not none or (is_door and kind == :basket))

  match plan.tile(spot) {
    :space(_) => true
    :front_door => kind == :basket
    :wall | :stair => false
  }
}

pub type House {
  pub readonly plan: Frozen<Plan>,
  pub readonly downs: [Direction; 5],
  pub readonly pieces: List<Piece>,
}
  // No two pieces ever share a square.
  claim every i, a in @pieces {
    every j, b in @pieces { i == j or a.at != b.at }
  }
  // Nothing is ever inside a wall or a stair.
  claim every piece in @pieces { fits(@plan, piece.kind, piece.at) }

pub fn House.new(take plan: Plan) -> House {
  House { plan: Frozen.of(plan), downs: [Direction.down; 5], pieces: [] }
}

pub fn House.gravity(self, room: Room) -> Direction { @downs[Int(room)] }

// The square that a piece here is pulled toward. Only a room pulls.
pub fn House.below(self, spot: Spot) -> Spot? {
  claim never panics
  claim match @plan.room_at(spot).map(room => @gravity(room)) {
    none => result is none
    some(:down) => result is some(to) and to.x == spot.x and to.y == spot.y + 1
    some(:left) => result is some(to) and to.x == spot.x - 1 and to.y == spot.y
    some(:up) => result is some(to) and to.x == spot.x and to.y == spot.y - 1
    some(:right) => result is some(to) and to.x == spot.x + 1 and to.y == spot.y
  }

  spot.toward(@gravity(try @plan.room_at(spot)))
}

pub fn House.kind_at(self, spot: Spot) -> Kind? {
  claim every piece in @pieces {
    if piece.at == spot { result == piece.kind }
  }

  claim if result is some(kind) { @pieces.has(Piece { kind, at: spot }) }

  @pieces.first_where(piece => piece.at == spot)?.kind
}

pub fn House.has_space(self, kind: Kind, spot: Spot) -> Bool {
  claim result == (fits(@plan, kind, spot) and @kind_at(spot) is none)

  fits(@plan, kind, spot) and @pieces.all(piece => piece.at != spot)
}

pub fn House.basket_index(self) -> Int {
  @pieces.find_where(piece => piece.kind == :basket) else panic("every level has a cat")
}

pub fn House.is_cat_out(self) -> Bool {
  // Nothing but the cat can be outside the rooms, and the door is the only place for it.
  claim result == any piece in @pieces { @plan.room_at(piece.at) is none }

  @pieces.any(piece => piece.kind == :basket and @plan.tile(piece.at) == :front_door)
}

// Returns false, and adds nothing, if the square is solid or taken.
pub fn House.add(edit self, piece: Piece) -> Bool {
  claim result == (old self).has_space(piece.kind, piece.at)
  claim @pieces == if result { old @pieces + [piece] } else { old @pieces }

  if not @has_space(piece.kind, piece.at) { return false }
  @pieces.push(piece)
  true
}

pub fn House.move(edit self, index: Int, to: Spot) {
  proved require 0 <= index < @pieces.size and @has_space(@pieces[index].kind, to)

  @pieces[index].at = to
}

pub fn House.swing(edit self, room: Room, direction: Direction) { @downs[Int(room)] = direction }

pub fn House.clear(edit self, line: Line) {
  proved require any piece in @pieces { line.reaches(piece.at, line.length - 1) }
  claim never panics

  @pieces.retain(piece => not line.covers(piece.at))
}
