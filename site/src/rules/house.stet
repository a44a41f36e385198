// A house at one moment: its plan, which way each room falls, and where everything lies.
import ./grid { Direction, Line, Spot }
import ./plan { Plan, Room }

pub type Kind = basket | block(letter: u8)
pub data Piece { kind: Kind, at: Spot }

// The front door opens only for the cat, so a block rests on it as it would on a wall.
pub fn fits(plan: Plan, kind: Kind, spot: Spot) -> Bool {
  match plan.tile(spot) {
    :space(_) => true
    :front_door => kind == :basket
    :wall | :stair => false
  }
}

pub type House {
  pub readonly plan: Frozen<Plan>,
  pub readonly downs: [Direction; 5],
  pub readonly pieces: List<Piece>,
}
  // No two pieces ever share a square.
  claim every i, a in @pieces {
    every j, b in @pieces { i == j or a.at != b.at }
  }
  // Nothing is ever inside a wall or a stair.
  claim every piece in @pieces { fits(@plan, piece.kind, piece.at) }

pub fn House.new(take plan: Plan) -> House {
  House { plan: Frozen.of(plan), downs: [Direction.down; 5], pieces: [] }
}

pub fn House.gravity(self, room: Room) -> Direction { @downs[Int(room)] }

// The square that a piece here is pulled toward. Only a room pulls.
pub fn House.below(self, spot: Spot) -> Spot? { spot.toward(@gravity(try @plan.room_at(spot))) }

pub fn House.kind_at(self, spot: Spot) -> Kind? {
  @pieces.first_where(piece => piece.at == spot)?.kind
}

pub fn House.has_space(self, kind: Kind, spot: Spot) -> Bool {
  fits(@plan, kind, spot) and @pieces.all(piece => piece.at != spot)
}

pub fn House.basket_index(self) -> Int {
  @pieces.find_where(piece => piece.kind == :basket) else panic("every level has a cat")
}

pub fn House.is_cat_out(self) -> Bool {
  @pieces.any(piece => piece.kind == :basket and @plan.tile(piece.at) == :front_door)
}

// Returns false, and adds nothing, if the square is solid or taken.
pub fn House.add(edit self, piece: Piece) -> Bool {
  if not @has_space(piece.kind, piece.at) { return false }
  @pieces.push(piece)
  true
}

pub fn House.move(edit self, index: Int, to: Spot) {
  proved require 0 <= index < @pieces.size and @has_space(@pieces[index].kind, to)

  @pieces[index].at = to
}

pub fn House.swing(edit self, room: Room, direction: Direction) { @downs[Int(room)] = direction }

pub fn House.clear(edit self, line: Line) { @pieces.retain(piece => not line.covers(piece.at)) }
