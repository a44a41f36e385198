// What a fall has to look like, told in frames: where the pieces are at the start and after each
// beat. None of this is built. falling.stet is proved to agree with it, so keep the two apart.
import ./grid { Spot }
import ./house { House, Kind, fits }

pub spec fn places(house: House) -> [Spot] { house.pieces.map(piece => piece.at) }

// Every piece has a square of its own, and it's one that the piece fits in.
pub spec fn is_possible(house: House, frame: [Spot]) -> Bool {
  frame.size == house.pieces.size
    and are_apart(frame)
    and every i, spot in frame { fits(house.plan, house.pieces[i].kind, spot) }
}

spec fn are_apart(frame: [Spot]) -> Bool {
  every later in 0..frame.size {
    every earlier in 0..later { frame[earlier] != frame[later] }
  }
}

// The squares that a piece is seen to leave, in order.
pub spec fn trail_in(frames: [List<Spot>], index: Int) -> [Spot] {
  if frames.size < 2 { return [] }
  earlier = trail_in(frames[..frames.size - 1], index)
  from = frames[frames.size - 2].get(index) else return earlier
  if frames[frames.size - 1].get(index) == from { earlier } else { earlier + [from] }
}
