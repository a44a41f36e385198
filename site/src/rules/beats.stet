// What a fall has to look like, told in frames: where the pieces are at the start and after each
// beat. None of this is built. falling.stet is proved to agree with it, so keep the two apart.
import ./grid { Spot }
import ./house { House, Kind, fits }

pub spec fn places(house: House) -> [Spot] { house.pieces.map(piece => piece.at) }

// Every piece has a square of its own, and it's one that the piece fits in.
pub spec fn is_possible(house: House, frame: [Spot]) -> Bool {
  frame.size == house.pieces.size
    and are_apart(frame)
    and every i, spot in frame { fits(house.plan, house.pieces[i].kind, spot) }
}

spec fn are_apart(frame: [Spot]) -> Bool {
  every later in 0..frame.size {
    every earlier in 0..later { frame[earlier] != frame[later] }
  }
}

// The squares that a piece is seen to leave, in order.
pub spec fn trail_in(frames: [List<Spot>], index: Int) -> [Spot] {
  if frames.size < 2 { return [] }
  earlier = trail_in(frames[..frames.size - 1], index)
  from = frames[frames.size - 2].get(index) else return earlier
  if frames[frames.size - 1].get(index) == from { earlier } else { earlier + [from] }
}

// The square that each piece in the last frame would fall into, if no other were in its way. A
// piece has none if it's out of the door, resting on something solid, or caught circling.
pub spec fn wishes_after(house: House, frames: [List<Spot>]) -> [Spot?] {
  frame = frames.last() else return []
  range_list(0, min(frame.size, house.pieces.size)).map(i => {
    wish(house, house.pieces[i].kind, frame[i], trail_in(frames, i))
  })
}

pub spec fn wish(house: House, kind: Kind, spot: Spot, trail: [Spot]) -> Spot? {
  to = try house.below(spot)
  if fits(house.plan, kind, to) and not trail.has(spot) { to } else { none }
}

// One beat. Of the pieces whose wished-for square is empty, the first in reading order moves, and
// its wish is spent. That repeats until none can.
pub spec fn after_beat(frame: [Spot], wishes: [Spot?]) -> [Spot] {
  require wishes.size == frame.size
  decreases wishes.count(to => to is not none)

  i = range_list(0, frame.size).first_where(i => goes_next(frame, wishes, i)) else return frame
  after_beat(frame.with_item_at(i, wishes[i] else frame[i]), wishes.with_item_at(i, none))
}

pub spec fn goes_next(frame: [Spot], wishes: [Spot?], index: Int) -> Bool {
  is_ready(frame, wishes, index) and every other, spot in frame {
    not (is_ready(frame, wishes, other) and spot.is_before(frame[index]))
  }
}

pub spec fn is_ready(frame: [Spot], wishes: [Spot?], index: Int) -> Bool {
  0 <= index < frame.size and wishes.get(index) is some(some(to)) and not frame.has(to)
}

// Each frame is just what one beat makes of the frame before it.
pub spec fn keeps_order(house: House, frames: [List<Spot>]) -> Bool {
  every beat in 1..frames.size {
    wishes = wishes_after(house, frames[..beat])
    wishes.size == frames[beat - 1].size and frames[beat] == after_beat(frames[beat - 1], wishes)
  }
}

// What a player would call unfair, and never sees, whatever the pieces wish for.
pub proof fn beat_is_fair(frame: [Spot], wishes: [Spot?]) {
  require wishes.size == frame.size and are_apart(frame)

  spec after = after_beat(frame, wishes)
  claim after.size == frame.size and are_apart(after)

  // No piece jumps: it stays where it is, or gets the one square that it wished for.
  claim every i, spot in after { spot == frame[i] or wishes[i] == spot }

  // No piece loses a square to one that's lower, or to one that's level and further right.
  claim every winner, spot in after {
    every loser, from in frame {
      if spot != frame[winner] and wishes[loser] == spot and loser != winner {
        frame[winner].y < from.y or (frame[winner].y == from.y and frame[winner].x < from.x)
      }
    }
  }

  // No piece waits over a square that ends the beat empty, so a stack falls together.
  claim every wished in wishes {
    if wished is some(to) { after.has(to) }
  }

  // No two pieces pass through each other.
  claim every i, spot in after {
    every j in 0..i { spot != frame[j] or after[j] != frame[i] }
  }

  decreases wishes.count(to => to is not none)

  if range_list(0, frame.size).first_where(i => goes_next(frame, wishes, i)) is some(i) {
    beat_is_fair(frame.with_item_at(i, wishes[i] else frame[i]), wishes.with_item_at(i, none))
  } else {
    prove every i in 0..frame.size { not is_ready(frame, wishes, i) } by {
      one_goes_next(frame, wishes, i)
    }
  }
}

// If any piece is ready, then one of them goes next.
proof fn one_goes_next(frame: [Spot], wishes: [Spot?], index: Int) {
  require 0 <= index < frame.size
  claim if is_ready(frame, wishes, index) {
    any i in 0..frame.size { goes_next(frame, wishes, i) }
  }

  decreases frame.count(spot => spot.is_before(frame[index]))

  rival = range_list(0, frame.size)
    .first_where(i => is_ready(frame, wishes, i) and frame[i].is_before(frame[index]))
  if rival is some(i) { one_goes_next(frame, wishes, i) }
}
