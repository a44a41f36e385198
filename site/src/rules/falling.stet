// How everything falls after a word is read.
//
// Time passes in beats, and in a beat each piece falls at most one square, the way of the room that
// it's in. Of the pieces that can fall, the one that comes first in reading order always goes next.
// A piece that comes back to a square that it has left is caught there for the rest of the turn.
import ./beats {
  after_beat, goes_next, is_possible, is_ready, keeps_order, places, trail_in, wish, wishes_after,
}
import ./grid { Spot }
import ./house { House }

// A piece has the same index in `house.pieces`, in `trails` and in each of the `frames`.
pub type Fall {
  pub readonly house: House,
  // These are the squares that each piece has left, in order.
  pub readonly trails: List<List<Spot>>,
  // This is where the pieces were at the start, and after each beat.
  pub readonly frames: List<List<Spot>>,
}
  claim @trails.size == @house.pieces.size
  // No piece leaves a square twice, so none goes past its first repeated position.
  claim every trail in @trails { has_no_repeats(trail) }
  // Every move is one square long, and goes the way of the room that it starts in.
  claim every i, trail in @trails { follows_gravity(@house, trail, @house.pieces[i].at) }
  // No frame shows two pieces in one square, or a piece inside a wall or a stair.
  claim every frame in @frames { is_possible(@house, frame) }

spec fn has_no_repeats(trail: [Spot]) -> Bool {
  every later in 0..trail.size {
    every earlier in 0..later { trail[earlier] != trail[later] }
  }
}

spec fn follows_gravity(house: House, trail: [Spot], end: Spot) -> Bool {
  every i, spot in trail { house.below(spot) == (trail.get(i + 1) else end) }
}

// The two houses differ at most in where their pieces are.
pub spec fn is_rearranged(before: House, after: House) -> Bool {
  identical(after.plan, before.plan)
    and after.downs == before.downs
    and after.pieces.size == before.pieces.size
    and every i, piece in before.pieces { after.pieces[i].kind == piece.kind }
}

pub fn settle(house: House) -> Fall {
  claim terminates
  claim result.began_with(house)
  claim result.is_at_rest()
  claim result.is_shown_by_frames()
  claim keeps_order(house, result.frames)

  trails = List.filled(house.pieces.size, List<Spot>())
  var fall = Fall { house, trails, frames: [house.pieces.map(piece => piece.at)] }
  loop {
    invariant fall.began_with(house)
    invariant fall.is_shown_by_frames()
    invariant keeps_order(house, fall.frames)
    decreases fall.moves_left()

    spec earlier = fall.frames
    prove wishes_after(house, earlier) == fall.wishes(List.filled(fall.trails.size, false))
    if not fall.beat() { return fall }
    fall.frames.push(fall.house.pieces.map(piece => piece.at))

    // A new frame changes nothing about the beats before it.
    prove fall.frames[..fall.frames.size - 1] == earlier
    prove every beat in 1..earlier.size { fall.frames[..beat] == earlier[..beat] }
  }
}

// Nothing is left hanging in the air, unless it was caught circling.
pub spec fn Fall.is_at_rest(self) -> Bool {
  every i, piece in @house.pieces {
    if @house.below(piece.at) is some(to) and @house.has_space(piece.kind, to) {
      @trails[i].has(piece.at)
    }
  }
}

// The frames run from where the pieces began to where they stopped, by way of their trails, and no
// frame is the same as the one before it.
pub spec fn Fall.is_shown_by_frames(self) -> Bool {
  @frames.size >= 1
    and (every i, spot in @frames[0] { spot == @origin(i) })
    and @frames[@frames.size - 1] == places(@house)
    and (every i, trail in @trails { trail == trail_in(@frames, i) })
    and every beat in 1..@frames.size { @frames[beat] != @frames[beat - 1] }
}

pub spec fn Fall.began_with(self, start: House) -> Bool {
  is_rearranged(start, @house) and every i, piece in start.pieces { @origin(i) == piece.at }
}

spec fn Fall.continues(self, earlier: Fall) -> Bool {
  is_rearranged(earlier.house, @house)
    and @frames == earlier.frames
    and every i in 0..@trails.size { @origin(i) == earlier.origin(i) }
}

// The piece has gone at most one square since `earlier`, and its trail has grown to match.
spec fn Fall.has_stepped(self, earlier: Fall, index: Int, has_moved: Bool) -> Bool {
  from = earlier.house.pieces[index].at
  if has_moved {
    @house.pieces[index].at != from and @trails[index] == earlier.trails[index] + [from]
  } else {
    @house.pieces[index].at == from and @trails[index] == earlier.trails[index]
  }
}

// A piece that has moved in this beat has spent its wish.
spec fn Fall.wishes(self, has_moved: [Bool]) -> [Spot?] {
  range_list(0, @trails.size).map(i => {
    piece = @house.pieces[i]
    if has_moved.get(i) == true { none } else { wish(@house, piece.kind, piece.at, @trails[i]) }
  })
}

pub spec fn Fall.origin(self, index: Int) -> Spot {
  @trails[index].first() else @house.pieces[index].at
}

// A piece can leave each square of the house once at most, which is why every fall ends.
spec fn Fall.moves_left(self) -> Int {
  @trails.sum(trail => max(@house.plan.tiles.size - trail.size, 0))
}

pub fn Fall.is_caught(self, index: Int) -> Bool { @trails[index].has(@house.pieces[index].at) }

// Returns false if nothing could move. A piece may follow into a square that was left in the same
// beat, so a stack falls in one piece whichever way it's going.
fn Fall.beat(edit self) -> Bool {
  claim if result { @moves_left() < old @moves_left() }
  claim result or every i in 0..@trails.size { not @can_fall(i) }
  claim @continues(old self)
  claim result == (places(@house) != places(old @house))

  // The pieces move in the one fixed order, until none can.
  spec outcome =
    after_beat(places(old @house), (old self).wishes(List.filled(old @trails.size, false)))
  claim places(@house) == outcome

  // No piece moves twice in a beat.
  claim every i, piece in @house.pieces {
    @has_stepped(old self, i, piece.at != old @house.pieces[i].at)
  }

  var has_moved = List.filled(@trails.size, false)
  while @next_to_fall(has_moved) is some(index) {
    invariant @moves_left() + Int(has_moved.has(true)) <= old @moves_left()
    invariant @continues(old self) and has_moved.size == @trails.size
    invariant every i, moved in has_moved { @has_stepped(old self, i, moved) }
    invariant after_beat(places(@house), @wishes(has_moved)) == outcome
    decreases @moves_left()

    // The piece that was picked is the one that `after_beat` would move.
    spec frame = places(@house)
    spec wishes = @wishes(has_moved)
    prove every i in 0..@trails.size {
      is_ready(frame, wishes, i) == (not has_moved[i] and @can_fall(i))
    }

    prove goes_next(frame, wishes, index)
    prove every i in 0..frame.size {
      if goes_next(frame, wishes, i) { i == index }
    }

    @drop(index)
    has_moved[index] = true
    prove places(@house) == frame.with_item_at(index, wishes[index] else frame[index])
    prove @wishes(has_moved) == wishes.with_item_at(index, none)
  }

  prove every i in 0..@trails.size { not is_ready(places(@house), @wishes(has_moved), i) }

  has_moved.has(true)
}

fn Fall.next_to_fall(self, has_moved: [Bool]) -> Int? {
  proved require has_moved.size == @trails.size
  claim if result is some(i) { 0 <= i < @trails.size and not has_moved[i] and @can_fall(i) }

  // No piece that's ready to fall is passed over for one that comes later in reading order.
  claim every i, piece in @house.pieces {
    if not has_moved[i] and @can_fall(i) {
      result is some(chosen) and (chosen == i or @house.pieces[chosen].at.is_before(piece.at))
    }
  }

  var first: Int? = none
  for i, piece in @house.pieces {
    if first is some(rival) and @house.pieces[rival].at.is_before(piece.at) { continue }
    if not has_moved[i] and @can_fall(i) { first = i }
  }

  first
}

fn Fall.can_fall(self, index: Int) -> Bool {
  proved require 0 <= index < @trails.size
  claim never panics

  piece = @house.pieces[index]
  to = @house.below(piece.at) else return false
  @house.has_space(piece.kind, to) and not @is_caught(index)
}

fn Fall.drop(edit self, index: Int) {
  proved require 0 <= index < @trails.size and @can_fall(index)
  claim @moves_left() < old @moves_left()
  claim @continues(old self)
  claim every i in 0..@trails.size { @has_stepped(old self, i, i == index) }
  claim (old @house).below(old @house.pieces[index].at) == @house.pieces[index].at

  from = @house.pieces[index].at
  @house.move(index, @house.below(from) else never)
  @trails[index].push(from)
  proof pigeonhole(@trails[index], spot => spot, @house.plan.tiles.keys())
}
