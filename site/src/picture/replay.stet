// A turn, spread out over time. The rules have already decided it, so this can be cut short freely.
import math { tau }
import ../rules/grid { Spot }
import ../rules/house { House }
import ../rules/plan { Room }
import ../rules/turn { Turn }
import ./space { Point, angle_of, middle }

// Nothing falls until the word has had this many seconds to vanish.
pub const vanishing = 0.55
const beats_a_second = 10.0

// The fall gathers speed for this many seconds.
const run_up = 0.4

// `seconds` is the time since the word was read.
pub data Replay { before: House, turn: Turn, seconds: F64 }

pub fn duration(turn: Turn) -> F64 {
  vanishing + run_up + F64(turn.fall.frames.size - 1) / beats_a_second
}

// How many times something has come to a stop in the turn's first `seconds`.
pub fn landings(turn: Turn, seconds: F64) -> Int {
  frames = turn.fall.frames
  last = frames.size - 1
  var count = 0
  for beat in 1..=beats_after(seconds).floor().to_int_clamped(0, last) {
    for i, spot in frames[beat] {
      if spot != frames[beat - 1][i] and spot == frames[min(beat + 1, last)][i] { count += 1 }
    }
  }

  count
}

// This is negative while things are still falling.
pub fn Replay.seconds_at_rest(self) -> F64 { @seconds - duration(@turn) }

fn beats_after(seconds: F64) -> F64 {
  falling = max(seconds - vanishing, 0.0)
  beats_a_second
    * if falling < run_up { falling * falling / (2.0 * run_up) } else { falling - run_up / 2.0 }
}

pub fn Replay.place(self, index: Int) -> Point {
  (from, to, share) = @stride(index)
  middle(from).blend(middle(to), share)
}

// A room's gravity swings past its new direction and settles back, as a pendulum would.
pub fn Replay.room_angle(self, room: Room) -> F64 {
  swung = 1.0 - (-4.0 * @seconds).exp() * (6.0 * @seconds).cos()
  blend_angles(angle_of(@before.gravity(room)), angle_of(@turn.fall.house.gravity(room)), swung)
}

// The way that gravity is drawn where this piece is, which turns as it goes through a doorway.
pub fn Replay.piece_angle(self, index: Int) -> F64 {
  (from, to, share) = @stride(index)
  blend_angles(@angle_at(from), @angle_at(to), share)
}

fn Replay.angle_at(self, spot: Spot) -> F64 {
  @before.plan.room_at(spot).map(room => @room_angle(room)) else 0.0
}

// The two squares that a piece is between, and how far it has come.
fn Replay.stride(self, index: Int) -> (Spot, Spot, F64) {
  frames = @turn.fall.frames
  beats = min(beats_after(@seconds), F64(frames.size - 1))
  earlier = frames[beats.floor().to_int_clamped()]
  later = frames[beats.ceil().to_int_clamped()]

  // A piece can't slide into a corner while another slides out of it, so the straight parts of a
  // queue share the beat, from the front to the back. Played backward, the back is the front.
  (ahead, behind) = (corners_ahead(earlier, later, index), corners_ahead(later, earlier, index))
  share = (beats - beats.floor()) * F64(ahead + 1 + behind) - F64(ahead)
  (earlier[index], later[index], share.clamp(0.0, 1.0))
}

// How many corners there are in the queue that this piece follows from one frame to the next. A
// queue always has a front, since a full ring never moves.
fn corners_ahead(earlier: [Spot], later: [Spot], index: Int) -> Int {
  (from, to) = (earlier[index], later[index])
  if from == to { return 0 }
  leader = earlier.find(to) else return 0
  is_corner = later[leader].x != from.x and later[leader].y != from.y
  Int(is_corner) + corners_ahead(earlier, later, leader)
}

// Goes the shorter way round.
fn blend_angles(from: F64, to: F64, share: F64) -> F64 {
  from + share * ((to - from + tau / 2.0).floor_mod(tau) - tau / 2.0)
}
