// The blocks and the basket, at rest or partway through a turn.
import browser
import math { tau }
import ../rules/house { Piece }
import ./blocks { Finish }
import ./cat
import ./escape
import ./paint { Pen, disc, placed, stroke }
import ./replay { Replay, vanishing }
import ./scene { Scene }
import ./space { Point, angle_of, middle }

pub fn draw(pen: Pen, shown: Scene) {
  if shown.replay is some(last) and last.seconds < 1.0 { draw_vanishing(pen, last) }
  for index, piece in shown.house.pieces {
    if piece.kind is :block(letter) { draw_block(pen, shown, index, letter) }
  }

  draw_basket(pen, shown, shown.house.basket_index())
}

fn draw_block(pen: Pen, shown: Scene, index: Int, letter: u8) {
  place = shown.place(index)
  room = shown.house.plan.room_at(place.spot()) else panic("a block is always in a room")

  // The block rocks as it moves, and is level whenever it's squarely on a square.
  rocking = 0.09 * ((place.x + place.y) * tau / 2.0).sin()
  placed(pen, place, angle: rocking, () => {
    blocks.draw(
      pen,
      letter,
      finish_of(shown, shown.house.pieces[index]),
      room,
      shown.room_angle(room),
    )
    if is_caught(shown, index) { draw_caught_badge(pen) }
  })
}

fn finish_of(shown: Scene, piece: Piece) -> Finish {
  if shown.selected is some(line) and line.covers(piece.at) {
    return if shown.preview is none { :selected } else { :golden }
  }

  if shown.hinted is some(line) and line.covers(piece.at) { :hinted } else { :plain }
}

// Unlike a block, the basket turns to sit on whatever is now the floor.
fn draw_basket(pen: Pen, shown: Scene, index: Int) {
  spot = shown.house.pieces[index].at
  if shown.house.is_cat_out() and shown.replay is some(last) and last.seconds_at_rest() > 0.0 {
    return escape.draw(pen, shown.house.plan, spot, last.seconds_at_rest(), shown.clock)
  }

  resting = shown.house.plan.room_at(spot).map(room => shown.room_angle(room))
  angle = shown.replay?.piece_angle(index) else resting else 0.0
  placed(pen, shown.place(index), angle: angle, () => cat.draw(pen, shown.clock))
  if is_caught(shown, index) { placed(pen, middle(spot), () => draw_caught_badge(pen)) }
}

fn is_caught(shown: Scene, index: Int) -> Bool {
  shown.replay is some(last) and last.seconds_at_rest() >= 0.0 and last.turn.fall.is_caught(index)
}

fn draw_caught_badge(pen: Pen) {
  pen.translate(0.33, -0.33)
  disc(pen, "#3b2b4a", 0.0, 0.0, 0.17)
  stroke(pen, "#8fdad2", 0.035, "M.085 .04A.095 .095 0 1 1 .08 -.04m.01 -.07v.08h-.08")
}

// The word's letters pop in the order that they were read.
fn draw_vanishing(pen: Pen, last: Replay) {
  line = last.turn.line
  for i, letter in last.turn.word.bytes {
    age = max(2.0 * last.seconds / vanishing - F64(i) / F64(line.length), 0.0)
    place = middle(line.spot(i))
    if age < 1.0 {
      size = (1.0 - age) * (1.0 + 2.0 * age)
      placed(
        pen,
        place,
        size: size,
        () => blocks.draw(pen, letter, :golden, last.turn.room, angle_of(line.direction)),
      )
    }

    if 0.4 < age < 2.4 {
      draw_sparks(pen, place.toward(line.direction, 0.2 * age * age), (age - 0.4) / 2.0)
    }
  }
}

fn draw_sparks(pen: Pen, place: Point, age: F64) {
  for spark in 0..9 {
    reach = age.sqrt() * (0.5 + 0.2 * F64(spark % 3))
    placed(
      pen,
      place,
      angle: F64(spark) * tau / 9.0,
      () => disc(pen, "#ffe9a8", reach, 0.0, 0.08 * (1.0 - age)),
    )
  }
}
