// Draws one frame, from back to front.
import browser
import ../rules/grid { Line }
import ../rules/house { House, Piece }
import ../rules/plan { Room }
import ../rules/turn { Turn }
import ./blocks
import ./cat
import ./door
import ./paint { Pen, placed }
import ./rooms
import ./shell
import ./space { Camera, angle_of, middle }
import ./stairs

// `clock` is in seconds, and drives the things that move by themselves.
pub data Scene { house: House, selected: Line?, preview: Turn?, clock: F64 }

pub fn draw(pen: Pen, scene: Scene, width: F64, height: F64) {
  plan = scene.house.plan
  camera = Camera(plan, width, height)
  pen.reset_transform()
  pen.clear_rect(0, 0, width, height)
  pen.set_transform(camera.scale, 0, 0, camera.scale, camera.left, camera.top)
  pen.line_cap = :round
  pen.line_join = :round
  shell.draw(pen, plan, scene.clock)
  for room in Room.all {
    rooms.draw(pen, plan, room, angle_of(scene.house.gravity(room)), scene.clock)
  }

  rooms.draw_doorways(pen, plan)
  stairs.draw(pen, plan)
  for spot in plan.spots_of(:front_door) { door.draw(pen, plan, spot, 0.0, scene.clock) }
  for piece in scene.house.pieces {
    placed(pen, middle(piece.at), () => draw_piece(pen, scene, piece))
  }
}

fn draw_piece(pen: Pen, scene: Scene, piece: Piece) {
  :block(letter) = piece.kind else return cat.draw(pen, scene.clock)
  room = scene.house.plan.room_at(piece.at) else panic("a block is always in a room")
  blocks.draw(pen, letter, finish_of(scene, piece), room)
}

fn finish_of(scene: Scene, piece: Piece) -> blocks.Finish {
  is_selected = scene.selected is some(line) and line.covers(piece.at)
  if not is_selected { :plain } else if scene.preview is none { :selected } else { :golden }
}
