// Draws one frame, from back to front.
import browser
import ../rules/house { House }
import ../rules/plan { Room }
import ./blocks
import ./cat
import ./door
import ./paint { Pen, placed }
import ./rooms
import ./shell
import ./space { Camera, angle_of, middle }
import ./stairs

// `clock` is in seconds, and drives the things that move by themselves.
pub data Scene { house: House, clock: F64 }

pub fn draw(pen: Pen, scene: Scene, width: F64, height: F64) {
  plan = scene.house.plan
  camera = Camera(plan, width, height)
  pen.reset_transform()
  pen.clear_rect(0, 0, width, height)
  pen.set_transform(camera.scale, 0, 0, camera.scale, camera.left, camera.top)
  pen.line_cap = :round
  pen.line_join = :round
  shell.draw(pen, plan, scene.clock)
  for room in Room.all {
    rooms.draw(pen, plan, room, angle_of(scene.house.gravity(room)), scene.clock)
  }

  rooms.draw_doorways(pen, plan)
  stairs.draw(pen, plan)
  for spot in plan.spots_of(:front_door) { door.draw(pen, plan, spot, 0.0, scene.clock) }
  for piece in scene.house.pieces {
    placed(pen, middle(piece.at), () => match piece.kind {
      :block(letter) => blocks.draw(pen, letter, :plain)
      :basket => cat.draw(pen, scene.clock)
    })
  }
}
