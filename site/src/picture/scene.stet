// Draws one frame, from back to front.
import browser
import ../rules/grid { Line, Spot }
import ../rules/house { House }
import ../rules/plan { Room }
import ../rules/turn { Turn }
import ./door
import ./marks
import ./paint { Pen }
import ./pieces
import ./replay { Replay }
import ./rooms
import ./shell
import ./space { Camera, Point, angle_of, middle }
import ./stairs

pub data Scene {
  house: House,
  // This is the turn that led to `house`, which may still be playing out.
  replay: Replay?,
  selected: Line?,
  preview: Turn?,
  hinted: Line?,
  cursor: Spot?,
  // This is in seconds, and drives the things that move by themselves.
  clock: F64,
}

pub fn Scene.place(self, index: Int) -> Point {
  @replay?.place(index) else middle(@house.pieces[index].at)
}

pub fn Scene.room_angle(self, room: Room) -> F64 {
  @replay?.room_angle(room) else angle_of(@house.gravity(room))
}

pub fn draw(pen: Pen, shown: Scene, width: F64, height: F64) {
  plan = shown.house.plan
  begin_frame(pen, Camera(plan, width, height))
  shell.draw(pen, plan, shown.clock)
  for room in plan.rooms() {
    rooms.draw(pen, plan, room, shown.room_angle(room), shown.clock)
  }

  rooms.draw_doorways(pen, plan)
  stairs.draw(pen, plan)
  if shown.preview is some(next) { marks.draw_spotlight(pen, next) }
  draw_door(pen, shown)
  if shown.preview is some(next) { marks.draw_route(pen, next, shown.clock) }
  pieces.draw(pen, shown)
  if shown.preview is some(next) { marks.draw_destination(pen, shown.house, next) }
  if shown.selected is some(line) { marks.draw_reading(pen, line) }
  if shown.cursor is some(spot) and not shown.house.is_cat_out() { marks.draw_cursor(pen, spot) }
}

fn begin_frame(pen: Pen, camera: Camera) {
  pen.reset_transform()
  pen.clear_rect(0, 0, pen.canvas.width, pen.canvas.height)
  pen.set_transform(camera.scale, 0, 0, camera.scale, camera.left, camera.top)
  pen.line_cap = :round
  pen.line_join = :round
}

// The door opens just ahead of a basket that's on its way out.
fn draw_door(pen: Pen, shown: Scene) {
  basket = shown.place(shown.house.basket_index())
  for spot in shown.house.plan.spots_of(:front_door) {
    distance = (basket.x - F64(spot.x)).hypot(basket.y - F64(spot.y))
    opening = if shown.house.is_cat_out() { (1.5 - distance / 2.0).clamp(0.0, 1.0) } else { 0.0 }
    door.draw(pen, shown.house.plan, spot, opening, shown.clock)
  }
}
