// The canvas, and the pointer on it.
import browser
import ./game
import ./keys
import ./picture/scene { Scene }
import ./picture/space { Camera }
import ./rules/grid { Spot }
import ./wording

// The pointer that's choosing a word. Any other is ignored until it lifts.
var held_by: Int? = none

fn spot_under(event: PointerEvent) -> Spot {
  Camera(game.house.plan, event.width, event.height).spot_at(event.x, event.y)
}

fn is_extra(event: PointerEvent) -> Bool { @held_by is some(id) and id != event.id }

fn press(event: PointerEvent) {
  if event.button != 0 or is_extra(event) { return }
  @held_by = event.id
  game.hide_cursor()

  // A mouse does this by itself, but a finger would leave the focus on the last button. Scrolling
  // would move the house under that finger.
  keys.focus_house(scrolls_into_view: false)
  game.press(spot_under(event))
}

fn move(event: PointerEvent) {
  if is_extra(event) { return }
  if @held_by is not none { game.hide_cursor() }
  game.point_at(spot_under(event))
}

fn release(event: PointerEvent) {
  if @held_by != event.id { return }
  @held_by = none
  game.release()
}

fn cancel() {
  @held_by = none
  game.deselect()
}

// A button that's let go in another window is never reported.
task cancel_on_blur {
  loop {
    await Window.wait_for(["blur"])
    cancel()
  }
}

fn animate(canvas: HTMLCanvasElement) {
  pen = canvas.get_context("2d") else return
  var last_frame = await Window.next_frame()
  loop {
    now = await Window.next_frame()
    is_still = Window.matches_media("(prefers-reduced-motion: reduce)")
    game.advance(if is_still { F64.infinity() } else { (now - last_frame) / 1000.0 })
    last_frame = now
    match_screen(canvas)
    scene.draw(
      pen,
      scene_at(if is_still { 0.0 } else { now / 1000.0 }),
      F64(canvas.width),
      F64(canvas.height),
    )
  }
}

fn scene_at(clock: F64) -> Scene {
  Scene {
    house: game.house,
    replay: game.last_replay(),
    selected: game.selected,
    preview: game.preview,
    hinted: game.hint?.revealed(),
    cursor: game.cursor,
    clock,
  }
}

// Gives the canvas a pixel for each of the screen's, so that its lines are sharp.
fn match_screen(canvas: HTMLCanvasElement) {
  width = (F64(canvas.client_width) * window.device_pixel_ratio).to_int_clamped(1, 8192)
  height = (F64(canvas.client_height) * window.device_pixel_ratio).to_int_clamped(1, 8192)
  if canvas.width != width { canvas.width = width }
  if canvas.height != height { canvas.height = height }
}

pub view Board() {
  <canvas
    id="board"
    role="application"
    tabindex="0"
    aria-label="The house"
    on.mount={await animate(element)}
    on.pointerdown={press(event)}
    on.pointermove={move(event)}
    on.pointerup={release(event)}
    on.pointercancel={if not is_extra(event) { cancel() }}
    on.keyup={keys.release_on_house(event)}
  ></canvas>
  <p id="cursor" class="sr-only" aria-live="polite">
    if game.cursor is some(spot) { {wording.square(game.house, spot)} }
  </p>
}
