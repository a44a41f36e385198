// The canvas.
import browser
import ./levels
import ./picture/scene { Scene }

fn animate(canvas: HTMLCanvasElement) {
  pen = canvas.get_context("2d") else return
  house = levels.all[0].house()
  loop {
    now = await Window.next_frame()
    match_screen(canvas)
    scene.draw(pen, Scene { house, clock: now / 1000.0 }, F64(canvas.width), F64(canvas.height))
  }
}

// Gives the canvas a pixel for each of the screen's, so that its lines are sharp.
fn match_screen(canvas: HTMLCanvasElement) {
  width = (F64(canvas.client_width) * window.device_pixel_ratio).to_int_clamped(1, 8192)
  height = (F64(canvas.client_height) * window.device_pixel_ratio).to_int_clamped(1, 8192)
  if canvas.width != width { canvas.width = width }
  if canvas.height != height { canvas.height = height }
}

pub view Board() {
  <canvas id="board" role="img" aria-label="The house" on.mount={await animate(element)}></canvas>
}
