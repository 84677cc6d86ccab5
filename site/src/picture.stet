// The canvas, and the loop that moves the game on and draws it.
import browser
import ./art/brush { Brush, resize }
import ./art/scene { draw_scene, draw_title_scene }
import ./art/stage { Stage }
import ./game
import ./menu

pub view Picture() {
  <canvas
    role="img"
    aria-label="The road out of the village"
    on.mount={await animate(element)}
  ></canvas>
}

fn animate(canvas: HTMLCanvasElement) {
  brush = Brush.on(canvas) else panic("the canvas has no 2D context")
  var last_frame = await next_frame_ms()
  loop {
    now = await next_frame_ms()
    game.pass_time(now - last_frame)
    last_frame = now
    paint(canvas, brush)
  }
}

// Rounding the times, and not the gaps between them, keeps the game's clock from drifting.
fn next_frame_ms() -> Int {
  now = await Window.next_frame()
  now.round().to_int() else panic("a frame has no time")
}

fn paint(canvas: HTMLCanvasElement, brush: Brush) {
  (width, height) = (F64(canvas.client_width), F64(canvas.client_height))
  if width < 1.0 or height < 1.0 { return }
  sharpness = min(window.device_pixel_ratio, 2.0)
  resize(canvas, (width * sharpness).round(), (height * sharpness).round())
  stage = Stage(width, height)
  brush.at(0.0, 0.0, () => draw(brush, stage), scale: stage.scale * sharpness)
}

fn draw(brush: Brush, stage: Stage) {
  match game.screen {
    :title => draw_title_scene(brush, stage, menu.backdrop, game.motion)
    else => draw_scene(brush, stage, game.day, game.motion)
  }
}
