// The canvas, and the loop that paints it.
import browser
import ./game
import ./paint/brush { Pen }
import ./paint/camera { Camera }
import ./paint/framing { frame, glide }
import ./rules/curves { mix }
import ./paint/scene { paint_scene }

pub view Stage() {
  <canvas
    class="stage"
    role="img"
    aria-label="The meadow"
    on.pointerdown={if event.button == 0 { game.press() }}
    on.mount={await animate(element)}
  ></canvas>
}

fn animate(canvas: HTMLCanvasElement) {
  pen = canvas.get_context("2d", alpha: false) else return
  var camera = frame_for(canvas, pen), twilight = 1.0, last_frame = 0.0
  loop {
    now = await Window.next_frame()
    seconds = (now - last_frame) / 1000.0
    last_frame = now
    camera = glide(camera, frame_for(canvas, pen), 1.0 - (-3.2 * seconds).exp())
    is_dawn = game.stage == :settled
    twilight = mix(twilight, if is_dawn { 1.0 } else { 0.0 }, 1.0 - (-1.1 * seconds).exp())
    paint_scene(pen, camera, game.journey, twilight, now / 1000.0)
  }
}

fn frame_for(canvas: HTMLCanvasElement, pen: Pen) -> Camera {
  (width, height) = fit(canvas, pen)
  frame(game.journey, width, height)
}

// Gives the canvas as many pixels as it covers on the screen, and returns its size in CSS pixels.
fn fit(canvas: HTMLCanvasElement, pen: Pen) -> (F64, F64) {
  (width, height) = (F64(max(canvas.client_width, 1)), F64(max(canvas.client_height, 1)))
  density = min(window.device_pixel_ratio, 2.0)
  (across, down) = ((width * density).to_int_clamped(), (height * density).to_int_clamped())
  if canvas.width != across or canvas.height != down {
    canvas.width = across
    canvas.height = down
  }

  pen.set_transform(density, 0, 0, density, 0, 0)
  (width, height)
}
