// The canvas, and the loop that paints it.
import browser
import page
import ./cover
import ./game
import ./paint/brush { Pen }
import ./paint/framing { frame, glide }
import ./pointer
import ./rules/curves { mix }
import ./paint/poster { paint_poster, poster_journey }
import ./paint/scene { paint_scene }

pub view Stage() {
  <canvas
    class="stage"
    role="img"
    aria-label="The meadow"
    on.pointerdown={
      if event.button != 0 { return }
      pointer.spend(event)
      if game.screen == :cover { cover.press_picture() } else { game.press() }
    }
    on.mount={await animate(element)}
  ></canvas>
}

fn animate(canvas: HTMLCanvasElement) {
  pen = canvas.get_context("2d", alpha: false) else return
  posed = poster_journey()
  var camera = frame(game.journey, 1.0, 1.0), twilight = 1.0, last_frame = -F64.infinity()
  loop {
    now = (await Window.next_frame()) / 1000.0
    (width, height) = fit(canvas, pen)
    covered = page.rect(".dawn").map(report => report.y + report.height) else 0.0
    framed = frame(game.journey, width, height, covered: covered)
    camera = glide(camera, framed, easing(3.2, now - last_frame))
    if game.screen == :cover {
      paint_poster(pen, width, height, posed, now)
    } else {
      goal = if game.stage == :settled { 1.0 } else { 0.0 }
      twilight = mix(twilight, goal, easing(1.1, now - last_frame))
      paint_scene(pen, camera, game.journey, game.rival, twilight, now)
    }

    last_frame = now
  }
}

// The share of the way to its goal that something goes in this time. In the first frame, which
// comes after an endless wait, it goes all the way.
fn easing(rate: F64, seconds: F64) -> F64 { 1.0 - (-rate * seconds).exp() }

// Gives the canvas as many pixels as it covers on the screen, and returns its size in CSS pixels.
fn fit(canvas: HTMLCanvasElement, pen: Pen) -> (F64, F64) {
  (width, height) = (F64(max(canvas.client_width, 1)), F64(max(canvas.client_height, 1)))
  density = min(window.device_pixel_ratio, 2.0)
  (across, down) = ((width * density).to_int_clamped(), (height * density).to_int_clamped())
  if canvas.width != across or canvas.height != down {
    canvas.width = across
    canvas.height = down
  }

  pen.set_transform(density, 0, 0, density, 0, 0)
  (width, height)
}
