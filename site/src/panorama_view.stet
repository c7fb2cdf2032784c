// The panorama, in a frame that travels to the player's flag unless the player takes over.
import browser
import extra/zoomable { Zoom, Zoomable }
import widgets/toasts
import ./paint/brush { Pen }
import ./paint/panorama { paint_panorama, panorama_camera }
import ./rules/curves { mix, ramp }
import ./rules/journey { Journey }
import ./rules/rival { Rival }

// Some browsers refuse a canvas that's any wider than this.
const widest_canvas = 16_000.0

// The tour takes no more than this many milliseconds, however far off the flag is.
const longest_tour = 18_000.0

pub view Panorama(journey: Journey, rival: Rival) {
  var zoom = Zoom()

  // How many frames long the picture is when it's as tall as the frame.
  var length = 1.0
  live camera = panorama_camera(journey, rival)
  live flag = @camera.x_of(F64(journey.distance()))

  fn fit(frame: HTMLElement) {
    frame_shape = F64(frame.client_width) / F64(frame.client_height)
    measured = @camera.width / @camera.height / frame_shape
    @zoom = refitted(@zoom, @length, measured)
    @length = measured
  }

  fn travel_to(share: F64) -> Zoom {
    edge = 0.5 / full_height(@length)
    goal = without_gap(@flag / @camera.width, 2.0 * edge)
    @zoom = Zoom(scale: full_height(@length), x: mix(edge, goal, share))
    @zoom
  }

  fn tour(frame: HTMLElement) {
    fit(frame)
    var guided = travel_to(0.0)
    if Window.matches_media("(prefers-reduced-motion: reduce)") { return }

    start = await Window.next_frame()
    end = start + min(1_000.0 + 3.5 * @flag, longest_tour)
    loop {
      now = await Window.next_frame()
      if @zoom != guided { return }
      fit(frame)
      guided = travel_to(ramp(now, start, end))
      if now >= end { return }
    }
  }

  fn guide(frame: HTMLElement) {
    await tour(frame)
    loop {
      fit(frame)
      await Window.wait_for(["resize"])
    }
  }

  <div class="panorama" on.mount={await guide(element)}>
    <Zoomable label="The panorama" zoom={edit @zoom} most={64.0} fills={true}>
      <canvas
        id="panorama"
        role="img"
        aria-label="Each night's mushroom, and the flight of the spore that followed it"
        on.mount={await keep_painted(element, journey, rival)}
      ></canvas>
    </Zoomable>
  </div>
}

// The scale that makes the picture as tall as its frame, where 1 shows all of it.
fn full_height(length: F64) -> F64 { max(length, 1.0) }

// A frame that changes shape, as when a phone is turned, shows as much of the picture's height as
// before. If the player had zoomed right out, it still shows everything.
fn refitted(zoom: Zoom, old_length: F64, length: F64) -> Zoom {
  if length == old_length or (zoom.scale == 1.0 and old_length > 1.0) { return zoom }
  scale = max(zoom.scale / full_height(old_length) * full_height(length), 1.0)
  shown_down = full_height(length) / scale
  Zoom(
    scale: scale,
    x: without_gap(zoom.x, shown_down / length),
    y: without_gap(zoom.y, shown_down),
  )
}

// The nearest middle for a frame that shows this share of the picture, and nothing beyond its ends.
fn without_gap(middle: F64, shown: F64) -> F64 {
  edge = min(shown, 1.0) / 2.0
  middle.clamp(edge, 1.0 - edge)
}

// A canvas comes back blank when the browser resets its graphics.
fn keep_painted(canvas: HTMLCanvasElement, journey: Journey, rival: Rival) {
  loop {
    if canvas.get_context("2d") is some(pen) { paint(pen, journey, rival) }
    _ = await canvas.next_contextrestored()
  }
}

fn paint(pen: Pen, journey: Journey, rival: Rival) {
  camera = panorama_camera(journey, rival)

  // A canvas has a whole number of rows. Losing part of one would change a long picture's shape.
  rows = (camera.height * min(2.0, widest_canvas / camera.width)).floor()
  density = rows / camera.height
  pen.canvas.width = camera.width * density
  pen.canvas.height = rows
  pen.scale(density, density)
  paint_panorama(pen, camera, journey, rival)
}

// The page's canvas may be blank just now, so this paints one of its own. Saying that it will be
// read keeps it off the GPU, and so out of a reset's way.
fn make_png(journey: Journey, rival: Rival) -> Blob? {
  canvas = document.create_element("canvas")
  pen = try canvas.get_context("2d", will_read_frequently: true)
  paint(pen, journey, rival)

  // A canvas that can't be painted fails silently, and leaves even the sky transparent.
  opacity = pen.get_image_data(0, 0, 1, 1).data.list()[3]
  if opacity == 0 { return none }
  await canvas.blob("image/png")
}

pub action save_panorama(journey: Journey, rival: Rival) {
  skip if running

  name = "parasol-meadow-{journey.meadow.number}.png"
  picture = (await make_png(journey, rival))
    else return toasts.show("This browser couldn’t make the picture.", kind: :error)

  Files.download(File([picture], name, type: "image/png"))
}
