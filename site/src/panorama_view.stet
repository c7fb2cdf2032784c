// The panorama, in a frame that travels along it until the player takes over.
import browser
import extra/zoomable { Zoom, Zoomable }
import widgets/toasts
import ./paint/panorama { paint_panorama, panorama_camera }
import ./rules/curves { mix, ramp }
import ./rules/journey { Journey }

// Some browsers refuse a canvas that's any wider than this.
const widest_canvas = 16_000.0

pub view Panorama(journey: Journey) {
  var zoom = Zoom()
  live camera = panorama_camera(journey)

  fn tour(frame: HTMLElement) {
    frame_shape = F64(frame.client_width) / F64(frame.client_height)
    scale = max(@camera.width / @camera.height / frame_shape, 1.0)
    edge = 0.5 / scale
    var guided = Zoom(scale: scale, x: edge)
    @zoom = guided
    if Window.matches_media("(prefers-reduced-motion: reduce)") { return }

    start = await Window.next_frame()
    end = start + 1_000.0 + 3.5 * @camera.width
    loop {
      now = await Window.next_frame()
      if @zoom != guided or now > end { return }
      guided = Zoom(scale: scale, x: mix(edge, 1.0 - edge, ramp(now, start, end)))
      @zoom = guided
    }
  }

  <div class="panorama" on.mount={await tour(element)}>
    <Zoomable label="The panorama" zoom={edit @zoom} most={64.0} fills={true}>
      <canvas
        id="panorama"
        role="img"
        aria-label="Each night's mushroom, and the flight of the spore that followed it"
        on.mount={paint(element, journey)}
      ></canvas>
    </Zoomable>
  </div>
}

fn paint(canvas: HTMLCanvasElement, journey: Journey) {
  camera = panorama_camera(journey)
  density = min(2.0, widest_canvas / camera.width)
  canvas.width = camera.width * density
  canvas.height = camera.height * density
  pen = canvas.get_context("2d") else return
  pen.scale(density, density)
  paint_panorama(pen, camera, journey)
}

pub action save_panorama(meadow_number: Int) {
  skip if running

  canvas = document.element("canvas#panorama")
  picture = (await canvas.blob("image/png"))
    else return toasts.show("This browser couldn’t make the picture.", kind: :error)

  Files.download(File([picture], "parasol-meadow-{meadow_number}.png", type: "image/png"))
}
