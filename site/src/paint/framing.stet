// Where the camera should look.
import ../rules/journey { Journey }
import ./camera { Camera }

// A close view has room for the tallest mushroom, and for some of the wind that's on its way.
const close_height = 580.0
const close_width = 640.0

pub fn frame(journey: Journey, width: F64, height: F64) -> Camera {
  ground = max(height * 0.8, height - 150.0)
  scale = min(ground / close_height, width / close_width)
  center = F64(journey.tonight.site.origin) - 0.1 * width / scale
  Camera { width, height, ground, center, scale }
}
