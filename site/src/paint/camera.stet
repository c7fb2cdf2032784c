// Which part of the meadow a canvas shows.

// `width`, `height` and `ground` are pixels, `center` is a place, and `scale` is the pixels in a
// millimeter.
pub data Camera { width: F64, height: F64, ground: F64, center: F64, scale: F64 }

pub fn Camera.left(self) -> F64 { @center - @width / 2.0 / @scale }

pub fn Camera.right(self) -> F64 { @center + @width / 2.0 / @scale }

pub fn Camera.x_of(self, place: F64) -> F64 { (place - @left()) * @scale }

pub fn Camera.sees(self, from: F64, to: F64) -> Bool { to > @left() and from < @right() }

// The first and last index of the things in view, if there's one every `spacing` millimeters and
// each may reach `margin` to either side.
pub fn Camera.indexes(self, spacing: F64, margin: F64) -> (Int, Int) {
  first = ((@left() - margin) / spacing).floor().to_int_clamped()
  (first, ((@right() + margin) / spacing).ceil().to_int_clamped())
}

// The view of a distant layer, which slides by at a share of the meadow's pace and doesn't zoom.
// In it, the sky is always 600 units high.
pub fn Camera.distant(self, pace: F64) -> Camera {
  Camera { ..self, center: @center * pace, scale: @ground / 600.0 }
}
