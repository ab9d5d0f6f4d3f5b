// How the desk is fitted to the screen. On a tall screen it's turned upright, with Red at the
// bottom.
import ./rules/vector { Vector }

const label_margin = 2.0

// These sizes are in millimeters of desk, and layouts.css has figures that follow from them.
pub table Camera | width: F64 | height: F64 | degrees: Int {
  wide           | 760.0      | 540.0       | 0
  upright        | 510.0      | 740.0       | -90
}

// layouts.css sets the picture's height by the same query.
pub fn fitting_camera() -> Camera {
  if Window.matches_media("(orientation: portrait)") { :upright } else { :wide }
}

pub fn Camera.view_box(self) -> Text { "{-@width / 2.0} {-@height / 2.0} {@width} {@height}" }

// The point on the desk that's under the pointer, for an event on the whole picture.
pub fn Camera.point_under(self, event: PointerEvent) -> Vector {
  seen = Vector {
    x: (event.x / event.width - 0.5) * @width,
    y: (event.y / event.height - 0.5) * @height,
  }

  if self == :upright { seen.quarter_turned() } else { seen }
}

// How far something of this size, upright on the screen, stretches along the desk and across it.
pub fn Camera.on_desk(self, size: Vector) -> Vector {
  if self == :upright { Vector { x: size.y, y: size.x } } else { size }
}

// The nearest point to `middle` where a label of this size, upright on the screen, shows in full.
pub fn Camera.kept_in_view(self, middle: Vector, size: Vector) -> Vector {
  room = @on_desk(Vector { x: @width, y: @height } - size) / 2.0
  (x, y) = (room.x - label_margin, room.y - label_margin)
  Vector { x: middle.x.clamp(-x, x), y: middle.y.clamp(-y, y) }
}
