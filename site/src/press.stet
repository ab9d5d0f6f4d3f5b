// A press on the desk. There's one at a time, which stage.stet follows and hands to placing.stet
// until all six pencils are down, and to aiming.stet after that. These differences are meant:
//
// - A pull spends a turn, so it has more slack, and can be taken back by returning within that.
//   Moving the pencil in hand is free, and once that has begun it follows the pointer anywhere.
// - For the same reason, an interruption calls off a pull and its flick, but leaves the pencil in
//   hand where it has got to.
// - Escape calls off a flick, pulled or not, and does nothing to the pencil in hand.
import ./camera { Camera }
import ./rules/vector { Vector }

// How far from a pencil a press may land, in millimeters.
const mouse_reach = 16.0
const finger_reach = 32.0

// A finger slips just as far however small the desk is drawn.
const finger_wobble_pixels = 10.0

pub table Purpose | least_slack: F64 {
  aiming          | 12.0
  placing         | 5.0
}

// Within `slack` millimeters of `start`, the pointer hasn't meant to move.
pub data Press { purpose: Purpose, pointer: Int, start: Vector, reach: F64, slack: F64 }

pub fn Press.new(purpose: Purpose, event: PointerEvent, camera: Camera) -> Press {
  wobble = if event.touch { finger_wobble_pixels * camera.width / event.width } else { 0.0 }
  Press {
    purpose,
    pointer: event.id,
    start: camera.point_under(event),
    reach: if event.touch { finger_reach } else { mouse_reach },
    slack: max(wobble, purpose.least_slack),
  }
}
