import test_tabs { css }
import ./helpers { flick, two_friends }
import ./rules/body { Motion }

type Along = Int where -320 <= it <= 320
type Across = Int where -210 <= it <= 210

test "the whole price tag is in the picture, for any flick from anywhere on the desk" (
  camera: Camera,
  x: Along,
  y: Across,
  degrees: u8,
  aimed: Flick,
) {
  motion = Motion { center: Vector { x: F64(x), y: F64(y) }, angle: F64(degrees).to_radians() }
  place = tag_place(Pencil { side: :red, grade: :soft, motion }, aimed, camera)
  seen = Vector.at_angle(place.angle() + F64(camera.degrees).to_radians()) * place.length()
  expect seen.x.abs() + tag_size.x / 2.0 < camera.width / 2.0
  expect seen.y.abs() + tag_size.y / 2.0 < camera.height / 2.0
}

test "on a phone, the price shows for a pencil that overhangs the desk's side" with test_tabs {
  set_time_limit(120s)
  tab = two_friends()
  tab.resize(390, 700)
  tab.set_frame_rate(10)
  flick(tab, "Red 2B", 26, swerve: -90)
  flick(tab, "Blue HB", 1)
  tab.click("Red 2B")
  tab.type("Strike", "100")
  tab.type("Aim", "80")
  expect tab.bounding_box(css(".tag")).x >= 0.0
}
