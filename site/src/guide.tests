import test_tabs { BrowserTab, css }
import ./helpers { flick, placement_of, two_friends, wait_for_rest }
import ./rules/body { Motion }

type Along = Int where -320 <= it <= 320
type Across = Int where -210 <= it <= 210

test "the whole price tag is in the picture, for any flick from anywhere on the desk" (
  camera: Camera,
  x: Along,
  y: Across,
  degrees: u8,
  aimed: Flick,
) {
  motion = Motion { center: Vector { x: F64(x), y: F64(y) }, angle: F64(degrees).to_radians() }
  place = tag_place(Pencil { side: :red, grade: :soft, motion }, aimed, camera)
  seen = Vector.at_angle(place.angle() + F64(camera.degrees).to_radians()) * place.length()
  expect seen.x.abs() + tag_size.x / 2.0 < camera.width / 2.0
  expect seen.y.abs() + tag_size.y / 2.0 < camera.height / 2.0
}

test "on a phone, the price shows for a pencil that overhangs the desk's side" with test_tabs {
  set_time_limit(120s)
  tab = two_friends()
  tab.resize(390, 700)
  tab.set_frame_rate(10)
  flick(tab, "Red 2B", 26, swerve: -90)
  flick(tab, "Blue HB", 1)
  tab.click("Red 2B")
  tab.type("Strike", "100")
  tab.type("Aim", "80")
  expect tab.bounding_box(css(".tag")).x >= 0.0
}

fn number_between(text: Text?, before: Str, after: Str) -> F64 {
  (_, rest) = (text else panic("it isn't drawn")).cut_text(before)
  (number, _) = (rest else panic("there's no {before}")).cut_text(after)
  number.trim().to_float() else panic("{number} isn't a number")
}

// Red's HB starts with its dot at (-180, 0), and its tip straight up the screen. The marker is
// drawn to a tenth of a millimeter.
fn is_marked_at(tab: BrowserTab, toward_tip: F64) -> Bool {
  y = number_between(tab.attribute(css(".guide"), "transform"), "translate(-180.0 ", ")")
  y.is_near(-toward_tip, 0.051)
}

// Where it must have been struck, going by how fast it spins for its speed.
fn blow(tab: BrowserTab, length: F64) -> F64 {
  style = tab.attribute(css("[data-piece='Red HB']"), "style")
  speed = 5.0 * number_between(style, "--drift-x:", "px")
  spin = 4.0 * number_between(style, "--twirl:", "rad")
  ((length / 2.0 - 5.5).powi(2) / 3.0 + 5.5 * 5.5 / 2.0) * spin / speed
}

test "the outlines follow a costly flick that's struck off center" with test_tabs {
  tab = two_friends()
  tab.click("Red HB")
  tab.type("Strike", "60")
  tab.type("Strength", "45")
  promised = tab.attribute(css(".ending.rests"), "transform")
  tab.click("Flick")
  wait_for_rest(tab)
  expect promised == placement_of(tab, "Red HB")
}

test "a pencil is struck at its marker" with test_tabs {
  (spot, strength, length, toward_tip) = each(
    (50, 100, 110.0, 34.75),
    (-80, 60, 138.0, -55.6),
    (100, 100, 110.0, 49.5),
    (100, 60, 138.0, 63.5),
    (100, 30, 150.0, 69.5),
  )
  tab = two_friends()
  tab.click("Red HB")
  tab.type("Strike", "{spot}")

  // Easing off from full strength has to bring the marker back.
  tab.type("Strength", "100")
  tab.type("Strength", "{strength}")
  expect is_marked_at(tab, toward_tip)
  tab.click("Flick")
  expect blow(tab, length).is_near(toward_tip, 0.001)
}
