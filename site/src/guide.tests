import test_tabs { BrowserTab, css }
import ./helpers { flick, placement_of, two_friends, wait_for_rest }
import ./rules/body { Motion }

type Along = Int where -320 <= it <= 320
type Across = Int where -210 <= it <= 210

test "the whole price tag is in the picture, for any flick from anywhere on the desk" (
  camera: Camera,
  x: Along,
  y: Across,
  degrees: u8,
  aimed: Flick,
) {
  seen = on_screen(tag_middle(lying(x, y, degrees), aimed, camera), camera)
  expect seen.x.abs() + tag_size.x / 2.0 < camera.width / 2.0
  expect seen.y.abs() + tag_size.y / 2.0 < camera.height / 2.0
}

test "on a phone, the price shows for a pencil that overhangs the desk's side" with test_tabs {
  set_time_limit(120s)
  tab = two_friends()
  tab.resize(390, 700)
  tab.set_frame_rate(10)
  flick(tab, "Red 2B", 26, swerve: -90)
  flick(tab, "Blue HB", 1)
  tab.click("Red 2B")
  tab.type("Strike", "100")
  tab.type("Aim", "80")
  expect tab.bounding_box(css(".tag")).x >= 0.0
}

fn number_between(text: Text?, before: Str, after: Str) -> F64 {
  (_, rest) = (text else panic("it isn't drawn")).cut_text(before)
  (number, _) = (rest else panic("there's no {before}")).cut_text(after)
  number.trim().to_float() else panic("{number} isn't a number")
}

// Red's HB starts with its dot at (-180, 0), and its tip straight up the screen. The marker is
// drawn to a tenth of a millimeter.
fn is_marked_at(tab: BrowserTab, toward_tip: F64) -> Bool {
  y = number_between(tab.attribute(css(".guide"), "transform"), "translate(-180.0 ", ")")
  y.is_near(-toward_tip, 0.051)
}

// Where it must have been struck, going by how fast it spins for its speed.
fn blow(tab: BrowserTab, length: F64) -> F64 {
  style = tab.attribute(css("[data-piece='Red HB']"), "style")
  speed = 5.0 * number_between(style, "--drift-x:", "px")
  spin = 4.0 * number_between(style, "--twirl:", "rad")
  ((length / 2.0 - 5.5).powi(2) / 3.0 + 5.5 * 5.5 / 2.0) * spin / speed
}

test "the outlines follow a costly flick that's struck off center" with test_tabs {
  tab = two_friends()
  tab.click("Red HB")
  tab.type("Strike", "60")
  tab.type("Strength", "45")
  promised = tab.attribute(css(".ending.rests"), "transform")
  tab.click("Flick")
  wait_for_rest(tab)
  expect promised == placement_of(tab, "Red HB")
}

test "a pencil is struck at its marker" with test_tabs {
  (spot, strength, length, toward_tip) = each(
    (50, 100, 110.0, 34.75),
    (-80, 60, 138.0, -55.6),
    (100, 100, 110.0, 49.5),
    (100, 60, 138.0, 63.5),
    (100, 30, 150.0, 69.5),
  )
  tab = two_friends()
  tab.click("Red HB")
  tab.type("Strike", "{spot}")

  // Easing off from full strength has to bring the marker back.
  tab.type("Strength", "100")
  tab.type("Strength", "{strength}")
  expect is_marked_at(tab, toward_tip)
  tab.click("Flick")
  expect blow(tab, length).is_near(toward_tip, 0.001)
}

fn position(transform: Text?) -> Vector {
  Vector { x: number_between(transform, "translate(", " "), y: number_between(transform, " ", ")") }
}

test "at full strength, the outermost spot depends on the grade" with test_tabs {
  (name, degrees, toward_tip) =
    each(("Red 2B", -18.0, 44.5), ("Red HB", -90.0, 49.5), ("Red 2H", 18.0, 54.5))
  tab = two_friends()
  tab.click(name)
  tab.type("Strike", "100")
  tab.type("Strength", "100")
  axis = Vector.at_angle(F64(degrees).to_radians())
  marker = position(tab.attribute(css(".guide"), "transform"))
  miss = marker - position(placement_of(tab, name)) - axis * toward_tip
  expect miss.x.abs() < 0.051 and miss.y.abs() < 0.051

  // Only the part of the blow that's square to the pencil spins it.
  tab.click("Flick")
  style = tab.attribute(css("[data-piece='{name}']"), "style")
  drift = Vector {
    x: number_between(style, "--drift-x:", "px"),
    y: number_between(style, "--drift-y:", "px"),
  }

  spin = 4.0 * number_between(style, "--twirl:", "rad")
  spread = toward_tip * toward_tip / 3.0 + 5.5 * 5.5 / 2.0
  expect (spread * spin / (5.0 * drift.dot(axis.quarter_turned()))).is_near(toward_tip, 0.001)
}

test "the price tag leaves Red HB's dot showing, at 50% to tip and full strength" with test_tabs {
  set_time_limit(120s)
  (width, height) = each((1280, 800), (375, 667))
  tab = two_friends()
  tab.resize(width, height)
  tab.click("Red HB")
  tab.type("Strike", "50")
  tab.type("Strength", "100")
  tag = tab.bounding_box(css(".tag"))
  for mark in ["[data-piece='Red HB'] .balance-point", ".spot"] {
    expect not tag.overlaps(tab.bounding_box(css(mark)))
  }
}

fn on_screen(point: Vector, camera: Camera) -> Vector {
  Vector.at_angle(point.angle() + F64(camera.degrees).to_radians()) * point.length()
}

// The marker is the larger of the two, and reaches 4.6 mm. The tag's border adds 0.6.
fn expect_clear_tag(pencil: Pencil, aimed: Flick, camera: Camera) {
  for point in [pencil.motion.center, aimed.point_on(pencil)] {
    apart = on_screen(tag_middle(pencil, aimed, camera) - point, camera)
    expect apart.x.abs() > 29.0 + 5.2 or apart.y.abs() > 10.0 + 5.2
  }
}

fn lying(x: Int, y: Int, degrees: Int) -> Pencil {
  motion = Motion { center: Vector { x: F64(x), y: F64(y) }, angle: F64(degrees).to_radians() }
  Pencil { side: :red, grade: :soft, motion }
}

test "the price tag is clear of the dot and the marker, for any flick from anywhere" (
  camera: Camera,
  x: Along,
  y: Across,
  degrees: u8,
  aimed: Flick,
) {
  expect_clear_tag(lying(x, y, degrees), aimed, camera)
}

test "the price tag is clear of the dot and the marker where the picture's edges hem it in" {
  (camera, x, y) = (each(Camera.wide, Camera.upright), each(-320, 0, 300), each(-210, 0, 190))
  for degrees in 0..360 by 15 {
    for heading in 0..360 by 15 {
      for spot in [0, 30, 60, 100] {
        aimed = Flick { pencil: 0, spot, heading, strength: 30 }
        expect_clear_tag(lying(x, y, degrees), aimed, camera)
      }
    }
  }
}
