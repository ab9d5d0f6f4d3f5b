// The page's sentences about a duel.
import ./rules/aim
import ./rules/duel { Duel, Flick }
import ./rules/pencil { Grade, Pencil, Side, Spot }
import ./rules/place as places { Across, Turn }
import ./rules/sharpening { Strength, cost }
import ./rules/standings { survivor_count, total_length, winner }

pub fn price(grade: Grade, strength: Strength) -> Text {
  if cost(grade, strength) == 0 { "free" } else { "−{cost(grade, strength)} mm" }
}

// The price that's quoted for a pencil is the length that it then loses.
pub proof fn quote_is_paid(duel: Duel, flick: Flick) {
  require duel.allows(flick)

  spec was = duel.pencils[flick.pencil]
  spec paid = was.length - flicked(duel, flick).pencils[flick.pencil].length
  claim price(was.grade, flick.strength) == if paid == 0 { "free" } else { "−{paid} mm" }
}

spec fn flicked(duel: Duel, flick: Flick) -> Duel {
  var after = duel
  _ = after.flick(flick)
  after
}

pub fn spot(percent: Spot) -> Text {
  if percent == 0 { return "the middle" }
  if percent > 0 { "{percent}% to tip" } else { "{-percent}% to eraser" }
}

fn left_or_right(amount: Int) -> Str {
  if amount < 0 { "left" } else { "right" }
}

pub fn across(millimeters: Across) -> Text {
  if millimeters == 0 {
    "on the center line"
  } else {
    "{millimeters.abs()} mm {left_or_right(millimeters)}"
  }
}

pub fn turn(degrees: Turn) -> Text {
  if degrees == 0 { "straight ahead" } else { "{degrees.abs()}° {left_or_right(degrees)}" }
}

pub fn direction(duel: Duel, flick: Flick) -> Text {
  rival = aim.nearest_rival(duel, flick.pencil) else return ""
  swerve = aim.swerve(duel, flick)
  if swerve == 0 { return "at {rival.name()}" }
  "{swerve.abs()}° {left_or_right(swerve)} of {rival.grade.stamp}"
}

// What a flick cost, and what fell.
pub fn report(before: [Pencil], after: [Pencil]) -> Text {
  var bill = "That flick was free."
  var fallen = List<Text>()
  for id, was in before {
    paid = was.length - after[id].length
    if paid > 0 { bill = "{was.name()} paid {paid} mm." }
    if was.is_on_desk() and not after[id].is_on_desk() { fallen.push(was.name()) }
  }

  if fallen.is_empty() { bill } else { "{bill} {fallen.join(" and ")} fell off!" }
}

pub fn verdict(pencils: [Pencil]) -> Text {
  side = winner(pencils) else return "It’s a draw"
  "{side.title} wins!"
}

pub fn reason(pencils: [Pencil]) -> Text {
  ahead = winner(pencils) else Side.red
  (more, fewer) = (survivor_count(pencils, ahead), survivor_count(pencils, ahead.other()))
  if more == 0 { return "Every pencil is on the floor." }
  if fewer == 0 { return "{ahead.other().title} has no pencils left." }
  if more > fewer {
    return "The bell rang with {more} pencils standing against {fewer}."
  }

  (longer, shorter) = (total_length(pencils, ahead), total_length(pencils, ahead.other()))
  "The bell rang at {more} each, so it went to length: {longer} mm against {shorter} mm."
}
