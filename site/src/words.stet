// The page's sentences about a duel.
import ./rules/aim
import ./rules/duel { Duel, Flick }
import ./rules/pencil { Pencil, Spot }
import ./rules/sharpening { Strength, cost }

pub fn price(strength: Strength) -> Text {
  if cost(strength) == 0 { "free" } else { "−{cost(strength)} mm" }
}

pub fn place(spot: Spot) -> Text {
  if spot == 0 { "the middle" } else if spot > 0 { "{spot}% to tip" } else { "{-spot}% to eraser" }
}

pub fn direction(duel: Duel, flick: Flick) -> Text {
  rival = aim.nearest_rival(duel, flick.pencil) else return ""
  swerve = aim.swerve(duel, flick)
  if swerve == 0 { return "at {rival.name()}" }
  "{swerve.abs()}° {if swerve < 0 { "left" } else { "right" }} of {rival.grade.stamp}"
}

// What a flick cost, and what fell.
pub fn report(before: [Pencil], after: [Pencil]) -> Text {
  var bill = "That flick was free."
  var fallen = List<Text>()
  for id, was in before {
    paid = was.length - after[id].length
    if paid > 0 { bill = "{was.name()} paid {paid} mm." }
    if was.is_on_desk() and not after[id].is_on_desk() { fallen.push(was.name()) }
  }

  if fallen.is_empty() { bill } else { "{bill} {fallen.join(" and ")} fell off!" }
}
