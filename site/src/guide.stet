// What's drawn on the desk to help with aiming.
import ./aiming
import ./art/pencil_art { outline }
import ./camera { Camera }
import ./pieces { placement }
import ./play
import ./rules/duel { Flick, pencil_count }
import ./rules/forecast as forecasts { forecast }
import ./rules/pencil as pencils { Pencil }
import ./rules/sharpening { free_strength }
import ./rules/vector { Vector }
import ./words

const tag_size = Vector { x: 58.0, y: 20.0 }

// How far the tag's edge keeps from the middle of the dot and of the marker.
const tag_clearance = 8.0

// A glow under each pencil that can be picked.
pub view Halos() {
  for id in 0..pencil_count {
    if not play.can_pick(id) or (aiming.draft?.pencil else id) != id { continue }
    pencil = play.duel.pencils[id]
    <path
      class="halo"
      transform={placement(pencil.motion)}
      d="M{-pencil.half_spine()} 0H{pencil.half_spine()}"
    />
  }
}

// A demonstration of the pull, on Red's middle pencil.
pub view Hint(camera: Camera) {
  live opener =
    play.duel.pencils.first_where(pencil => pencil.side == :red and pencil.grade == :medium)

  if @opener is some(pencil) {
    <g class="guide hint" transform="translate({pencil.motion.center.x} {pencil.motion.center.y})">
      <path class="band" d="M0-4L-60 0L0 4"/>
      <circle class="finger" cx="-60" r="6"/>
      <g class="note" transform="translate(62) rotate({-camera.degrees})">
        <rect x="-42" y="-19" width="84" height="38" rx="6"/>
        <text y="-3">"Pull back,"</text>
        <text y="12">"then let go"</text>
      </g>
    </g>
  }
}

// A pencil stroke for each flick that the computer is weighing up.
pub view Trials() {
  for i, trial in play.trials key i {
    from = trial.flick.point_on(play.duel.pencils[trial.flick.pencil])
    stroke = trial.flick.direction() * (2.0 * F64(trial.flick.strength))
    <path class="trial" d="M{from.x} {from.y}l{stroke.x} {stroke.y}" pathLength="1"/>
  }
}

// Outlines of the pencil, at the length that it will have, along the start of its way.
pub view Ghosts(flick: Flick) {
  live expected = if aiming.is_slack { none } else { forecast(play.duel, flick) }

  if @expected is some(expected) {
    shape = outline(expected.last.length)
    for i, mark in expected.marks key i {
      <path class="mark" transform={placement(mark)} d={shape}/>
    }
    <path
      class="ending {expected.ending.name}"
      transform={placement(expected.last.motion)}
      d={shape}
    />
  }
}

pub view Guide(flick: Flick, camera: Camera) {
  live pencil = play.duel.pencils[flick.pencil]
  live point = flick.point_on(@pencil)

  <g
    class="guide"
    class.costly={@pencil.cost(flick.strength) > 0}
    transform="translate({@point.x.to_fixed(1)} {@point.y.to_fixed(1)})"
  >
    if aiming.press is not none {
      <circle class="range" r={aiming.slack + F64(free_strength)}/>
      <circle class="range" r={aiming.slack + F64(@pencil.strength_limit())}/>
    }
    if not aiming.is_slack {
      <Arrow flick={flick}/>
      <PriceTag pencil={@pencil} flick={flick} camera={camera}/>
    }
    <circle class="spot" r="4"/>
  </g>
}

view Arrow(flick: Flick) {
  live pull = aiming.slack + F64(flick.strength)

  <g class="arrow" transform="rotate({flick.heading})">
    <path class="band" d="M0-4L{-@pull} 0L0 4"/>
    <circle class="finger" cx={-@pull} r="6"/>
    <path class="head" d="M10-2h20v-5l14 7-14 7v-5h-20z"/>
  </g>
}

// The tag sits beside the line of the flick, on the side that's nearer the middle of the desk.
// There it's clear of the finger and the target. It moves further out to clear the dot or the
// marker.
fn tag_middle(pencil: Pencil, flick: Flick, camera: Camera) -> Vector {
  across = flick.direction().quarter_turned()
  inward = if across.dot(pencil.motion.center) > 0.0 { -across } else { across }
  marker = flick.point_on(pencil)
  reach = camera.on_desk(tag_size) / 2.0 + Vector { x: tag_clearance, y: tag_clearance }
  for distance in 42..=200 {
    beside = marker + inward * F64(distance) - flick.direction() * 30.0
    middle = camera.kept_in_view(beside, tag_size)
    is_clear = [pencil.motion.center, marker].all(
      point => (point.x - middle.x).abs() >= reach.x or (point.y - middle.y).abs() >= reach.y
    )
    if is_clear { return middle }
  }

  panic("there's no room for the price tag")
}

view PriceTag(pencil: Pencil, flick: Flick, camera: Camera) {
  live offset = tag_middle(pencil, flick, camera) - flick.point_on(pencil)

  <g class="tag" transform="translate({@offset.x} {@offset.y}) rotate({-camera.degrees})">
    <rect
      x={-tag_size.x / 2.0}
      y={-tag_size.y / 2.0}
      width={tag_size.x}
      height={tag_size.y}
      rx="10"
    />
    <text y="4.5">{words.price(pencil.grade, flick.strength)}</text>
  </g>
}
