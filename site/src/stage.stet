// The picture of the desk.
import ./aiming
import ./art/desktop { Desktop }
import ./camera { fitting_camera }
import ./guide { Ghosts, Guide, Halos, Hint, Trials }
import ./hand { Hand, Zone }
import ./litter { Flashes, Shavings }
import ./pieces { Pieces }
import ./placing
import ./play

// How far from a pencil a press may land, in millimeters.
const mouse_reach = 16.0
const finger_reach = 32.0

// A finger slips just as far however small the desk is drawn.
const finger_wobble_pixels = 10.0

var camera = fitting_camera()

task follow_window {
  loop {
    await Window.wait_for(["resize"])
    @camera = fitting_camera()
  }
}

// A pencil is being aimed or placed, but never both, so only one of the two acts on each event.
fn press(event: PointerEvent) {
  if event.button != 0 { return }
  reach = if event.touch { finger_reach } else { mouse_reach }
  wobble = if event.touch { finger_wobble_pixels * @camera.width / event.width } else { 0.0 }
  aiming.grab(event.id, @camera.point_under(event), reach, wobble)
  placing.grab(event.id, @camera.point_under(event), reach, wobble, @camera)

  // A browser follows a tap with a mouse's press, which would land on a slider that has scrolled
  // up.
  if placing.is_gripping and event.touch { event.prevent_default() }
}

fn move(event: PointerEvent) {
  aiming.pull(event.id, @camera.point_under(event))
  placing.drag(event.id, @camera.point_under(event))
}

fn release(event: PointerEvent) {
  aiming.let_go(event.id)
  placing.let_go(event.id)
}

fn interrupt() {
  aiming.interrupt()
  placing.interrupt()
}

pub view Stage() {
  live is_newcomer = play.duel_number == 1 and play.earlier_pencils.is_empty()
  live is_gripping = aiming.is_gripping or placing.is_gripping
  live aimed = if play.is_thinking { play.intention } else { aiming.draft }

  <div class="stage" id="stage">
    <svg
      viewBox={@camera.view_box()}
      style.--aspect="{@camera.width / @camera.height}"
      role="img"
      aria-label="The desk"
      class.gripping={@is_gripping}
      on.pointerdown={press(event)}
      on.pointermove={move(event)}
      on.pointerup={release(event)}
      on.pointercancel={interrupt()}
      on.contextmenu={if @is_gripping { event.prevent_default() }}
    >
      <g transform="rotate({@camera.degrees})">
        <Desktop/>
        if placing.held is some(pencil) { <Zone pencil={pencil}/> }
        <Shavings/>
        <Halos/>
        <Trials/>
        if @aimed is some(flick) { <Ghosts flick={flick}/> }
        <Pieces duel={play.duel}/>
        if placing.held is some(pencil) { <Hand pencil={pencil} camera={@camera}/> }
        <Flashes/>
        if @is_newcomer and @aimed is none { <Hint camera={@camera}/> }
        if @aimed is some(flick) { <Guide flick={flick} camera={@camera}/> }
      </g>
    </svg>
  </div>
}
