// The picture of the desk, and the pointer's events on it.
import ./aiming
import ./art/desktop { Desktop }
import ./camera { fitting_camera }
import ./guide { Ghosts, Guide, Halos, Hint, Trials }
import ./hand { Hand, Zone }
import ./litter { Flashes, Shavings }
import ./pieces { Pieces }
import ./placing
import ./play
import ./press { Press, Purpose }

var camera = fitting_camera()

task follow_window {
  loop {
    await Window.wait_for(["resize"])
    @camera = fitting_camera()
  }
}

// A press that has taken hold of nothing isn't kept, so it's not in the way of the next.
live press = aiming.press else placing.press

fn begin_press(event: PointerEvent) {
  if event.button != 0 { return }
  if @press is none {
    if play.duel.is_placing() {
      placing.grab(Press(:placing, event, @camera), @camera)
    } else {
      aiming.grab(Press(:aiming, event, @camera))
    }
  }

  // A browser follows a tap with a mouse's press, which would land on a slider that has scrolled
  // up.
  if @press?.purpose == :placing and event.touch { event.prevent_default() }
}

// It's none for any pointer but the one that's pressing, such as a second finger.
fn purpose_of(event: PointerEvent) -> Purpose? {
  if @press?.pointer == event.id { @press?.purpose } else { none }
}

fn move(event: PointerEvent) {
  purpose = purpose_of(event) else return
  match purpose {
    :aiming => aiming.drag(@camera.point_under(event))
    :placing => placing.drag(@camera.point_under(event))
  }
}

fn release(event: PointerEvent) {
  purpose = purpose_of(event) else return
  match purpose {
    :aiming => aiming.let_go()
    :placing => placing.let_go()
  }
}

fn interrupt() {
  purpose = @press?.purpose else return
  match purpose {
    :aiming => aiming.cancel()
    :placing => placing.stop_dragging()
  }
}

// After these, the release may never be heard, or the desk may have moved under the pointer.
task interrupt_when_disturbed {
  loop {
    await Window.wait_for(["blur", "resize"])
    interrupt()
  }
}

pub view Stage() {
  live is_gripping = @press is not none
  live aimed = if play.is_thinking { play.intention } else { aiming.draft }

  <div class="stage" id="stage">
    <svg
      viewBox={@camera.view_box()}
      style.--aspect="{@camera.width / @camera.height}"
      role="img"
      aria-label="The desk"
      class.gripping={@is_gripping}
      on.pointerdown={begin_press(event)}
      on.pointermove={move(event)}
      on.pointerup={release(event)}
      on.pointercancel={interrupt()}
      on.contextmenu={if @is_gripping { event.prevent_default() }}
    >
      <g transform="rotate({@camera.degrees})">
        <Desktop/>
        if placing.held is some(pencil) { <Zone pencil={pencil}/> }
        <Shavings/>
        <Halos/>
        <Trials/>
        if @aimed is some(flick) { <Ghosts flick={flick}/> }
        <Pieces duel={play.duel}/>
        if placing.held is some(pencil) { <Hand pencil={pencil} camera={@camera}/> }
        <Flashes/>
        if play.is_for_newcomer and @aimed is none { <Hint camera={@camera}/> }
        if @aimed is some(flick) { <Guide flick={flick} camera={@camera}/> }
      </g>
    </svg>
  </div>
}
