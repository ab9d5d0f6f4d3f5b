// The picture of the desk.
import ./art/desktop { Desktop }
import ./camera { Camera }
import ./pieces { Pieces }
import ./play

pub var camera = fitting_camera()

// style.css changes the page's layout by the same query.
fn fitting_camera() -> Camera {
  if Window.matches_media("(orientation: portrait)") { :upright } else { :wide }
}

task follow_window {
  loop {
    await Window.wait_for(["resize"])
    @camera = fitting_camera()
  }
}

pub view Stage() {
  <div class="stage">
    <svg
      viewBox={@camera.view_box()}
      style.--aspect="{@camera.width / @camera.height}"
      role="img"
      aria-label="The desk"
    >
      <g transform="rotate({@camera.degrees})">
        <Desktop/>
        <Pieces duel={play.duel}/>
      </g>
    </svg>
  </div>
}
