// The marks that a duel leaves: shavings, and a flash at each knock. None of it affects the play.
import ./art/pencil_art { paint }
import ./rules/desk { Knock }
import ./rules/pencil { Pencil, Side }
import ./rules/vector { Vector }

const millimeters_a_shaving = 5
const most_flashes = 8
const frill = "M-7 0l.5-3.5 3 .2 1-3.2 2.5 1.8 2.5-1.8 1 3.2 3-.2L7 0"

type Shaving { side: Side, from: Vector, scatter: Vector, degrees: Int }
type Flash { key id: Int, knock: Knock }

var shavings: List<Shaving> = []
var flashes: List<Flash> = []

pub fn sweep() {
  @shavings = []
  @flashes = []
}

pub fn shave(pencil: Pencil, millimeters: Int) {
  for _ in 0..millimeters.ceil_div(millimeters_a_shaving) {
    degrees = Random.below(360)
    scatter = Vector.at_angle(F64(degrees).to_radians()) * F64(5 + Random.below(24))
    @shavings.push(Shaving { side: pencil.side, from: pencil.point_at(100), scatter, degrees })
  }
}

pub fn flash(knock: Knock) {
  @flashes.push(Flash { id: (@flashes.last()?.id else 0) + 1, knock })
  if @flashes.size > most_flashes { _ = @flashes.remove(0) }
}

pub view Shavings() {
  for i, shaving in @shavings key i {
    point = shaving.from + shaving.scatter
    if desk.margin(point) < 0.0 { continue }
    <g
      class="shaving"
      style.--from-x="{-shaving.scatter.x}px"
      style.--from-y="{-shaving.scatter.y}px"
    >
      <g transform="translate({point.x} {point.y}) rotate({shaving.degrees})">
        <path class="wood" d="{frill}L2 4Q0 1-2 4z"/>
        <path class="frill" d={frill} stroke={paint(shaving.side)}/>
      </g>
    </g>
  }
}

pub view Flashes() {
  for recent in @flashes {
    knock = recent.knock
    <g transform="translate({knock.point.x} {knock.point.y}) scale({0.4 + min(knock.speed, 1500.0) / 1200.0})">
      <path class="flash" d="M8 0h10M-8 0h-10M0 8v10M0-8v-10M6 6l5 5M-6 6l-5 5M6-6l5-5M-6-6l-5-5"/>
    </g>
  }
}
