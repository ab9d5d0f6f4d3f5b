// What's drawn on the desk while the pencils are being placed.
import ./art/pencil_art { PencilArt, outline }
import ./camera { Camera }
import ./pieces { placement }
import ./placing
import ./play
import ./rules/desk
import ./rules/pencil { Pencil }
import ./rules/place { most_across, most_forward }
import ./rules/vector { Vector }

// Where this pencil's dot may go, with a speck at each place that the computer has tried.
pub view Zone(pencil: Pencil) {
  <g class={pencil.side.name}>
    <rect
      class="zone"
      x={if pencil.side == :red { -desk.width / 2.0 } else { desk.width / 2.0 - F64(most_forward) }}
      y={-most_across}
      width={most_forward}
      height={2 * most_across}
    />
    for i, tried in play.tried_places key i {
      dot = tried.pencil(pencil.side, pencil.grade).motion.center
      <circle class="tried" cx={dot.x} cy={dot.y} r="2"/>
    }
  </g>
}

// It looks lifted by its long shadow, but is drawn exactly where it would lie.
pub view Hand(pencil: Pencil, camera: Camera) {
  <g
    class="in-hand"
    class.blocked={placing.obstacle is not none}
    class.movable={placing.movable is not none and placing.press is none}
  >
    <path
      class="shadow"
      transform="translate(6 12) {placement(pencil.motion)}"
      d={outline(pencil.length)}
    />
    <g class="held" transform={placement(pencil.motion)}>
      <path class="rim" d={outline(pencil.length)}/>
      <PencilArt pencil={pencil}/>
      if placing.obstacle is not none {
        <path class="cross" d="M-12-12l7 7M12-12l-7 7M-12 12l7-7M12 12l-7-7"/>
      }
    </g>
    if placing.movable is not none { <Handle point={placing.handle_of(pencil, camera)}/> }
  </g>
}

view Handle(point: Vector) {
  <g class="handle" transform="translate({point.x.to_fixed(1)} {point.y.to_fixed(1)})">
    <circle r={placing.handle_radius}/>
    <path d="M6.5 2A6.8 6.8 0 1 1 5.5-4m.8-4.2v4.8h-4.8"/>
  </g>
}
