// What's drawn on the desk while the pencils are being placed.
import ./art/pencil_art { PencilArt, outline }
import ./pieces { placement }
import ./placing
import ./play
import ./rules/desk
import ./rules/pencil { Pencil }
import ./rules/place { most_across, most_forward }

// Where this pencil's dot may go, with a speck at each place that the computer has tried.
pub view Zone(pencil: Pencil) {
  <g class={pencil.side.name}>
    <rect
      class="zone"
      x={if pencil.side == :red { -desk.width / 2.0 } else { desk.width / 2.0 - F64(most_forward) }}
      y={-most_across}
      width={most_forward}
      height={2 * most_across}
    />
    for i, tried in play.tried_places key i {
      dot = tried.pencil(pencil.side, pencil.grade).motion.center
      <circle class="tried" cx={dot.x} cy={dot.y} r="2"/>
    }
  </g>
}

// It looks lifted by its long shadow, but is drawn exactly where it would lie.
pub view Hand(pencil: Pencil) {
  <g class="in-hand" class.blocked={placing.obstacle is not none}>
    <path
      class="shadow"
      transform="translate(6 12) {placement(pencil.motion)}"
      d={outline(pencil.length)}
    />
    <g class="held" transform={placement(pencil.motion)}>
      <path class="rim" d={outline(pencil.length)}/>
      <PencilArt pencil={pencil}/>
      if placing.obstacle is not none { <path class="cross" d="M-12-12l7 7M12-12l-7 7M-12 12l7-7M12 12l-7-7"/> }
    </g>
  </g>
}
