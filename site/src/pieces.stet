// The pencils and the clutter, each in its place on the desk.
import ./art/clutter_art { ClutterArt }
import ./art/pencil_art { PencilArt }
import ./rules/body { Body, Motion }
import ./rules/desk
import ./rules/duel { Duel }

pub fn placement(motion: Motion) -> Text {
  (x, y) = (motion.center.x.to_fixed(1), motion.center.y.to_fixed(1))
  "translate({x} {y}) rotate({motion.angle.to_degrees().to_fixed(1)})"
}

pub view Pieces(duel: Duel) {
  for i, thing in duel.clutter key i {
    <Piece name={thing.kind.name} body={thing.body()} outline={clutter_art.outline(thing.kind)}>
      <ClutterArt kind={thing.kind}/>
    </Piece>
  }
  for id, pencil in duel.pencils key id {
    if not duel.is_down(id) { continue }
    <Piece name={pencil.name()} body={pencil.body()} outline={pencil_art.outline(pencil.length)}>
      <PencilArt pencil={pencil}/>
    </Piece>
  }
}

// A fallen body keeps the speed at which it went over, and the style sheet plays out its fall from
// that.
view Piece(name: Str, body: Body, outline: Str, children: view()) {
  live shadow_length = 1.5 + body.shape.radius / 5.0

  <g
    data-piece={name}
    class.fallen={not desk.holds(body.motion)}
    style.--drift-x="{body.motion.velocity.x / 5.0}px"
    style.--drift-y="{body.motion.velocity.y / 5.0}px"
    style.--twirl="{body.motion.spin / 4.0}rad"
  >
    <path
      class="shadow"
      transform="translate({@shadow_length / 2.0} {@shadow_length}) {placement(body.motion)}"
      d={outline}
    />
    <g transform={placement(body.motion)}>children()</g>
  </g>
}
