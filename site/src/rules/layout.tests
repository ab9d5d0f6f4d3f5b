import ./contact
import ./desk

test "everything starts on the desk, touching nothing else" (layout: Layout) {
  bodies =
    starting_pencils().map(pencil => pencil.body()) + layout.clutter().map(thing => thing.body())
  for i, body in bodies {
    expect desk.holds(body.motion) and body.motion.is_still()
    expect bodies[..i].all(other => contact.between(other, body) is none)
  }
}

test "a desk is the same from either side" (layout: Layout) {
  things = layout.clutter()
  for thing in things {
    expect things.any(
      twin => twin.kind == thing.kind and twin.motion.center == -thing.motion.center
    )
  }
}

test "each side has three new pencils" {
  names = starting_pencils().map(pencil => pencil.name())
  expect names == ["Red 2B", "Red HB", "Red 2H", "Blue 2B", "Blue HB", "Blue 2H"]
  expect starting_pencils().all(pencil => pencil.length == 150)
}
