import ./body { Motion }
import ./sharpening { Length }
import ./vector { Vector }

fn standing(side: Side, length: Length) -> Pencil {
  Pencil { side, grade: :medium, length, motion: Motion { center: Vector {} } }
}

fn fallen(side: Side) -> Pencil {
  Pencil { side, grade: :medium, motion: Motion { center: Vector { y: 211.0 } } }
}

test "two stubs beat one long pencil" {
  expect winner([standing(:red, 150), standing(:blue, 30), standing(:blue, 30)]) == Side.blue
}

test "length settles a tie, and a fallen pencil's doesn't count" {
  expect winner([standing(:red, 91), standing(:blue, 90), fallen(:blue)]) == Side.red
}

test "it's a draw if the sides are level, or the desk is bare" {
  expect winner([standing(:red, 90), standing(:blue, 90)]) is none
  expect winner([fallen(:red), fallen(:blue)]) is none
}

test "the survivors of both sides line up tallest first" {
  pencils = [
    standing(:red, 40), fallen(:red), standing(:red, 120), standing(:blue, 77),
    standing(:blue, 120),
  ]
  expect lineup(pencils).map(pencil => "{pencil.side.title} {pencil.length}")
    == ["Red 120", "Blue 120", "Blue 77", "Red 40"]
}
