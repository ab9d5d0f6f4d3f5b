// The other things that lie about on the desk.
import ./body { Body, Motion, Shape }

// A thing with no mass given is too heavy for a pencil to shift.
pub table Kind | half_spine: F64 | radius: F64 | mass: F64? | friction: F64 | bounce: F64 {
  ink_pot      | 0.0             | 27.0        | none       | 0.0           | 0.85
  apple        | 0.0             | 34.0        | none       | 0.0           | 0.25
  pencil_case  | 52.0            | 25.0        | none       | 0.0           | 0.05
  eraser       | 14.0            | 12.0        | 12.0       | 2400.0        | 0.95
  glue_stick   | 30.0            | 11.0        | 10.0       | 800.0         | 0.5
  tape         | 0.0             | 24.0        | 9.0        | 900.0         | 0.55
  bottle_cap   | 0.0             | 14.0        | 3.0        | 600.0         | 0.8
}

pub table Kind.title(self) -> Str {
  :ink_pot     => "the ink pot"
  :apple       => "an apple"
  :pencil_case => "the pencil case"
  :eraser      => "an eraser"
  :glue_stick  => "a glue stick"
  :tape        => "the tape"
  :bottle_cap  => "a bottle cap"
}

pub data Thing { kind: Kind, motion: Motion }

pub fn Thing.body(self) -> Body {
  shape = Shape {
    half_spine: @kind.half_spine,
    radius: @kind.radius,
    inverse_mass: @kind.mass.map(mass => 1.0 / mass) else 0.0,
    friction: @kind.friction,
    bounce: @kind.bounce,
  }

  Body { shape, motion: @motion }
}
