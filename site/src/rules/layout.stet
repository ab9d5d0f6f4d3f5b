// The desks to play on. Each is the same from either side, so that neither player is favored.
import ./body { Motion }
import ./clutter { Kind, Thing }
import ./pencil { Grade, Pencil }
import ./place { usual_place }
import ./vector { Vector }

pub table Layout | title: Str  | blurb: Str {
  maths          | "Maths"     | "An ink pot to bank off, and springy erasers"
  art            | "Art"       | "Plenty to scatter, and nowhere to hide"
  lunch          | "Wet lunch" | "A pencil case and apples that won’t budge"
}

// How the pencils get onto the desk.
pub table Opening | title: Str       | blurb: Str {
  usual           | "Usual places"   | "Laid out for you"
  own             | "Place your own" | "One each, in turn"
}

fn lying(x: F64, y: F64, degrees: F64 = 0.0) -> Motion {
  Motion { center: Vector { x, y }, angle: degrees.to_radians() }
}

fn pair(kind: Kind, motion: Motion) -> List<Thing> {
  [Thing { kind, motion }, Thing { kind, motion: motion.opposite() }]
}

fn centerpiece(kind: Kind, degrees: F64 = 0.0) -> List<Thing> {
  [Thing { kind, motion: lying(0.0, 0.0, degrees: degrees) }]
}

pub fn Layout.clutter(self) -> List<Thing> {
  match self {
    :maths => centerpiece(:ink_pot)
      + pair(:eraser, lying(-45.0, -125.0, degrees: 65.0))
      + pair(:bottle_cap, lying(-70.0, 105.0))
    :art => centerpiece(:tape)
      + pair(:glue_stick, lying(-30.0, -130.0, degrees: -65.0))
      + pair(:eraser, lying(-90.0, 135.0, degrees: 110.0))
      + pair(:bottle_cap, lying(-85.0, -35.0))
    :lunch => centerpiece(:pencil_case, degrees: 25.0)
      + pair(:apple, lying(-60.0, 168.0))
      + pair(:bottle_cap, lying(-85.0, -140.0))
  }
}

pub fn starting_pencils() -> List<Pencil> {
  Grade.all.map(grade => usual_place(grade).pencil(:red, grade))
    + Grade.all.map(grade => usual_place(grade).pencil(:blue, grade))
}
