// Who is ahead, and how the survivors line up.
import ./pencil { Pencil, Side }

pub fn survivor_count(pencils: [Pencil], side: Side) -> Int {
  pencils.count(pencil => pencil.side == side and pencil.is_on_desk())
}

pub fn total_length(pencils: [Pencil], side: Side) -> Int {
  pencils.sum(pencil => if pencil.side == side and pencil.is_on_desk() {
    Int(pencil.length)
  } else {
    0
  })
}

// The side with more pencils on the desk wins, and length settles a tie. It's none for a draw.
pub fn winner(pencils: [Pencil]) -> Side? {
  claim every side: Side {
    spec lead = survivor_count(pencils, side) - survivor_count(pencils, side.other())
    spec is_longer = total_length(pencils, side) > total_length(pencils, side.other())
    (result == side) == (lead > 0 or (lead == 0 and is_longer))
  }

  red = (survivor_count(pencils, :red), total_length(pencils, :red))
  blue = (survivor_count(pencils, :blue), total_length(pencils, :blue))
  if red == blue { none } else if red > blue { Side.red } else { Side.blue }
}

// The pencils that are still on the desk, tallest first.
pub fn lineup(pencils: [Pencil]) -> List<Pencil> {
  claim is_permutation(result, pencils.filter(pencil => pencil.is_on_desk()))
  claim every i in 1..result.size { result[i - 1].length >= result[i].length }

  pencils.filter(pencil => pencil.is_on_desk()).sorted_by(pencil => -pencil.length)
}
