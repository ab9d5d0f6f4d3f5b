// Who is ahead, and how the survivors line up.
import ./pencil { Pencil, Side }

// The claim about the winner leans on the next two functions, so this checks them in turn.
spec fn survivors(pencils: [Pencil], side: Side) -> [Pencil] {
  pencils.filter(pencil => pencil.side == side and pencil.is_on_desk())
}

pub fn survivor_count(pencils: [Pencil], side: Side) -> Int {
  claim result == survivors(pencils, side).size

  pencils.count(pencil => pencil.side == side and pencil.is_on_desk())
}

pub fn total_length(pencils: [Pencil], side: Side) -> Int {
  claim result == survivors(pencils, side).sum(pencil => Int(pencil.length))

  standing = pencils.filter(pencil => pencil.side == side and pencil.is_on_desk())
  standing.sum(pencil => Int(pencil.length))
}

// The side with more pencils on the desk wins, and length settles a tie. It's none for a draw.
pub fn winner(pencils: [Pencil]) -> Side? {
  claim every side: Side {
    spec lead = survivor_count(pencils, side) - survivor_count(pencils, side.other())
    spec is_longer = total_length(pencils, side) > total_length(pencils, side.other())
    (result == side) == (lead > 0 or (lead == 0 and is_longer))
  }

  // Nobody wins from the floor.
  claim if result is some(side) {
    any pencil in pencils { pencil.side == side and pencil.is_on_desk() }
  }

  red = (survivor_count(pencils, :red), total_length(pencils, :red))
  blue = (survivor_count(pencils, :blue), total_length(pencils, :blue))
  if red == blue { none } else if red > blue { Side.red } else { Side.blue }
}

// The pencils that are still on the desk, tallest first.
pub fn lineup(pencils: [Pencil]) -> List<Pencil> {
  claim is_permutation(result, pencils.filter(pencil => pencil.is_on_desk()))
  claim every i in 1..result.size { result[i - 1].length >= result[i].length }

  pencils.filter(pencil => pencil.is_on_desk()).sorted_by(pencil => -pencil.length)
}
