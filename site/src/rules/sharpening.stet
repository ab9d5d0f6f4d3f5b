// What a flick costs. All lengths here are whole millimeters.
import ./pencil { Grade }

pub const new_length = 150
pub const stub_length = 30
pub const free_strength = 30
pub const full_strength = 100

// This is an HB's.
const full_cost = 40

pub type Length = Int where stub_length <= it <= new_length
pub type Strength = Int where 1 <= it <= full_strength

// Wear follows the flick's energy, which grows with the square of its strength.
fn wear(strength: Strength, at_full_strength: Int) -> Int {
  if strength <= free_strength { return 0 }
  free_energy = free_strength * free_strength
  paid_energy = strength * strength - free_energy
  (paid_energy * at_full_strength).ceil_div(full_strength * full_strength - free_energy)
}

// A 2B pays a quarter more than an HB, and a 2H a quarter less.
pub fn cost(grade: Grade, strength: Strength) -> Int {
  claim 0 <= result <= 50
  claim (result == 0) == (strength <= free_strength)

  match grade {
    :soft => (wear(strength, full_cost) * 5).ceil_div(4)
    :medium => wear(strength, full_cost)
    // Taking the quarter off an HB's rounded price would make strengths 37 and 42 cost the same.
    :hard => wear(strength, full_cost * 3 / 4)
  }
}

// The figures are written out, so that a slip in a constant can't take the claims along with it.
pub proof fn keeps_to_the_rule_book(grade: Grade, strength: Strength, length: Length) {
  claim (cost(grade, strength) == 0) == (strength <= 30)
  claim cost(grade, strength) <= cost(grade, 100)
  claim cost(:soft, 100) == 50 and cost(:medium, 100) == 40 and cost(:hard, 100) == 30
  claim 30 <= length <= 150
}

// Each is within a millimeter of its share of an HB's price, and so is exact where that's whole.
pub proof fn grades_are_a_quarter_apart(strength: Strength) {
  spec usual = cost(:medium, strength)
  claim 0 <= 4 * cost(:soft, strength) - 5 * usual < 4
  claim -4 < 4 * cost(:hard, strength) - 3 * usual < 4
}

pub proof fn softer_lead_is_never_cheaper(strength: Strength) {
  claim cost(:soft, strength) >= cost(:medium, strength) >= cost(:hard, strength)
}

pub proof fn stronger_flick_is_never_cheaper(grade: Grade, weaker: Strength, stronger: Strength) {
  claim if weaker <= stronger { cost(grade, weaker) <= cost(grade, stronger) }
  claim if free_strength <= weaker and weaker + 5 <= stronger {
    cost(grade, weaker) < cost(grade, stronger)
  }
}

// The strongest flick that a pencil of this grade and length can pay for.
pub fn strength_limit(grade: Grade, length: Length) -> Strength {
  claim result >= free_strength
  claim every strength: Strength {
    (strength <= result) == (length - cost(grade, strength) >= stub_length)
  }

  var limit: Strength = full_strength
  while length - cost(grade, limit) < stub_length { limit -= 1 }
  limit
}
