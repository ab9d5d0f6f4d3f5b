// What a flick costs. All lengths here are whole millimeters.

pub const new_length = 150
pub const stub_length = 30
pub const free_strength = 30
pub const full_strength = 100

const full_cost = 40

pub type Length = Int where stub_length <= it <= new_length
pub type Strength = Int where 1 <= it <= full_strength

// The cost follows the flick's energy, which grows with the square of its strength.
pub fn cost(strength: Strength) -> Int {
  claim 0 <= result <= full_cost
  claim (result == 0) == (strength <= free_strength)

  if strength <= free_strength { return 0 }
  free_energy = free_strength * free_strength
  paid_energy = strength * strength - free_energy
  (paid_energy * full_cost).ceil_div(full_strength * full_strength - free_energy)
}

// The figures are written out, so that a slip in a constant can't take the claims along with it.
pub proof fn keeps_to_the_rule_book(strength: Strength, length: Length) {
  claim (cost(strength) == 0) == (strength <= 30)
  claim cost(strength) <= cost(100) == 40
  claim 30 <= length <= 150
}

pub proof fn harder_is_never_cheaper(softer: Strength, harder: Strength) {
  claim if softer <= harder { cost(softer) <= cost(harder) }
  claim if free_strength <= softer and softer + 5 <= harder { cost(softer) < cost(harder) }
}

// The hardest flick that a pencil of this length can pay for.
pub fn strength_limit(length: Length) -> Strength {
  claim result >= free_strength
  claim every strength: Strength {
    (strength <= result) == (length - cost(strength) >= stub_length)
  }

  var limit: Strength = full_strength
  while length - cost(limit) < stub_length { limit -= 1 }
  limit
}
