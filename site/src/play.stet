// The duel that's being played.
import ./rules/duel as duels { Duel }

pub var duel = Duel(:maths, :red)
