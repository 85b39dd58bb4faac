// The state of play, and everything that the player can do to it.
import ./rules/game { Game }

pub var game = Game(:behind_the_pot)
