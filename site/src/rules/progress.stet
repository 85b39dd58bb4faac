// Everything that's kept between visits.
import json { Json }
import ./game { Game, Rosette }
import ./plots { PlotName }

pub data Progress {
  last_played: PlotName = :behind_the_pot,
  games: List<Game> = [],
  rosettes: Map<PlotName, Rosette> = Map(),
}

pub Progress is Json

pub fn Progress.game_in(self, name: PlotName) -> Game {
  claim result.name == name

  @games.first_where(game => game.name == name) else Game(name)
}

pub fn Progress.keep(edit self, game: Game) {
  // Playing a job again never costs the player a rosette, or turns a gold one to silver.
  claim every name, rosette in old @rosettes {
    @rosettes.get(name) == rosette or @rosettes.get(name) == :gold
  }

  @last_played = game.name
  @games.retain(other => other.name != game.name)
  @games.push(game)
  if game.rosette() is some(rosette) and @rosettes.get(game.name) != :gold {
    @rosettes[game.name] = rosette
  }
}
