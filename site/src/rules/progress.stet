// Everything that's kept between visits.
import json { Json, RawJson }
import ./game { Game }
import ./plots { PlotName }
import ./terms { Rosette }

pub data Progress {
  last_played: PlotName = :behind_the_pot,
  games: List<Game> = [],
  rosettes: Map<PlotName, Rosette> = Map(),
}

pub Progress is Json

// This is a saved Progress whose parts have yet to be read.
data Parts is Json {
  last_played: RawJson? = none,
  games: List<RawJson> = [],
  rosettes: List<RawJson> = [],
}

// A game or a rosette that can't be read is left out, so that it doesn't cost the player the rest.
pub fn Progress.read(text: Str) -> Progress? {
  claim if json.try_decode<Progress>(text) is some(whole) { identical(result, some(whole)) }

  if json.try_decode<Progress>(text) is some(whole) { return whole }
  parts = try json.try_decode<Parts>(text)
  var progress = Progress { games: parts.games.filter_map(read_part<Game>) }
  for (name, rosette) in parts.rosettes.filter_map(read_part<(PlotName, Rosette)>) {
    progress.rosettes[name] = rosette
  }

  if parts.last_played is some(part) and read_part<PlotName>(part) is some(name) {
    progress.last_played = name
  }

  progress
}

// This is true if reading the text loses some or all of it.
pub fn Progress.is_damaged(text: Str) -> Bool { json.try_decode<Progress>(text) is none }

// No game that the page saves is refused when it's read back.
pub proof fn games_read_back(game: Game) { claim json.try_decode<Game>(json.encode(game)) == game }

fn read_part<T: Json + Owned>(part: RawJson) -> T? { json.try_decode<T>(part.text()) }

pub fn Progress.game_in(self, name: PlotName) -> Game {
  claim result.name == name
  claim if @games.any(game => game.name == name) {
    @games.has(result)
  } else {
    result == Game(name)
  }

  @games.first_where(game => game.name == name) else Game(name)
}

pub fn Progress.keep(edit self, game: Game) {
  // Playing a job again never costs the player a rosette, or turns a gold one to silver.
  claim every name, rosette in old @rosettes {
    @rosettes.get(name) == rosette or @rosettes.get(name) == :gold
  }

  // The game's own rosette is recorded, and it's the only one that can be new.
  claim if game.rosette() is some(won) {
    @rosettes.get(game.name) is some(kept) and (kept == won or kept == :gold)
  }

  claim every name, rosette in @rosettes {
    (old @rosettes).get(name) == rosette or (name == game.name and game.rosette() == rosette)
  }

  // The player comes back to this game, and finds the other gardens as they were.
  claim @last_played == game.name and @game_in(game.name) == game
  claim every other: Game {
    other.name == game.name or @games.has(other) == (old @games).has(other)
  }

  @last_played = game.name
  @games.retain(other => other.name != game.name)
  @games.push(game)
  if game.rosette() is some(rosette) and @rosettes.get(game.name) != :gold {
    @rosettes[game.name] = rosette
  }
}
