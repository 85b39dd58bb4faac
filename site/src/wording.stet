// The sentences that the page says about a game.
import ./rules/garden { Tile, grown_age }
import ./rules/game { Game }
import ./rules/grid { Spot }
import ./rules/walking { Distances }
import ./rules/yard { Yard }

fn tile_words(tile: Tile) -> Text {
  match tile {
    :lawn => "lawn"
    :hole => "a hole"
    :kennel => "Mungo's kennel"
    :mat => "Mungo's mat"
    :piece(piece) => piece.noun
    :tree(species, age) if age < grown_age => "a young {species.name} tree"
    :tree(species, _) => "a grown {species.name} tree"
  }
}

pub fn describe_spot(game: Game, spot: Spot) -> Text {
  tile = game.yard.garden[spot]
  var text = "{grid.name_of(spot)}: {tile_words(tile)}"
  if game.yard.bone_under(spot) is not none { text.add(" over a bone") }
  if game.plot().plan.flags.has(spot) and not tile.is_tree() { text.add(" with a flag") }
  text.add(".")
  if tile == :lawn { text.add(" {appeal(game.yard, spot)}") }
  text
}

// These are the two figures that decide where he digs.
fn appeal(yard: Yard, spot: Spot) -> Text {
  matches = "Matches {yard.search().matches(spot)} of {yard.clues().size}"
  steps =
    Distances(yard.garden, yard.dog).steps[spot] else return "{matches}, but Mungo can't reach it."
  "{matches}, and is {steps.with_noun("step", "steps")} from Mungo."
}
