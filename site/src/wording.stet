// The sentences that the page says about a game.
import ./rules/challenge { Tally }
import ./rules/garden { Garden, Tile, grown_age, grown_trees }
import ./rules/game { Game }
import ./rules/grid { Spot }
import ./rules/hindrance { Hindrance }
import ./rules/memory { clues_noticed }
import ./rules/outing { Entry }
import ./rules/puzzle { Placing }
import ./rules/tools { Refusal }
import ./rules/wildlife { Visitor }
import ./rules/yard { Appeal, Bone, Outcome }
import ./stories { story_of }

fn tile_words(tile: Tile) -> Text {
  match tile {
    :lawn => "lawn"
    :hole => "a hole"
    :kennel => "Mungo's kennel"
    :mat => "Mungo's mat"
    :piece(piece) => piece.noun
    :tree(species, age) if age < grown_age => "a young {species.name} tree"
    :tree(species, _) => "a grown {species.name} tree"
  }
}

pub fn describe_spot(game: Game, spot: Spot) -> Text {
  var text = name_spot(game, spot)
  if game.yard.garden[spot] == :lawn { text.add(" {describe_appeal(game.yard.appeal_of(spot))}") }
  text
}

pub fn describe_move(game: Game, from: Spot, cursor: Spot?) -> Text {
  held = "In hand: {tile_words(game.yard.garden[from])} from {grid.name_of(from)}."
  if cursor is some(to) and to != from {
    "{held} {name_spot(game, to)}"
  } else {
    "{held} Choose where it goes."
  }
}

fn name_spot(game: Game, spot: Spot) -> Text {
  tile = game.yard.garden[spot]
  var text = "{grid.name_of(spot)}: {tile_words(tile)}"
  if game.yard.bone_under(spot) is not none { text.add(" over a bone") }
  if game.flags().has(spot) and not tile.is_tree() { text.add(" with a flag") }
  "{text}."
}

fn describe_appeal(appeal: Appeal) -> Text {
  matches = "Matches {appeal.matches} of {appeal.clues}"
  walk = appeal.steps else return "{matches}, but Mungo can't reach it."
  "{matches}, and is {steps(walk)} from Mungo."
}

pub fn explain(refusal: Refusal, game: Game, can_undo: Bool) -> Text {
  is_challenge = game.challenge is not none
  match refusal {
    :out_of_days if is_challenge and can_undo => "{refusal.words} Go back a day, or give up."
    :out_of_days if is_challenge => "{refusal.words} Give up to go on gardening."
    :out_of_days if can_undo => "{refusal.words} Go back a day, or start over."
    :out_of_days => "{refusal.words} Start over to try again."
    else => refusal.words
  }
}

table outcome_words(outcome: Outcome) -> Str {
  :nothing  => "nothing there"
  :found    => "found a bone"
  :reburied => "buried it again"
}

pub fn describe_dig(dig: Entry) -> Text {
  reasons = "{dig.matches} of {dig.clues.with_noun("clue", "clues")}, {steps(dig.steps)}"
  "{grid.name_of(dig.spot)}: {outcome_words(dig.outcome)} ({reasons})"
}

fn steps(count: Int) -> Text { count.with_noun("step", "steps") }

pub fn brief(game: Game) -> Text {
  if game.challenge is none { return story_of(game.name).brief }
  var names = game.flags().map(grid.name_of)
  last = names.pop() else panic("a challenge has a flag")
  flags = if names.is_empty() { last } else { "{names.join(", ")} and {last}" }
  "A challenge! Get Mungo to dig at {flags} in one outing, and plant any tree there. All that was here before stays put."
}

pub fn facts(game: Game, is_dog_out: Bool) -> List<Text> {
  is_new_day = game.standing() == :laying_out and not is_dog_out
  day = if is_new_day { game.days_gone + 1 } else { game.days_gone }
  bones = game.yard.bones.size.with_noun("bone", "bones")
  terms = game.terms() else {
    trees = game.yard.garden.count(tile => tile.is_tree())
    return ["Day {day}", trees.with_noun("tree", "trees"), bones]
  }

  [
    if game.challenge is none { "Day {day} of {terms.last_day}" } else { "Day {day}" },
    "{game.flags_planted()} of {game.flags().size} planted",
    "Gold: {pieces(terms.par)}",
  ]
}

fn pieces(count: Int) -> Text { count.with_noun("piece", "pieces") }

// Names the flags that he missed, and then has a sentence on how each of them looked to him.
pub fn shortfall(game: Game) -> List<Text> {
  missed = game.flags().filter(flag => game.yard.garden[flag] == :lawn)
  reasons = game.appeals.filter(appeal => missed.has(appeal.spot)).map(describe_miss)
  ["Time's up, and there's no hole at {missed.map(grid.name_of).join(" or ")}."] + reasons
}

fn describe_miss(appeal: Appeal) -> Text {
  matches = "{grid.name_of(appeal.spot)} matched {appeal.matches} of {appeal.clues}"
  walk = appeal.steps else return "{matches}, but he couldn't reach it."
  "{matches}, and was {steps(walk)} from the mat."
}

pub fn praise(game: Game) -> Text {
  rosette = game.rosette() else game.prize else panic("only a win is praised")
  "A {rosette.name} rosette! You fooled him with {pieces(game.pieces_used)}."
}

pub fn tally(count: Tally) -> Text {
  "{count.wins.with_noun("win", "wins")}, {count.golds.with_noun("gold", "golds")}"
}

pub fn hint(placing: Placing) -> Text {
  "Put {placing.piece.noun} at {grid.name_of(placing.spot)}."
}

// Says what to try when no challenge can be found.
pub fn no_challenge(hindrance: Hindrance) -> Text {
  advice: Text = match hindrance {
    :no_lawn(reaches_hole, is_cut_off) =>
      "Mungo has no lawn in reach to dig. Try {remedy(reaches_hole, is_cut_off)}."
    :bone_in_mouth => "Mungo has a bone in his mouth. Try letting him out to bury it."
    :no_landmarks => "Mungo remembers no landmarks for this bone. Try letting him out, so that he thinks of another."
    :nothing_obvious =>
      "Try letting Mungo out for a day, or raking over some holes and clearing some room."
  }

  "There's no fair challenge here just now. {advice}"
}

table remedy(reaches_hole: Bool, is_cut_off: Bool) -> Str {
  true  | true  => "raking over some holes, or clearing a way from his mat"
  true  | false => "raking over some holes"
  false | true  => "clearing a way from his mat"
  false | false => "raking something up to make lawn"
}

pub fn whereabouts(bone: Bone) -> Text {
  if bone.place is :buried(spot) { "at {grid.name_of(spot)}" } else { "in his mouth" }
}

pub fn list_clues(bone: Bone) -> Text {
  if bone.memory.is_empty() {
    "no landmarks"
  } else {
    bone.memory.map(clue => clue.words()).join(", ")
  }
}

// Says what the garden will gain next as its trees grow.
pub fn outlook(garden: Garden) -> Text {
  grown = grown_trees(garden)
  so_far = "You have {grown.with_noun("grown tree", "grown trees")}."
  for count in grown + 1..grid.spot_count {
    if clues_noticed(count) > clues_noticed(grown) {
      return "{so_far} With {count}, Mungo will notice {clues_noticed(count)} landmarks."
    }

    if Visitor.all.first_where(visitor => visitor.trees_needed == count) is some(visitor) {
      return "{so_far} With {count}, {visitor.noun} will move in."
    }
  }

  "{so_far} All the wildlife in the street has moved in."
}
