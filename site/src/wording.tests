import random
import ./rules/helpers { at, yard_of }
import ./rules/outing
import ./rules/tools { SpotTool }
import ./rules/yard { Yard }

fn outlook_with(trees: Int) -> Text {
  var garden: Garden = [Tile.lawn; grid.spot_count]
  for spot in 0..trees { garden[spot] = :tree(:apple, grown_age) }
  garden[76] = :tree(:cherry, 2)
  outlook(garden)
}

expect outlook_with(0) == "You have 0 grown trees. With 1, butterflies will move in."
expect outlook_with(3) == "You have 3 grown trees. With 5, Mungo will notice 4 landmarks."
expect outlook_with(7) == "You have 7 grown trees. With 10, a squirrel will move in."
expect outlook_with(10) == "You have 10 grown trees. All the wildlife in the street has moved in."

test "a flag that was out of his reach is said to be" {
  var game = Game(:parterre)
  game.work(:piece(:pot), at("E2"))
  game.work(:piece(:rose), at("G2"))
  game.work(:piece(:lavender), at("F3"))
  _ = game.let_out()
  expect shortfall(game)[1] == "E3 matched 2 of 3, but he couldn't reach it."
}

test "a job of two days is judged by its second morning" {
  var game = Game(:two_bones)
  _ = game.let_out()
  game.work(:piece(:pot), at("G3"))
  _ = game.let_out()
  expect shortfall(game)[1..] == [
    "D3 matched 0 of 2, and was 3 steps from the mat.",
    "H3 matched 1 of 2, and was 3 steps from the mat.",
    "E6 matched 0 of 2, and was 5 steps from the mat.",
    "G6 matched 0 of 2, and was 7 steps from the mat.",
  ]
}

fn advice_for(yard: Yard) -> Text { no_challenge(hindrance.find(yard)) }

test "the advice for a garden with no challenge fits what's in the way" {
  var carrying = yard_of("K @ . . . 1 P")
  _ = carrying.dig()
  expect advice_for(carrying).contains("Try letting him out to bury it.")
  expect advice_for(yard_of("K @ . . . 1")).contains("remembers no landmarks")
  expect advice_for(yard_of("K @ 1 P")).contains("raking over some holes")
}

// Tries some tools on each spot that `is_wanted` picks, and then sees whether he digs.
fn digs_after(take yard: Yard, tools: [SpotTool], is_wanted: fn(Tile) -> Bool) -> Bool {
  for spot in 0..grid.spot_count {
    if not is_wanted(yard.garden[spot]) { continue }
    for tool in tools { yard.work(tool, spot) }
  }

  yard.dig() is not none
}

test "with nowhere to dig, he's advised just what would let him dig again" {
  set_time_limit(120s)
  cramped = yard_of("K @ . 1 . 2 ." + " ~".repeat(70))
  tools: List<SpotTool> = [:rake, :piece(:hedge), :piece(:path), :sapling(:apple)]
  var rng = random.new(1), seen = Set<(Bool, Bool, Bool)>()
  for _ in 0..60 {
    var yard = cramped
    for _ in 0..20 {
      if rng.below(3) == 0 {
        _ = outing.let_out(edit yard)
      } else {
        yard.work(tools[rng.below(4)], 2 + rng.below(5)) catch _ { continue }
      }

      if yard.search().choose() is not none { continue }

      // Paving the obstacles clears a way, and makes no new lawn.
      raking_helps = digs_after(yard, [:rake], tile => tile == :hole)
      clearing_helps =
        digs_after(yard, [:rake, :piece(:path)], tile => tile is :piece(_) | :tree(_, _))
      advice = advice_for(yard)
      expect advice.contains("raking over some holes") == raking_helps
      expect advice.contains("clearing a way") == clearing_helps
      expect advice.contains("raking something up to make lawn")
        == not (raking_helps or clearing_helps)
      _ = seen.add((raking_helps, clearing_helps, yard.is_carrying()))
    }
  }

  // With his mouth empty, there's always lawn over a bone, so clearing a way always helps.
  expect seen.size == 6
}
