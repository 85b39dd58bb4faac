import ./garden { Tile }
import ./helpers { at, yard_of }
import ./plots { PlotName }
import ./tools { SpotTool }

// The functions down to `has_puzzle_of_one_piece` are a plain model of what README.md calls a fair
// challenge. They don't use the checks in puzzle.stet, so that one slip can't be in both.
fn with_pieces(yard: Yard, layout: [Placing]) -> Yard {
  var laid = yard
  for placing in layout {
    laid.work(:piece(placing.piece), placing.spot) catch _ { panic("no room") }
  }

  laid
}

fn holes_after(yard: Yard, layout: [Placing]) -> List<Spot> {
  var laid = with_pieces(yard, layout)
  _ = outing.let_out(edit laid)
  all_spots.filter(spot => laid.garden[spot] == :hole and yard.garden[spot] == :lawn)
}

fn lawn_in_reach(yard: Yard, trees: [Spot]) -> List<Spot> {
  var seen: List<Spot> = [yard.home], done = 0
  while done < seen.size {
    for next in grid.neighbors(seen[done]) {
      if yard.garden[next].is_walkable() and not trees.has(next) and not seen.has(next) {
        seen.push(next)
      }
    }

    done += 1
  }

  seen.filter(spot => yard.garden[spot] == :lawn)
}

fn is_bare_lawn(yard: Yard, spot: Spot) -> Bool {
  yard.garden[spot] == :lawn and yard.bones.all(bone => bone.place != :buried(spot))
}

fn is_fair_by_model(yard: Yard, flags: [Spot], answer: [Placing]) -> Bool {
  if not flags.all(flag => is_bare_lawn(yard, flag)) or not 1 <= answer.size <= 4 { return false }
  for left_out in answer {
    holes = holes_after(yard, answer.filter(placing => placing != left_out))
    if flags.all(flag => holes.has(flag)) { return false }
  }

  laid = with_pieces(yard, answer)
  flags.all(flag => yard.clues().any(clue => clue.fits(laid.garden, flag)))
    and flags.all(flag => holes_after(yard, answer).has(flag))
    and not flags.any(flag => holes_after(yard, []).has(flag))
    and lawn_in_reach(yard, flags).size == lawn_in_reach(yard, []).size - flags.size
}

fn has_puzzle_of_one_piece(yard: Yard) -> Bool {
  Piece.all.any(piece => all_spots.filter(spot => is_bare_lawn(yard, spot)).any(spot => {
    answer: List<Placing> = [Placing { piece, spot }]
    holes_after(yard, answer).any(flag => is_fair_by_model(yard, [flag], answer))
  }))
}

// Returns the puzzle, having checked it or the refusal against the model.
fn checked_puzzle(yard: Yard, wins: Size) -> Puzzle? {
  found = devise(yard, wins) else {
    expect not has_puzzle_of_one_piece(yard)
    return none
  }

  expect is_fair_by_model(yard, found.flags, found.answer)
  expect 1 <= found.flags.size <= min(wins / 2 + 1, 3)
  found
}

fn own_yard() -> Yard { Yard(PlotName.own_garden.plot().plan) }

test "a fresh garden gets one flag until two wins, two until four, and then three" {
  (wins, flags) = each((0, 1), (1, 1), (2, 2), (3, 2), (4, 3), (5, 3), (1000, 3))
  expect checked_puzzle(own_yard(), wins)?.flags.size == flags
  expect devise(own_yard(), wins) == devise(own_yard(), wins)
}

test "as a garden fills up with trees, each puzzle is fair and so is each refusal" {
  set_time_limit(120s)
  var yard = own_yard(), wins: Size = 0, refusals = 0
  for _ in 0..16 {
    found = checked_puzzle(yard, wins) else Puzzle { flags: [], answer: [] }
    if found.flags.is_empty() { refusals += 1 } else { wins += 1 }
    yard = with_pieces(yard, found.answer)
    _ = outing.let_out(edit yard)
    for flag in found.flags { yard.work(:sapling(:apple), flag) }
    for placing in found.answer { yard.work(:rake, placing.spot) }
  }

  expect wins >= 8 and refusals >= 1
}

test "in a garden laid out at random, the last resort finds a puzzle just if there is one" {
  set_time_limit(120s)
  seed = each(0..12)
  var yard = own_yard(), rng = random.new(seed)
  for _ in 0..seed {
    for _ in 0..4 {
      tool =
        rng.choice([SpotTool.sapling(:maple), :piece(Piece.all[rng.below(8)])]) else panic("two")
      yard.work(tool, rng.below(spot_count)) catch _ { continue }
    }

    _ = outing.let_out(edit yard)
  }

  expect (first_of_one_piece(yard) is not none) == has_puzzle_of_one_piece(yard)
  _ = checked_puzzle(yard, seed)
}

test "there's no puzzle if he remembers no landmarks" {
  expect checked_puzzle(yard_of("K @ . . . 1"), 0) is none
}

// The walls are kennels, since those aren't landmarks.
test "a garden with room for only one flag gets one, though three are due" {
  yard = yard_of("""
    K @ . . . 1 P . . . .
    K K . . K K . . . . .
    . . K K . . . . . . .
    """)
  expect checked_puzzle(yard, 4)?.flags == [at("C2")]
}
