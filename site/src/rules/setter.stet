// Thinks up a puzzle for a yard. The search only proposes, and `Puzzle.is_fair` decides.
import random { Rng }
import ./choosing { Choice }
import ./garden { Piece }
import ./grid { Spot, spot_count }
import ./memory { bearing_of }
import ./outing
import ./puzzle { Placing, Puzzle, is_clear, lay_out, most_pieces, would_cut_off }
import ./yard { Yard }

// The search is bounded by outings and not by the clock, so that it always gives the same answer.
const starts = 16
const changes_per_start = 30

const all_spots: List<Spot> = List.filled_by(spot_count, spot => spot)

pub table flags_wanted(wins: Size) -> Int {
  0..=1 => 1
  2..=3 => 2
  else  => 3
}

pub fn devise(yard: Yard, wins: Size) -> Puzzle? {
  proved require yard.dog == yard.home
  claim if result is some(found) { found.is_fair(yard) }
  claim if result is some(found) {
    found.flags.size <= if wins < 2 { 1 } else if wins < 4 { 2 } else { 3 }
  }

  claim if result is none { has_none_of_one_piece(yard) }

  usual = puzzle.morning_after(yard)
  wanted = flags_wanted(wins)
  var rng = random.new(wins), best: Puzzle? = none
  for _ in 0..starts {
    proposed = propose(yard, usual, wanted, edit rng)
    if proposed.flags.size <= (best?.flags.size else 0) { continue }
    found = trimmed(proposed, yard)
    if not found.is_fair(yard) { continue }
    if found.flags.size == wanted { return found }
    best = found
  }

  best else try first_of_one_piece(yard)
}

// One flag is enough to try. If a piece is a fair answer for several, it is for the furthest alone.
pub spec fn has_none_of_one_piece(yard: Yard) -> Bool {
  every piece: Piece {
    every spot: Spot { has_no_flag(yard, Placing { piece, spot }) }
  }
}

spec fn has_no_flag(yard: Yard, placing: Placing) -> Bool {
  every flag: Spot {
    not Puzzle { flags: [flag], answer: [placing] }.is_fair(yard)
  }
}

// The barrow's two spare pieces are of kinds that might have helped.
pub fn spares(yard: Yard, wins: Size) -> [Piece; 2] {
  var kinds: List<Piece> = [:hedge, :path], rng = random.new(wins)
  for clue in yard.clues() {
    if clue.landmark is :piece(piece) { kinds.push(piece) }
  }

  rng.shuffle(edit kinds)
  [kinds[0], kinds[1]]
}

// A layout that he has been let out on. `flags` are the holes that might be asked for.
data Trial { layout: List<Placing>, laid: Yard, walked: List<Spot> = [], flags: List<Spot> = [] }

// Changes a layout at random, and keeps each change that doesn't cost a flag. `usual` is the yard
// as he'd leave it with no piece down.
fn propose(yard: Yard, usual: Yard, wanted: Int, edit rng: Rng) -> Puzzle {
  proved require yard.dog == yard.home
  claim result.flags.size <= max(wanted, 0)

  var current = Trial { layout: [], laid: yard }
  for _ in 0..changes_per_start {
    trial = try_layout(yard, usual, vary(current, edit rng), wanted) else continue
    if trial.flags.size >= current.flags.size { current = trial }
    if current.flags.size == wanted { break }
  }

  Puzzle { flags: current.flags.sorted(), answer: current.layout }
}

fn try_layout(yard: Yard, usual: Yard, layout: List<Placing>, wanted: Int) -> Trial? {
  proved require yard.dog == yard.home
  claim if result is some(trial) { trial.flags.size <= max(wanted, 0) }

  var trial = Trial { layout, laid: try lay_out(yard, layout) }
  var morning = copy trial.laid
  for stop in outing.let_out(edit morning).stops {
    Choice { goal, walk } = stop.dig.choice
    trial.walked.extend(walk[1..])
    if trial.flags.size < wanted
        and stop.dig.outcome == :nothing
        and usual.garden[goal] != :hole
        and trial.laid.search().matches(goal) > 0 {
      trial.flags.push(goal)
      if would_cut_off(yard, trial.flags) { _ = trial.flags.pop() }
    }
  }

  trial
}

fn vary(trial: Trial, edit rng: Rng) -> List<Placing> {
  var layout = trial.layout
  added = if rng.below(3) == 0 {
    obstacle(trial, edit rng)
  } else {
    look_alike(trial.laid, edit rng)
  }

  while layout.size + added.size > most_pieces { _ = layout.remove(rng.below(layout.size)) }
  layout + added
}

// Picks a spot, and returns the pieces that it lacks to look like the place that he remembers.
fn look_alike(yard: Yard, edit rng: Rng) -> List<Placing> {
  clear = all_spots.filter(spot => is_clear(yard, spot))
  target = rng.choice(clear) else return []
  var added = List<Placing>()
  for clue in yard.clues() {
    :piece(piece) = clue.landmark else continue
    if clue.fits(yard.garden, target) { continue }
    spot = rng.choice(clear.filter(spot => bearing_of(target, spot) == clue.bearing)) else continue
    added.push(Placing { piece, spot })
  }

  added
}

// Blocks or paves a spot that he walked on.
fn obstacle(trial: Trial, edit rng: Rng) -> List<Placing> {
  spot = rng.choice(trial.walked.filter(spot => is_clear(trial.laid, spot))) else return []
  [Placing { piece: if rng.below(4) == 0 { :path } else { :hedge }, spot }]
}

fn trimmed(take found: Puzzle, yard: Yard) -> Puzzle {
  claim result.flags == (old found).flags

  while found.needless_piece(yard) is some(needless) {
    found.answer.retain(placing => placing != needless)
  }

  found
}

// Tries every piece on every spot, so that no garden is refused for want of luck.
fn first_of_one_piece(yard: Yard) -> Puzzle? {
  claim if result is some(found) {
    found.is_fair(yard) and found.flags.size == 1
  } else {
    has_none_of_one_piece(yard)
  }

  usual = puzzle.morning_after(yard)
  for done, piece in Piece.all {
    invariant every tried: Piece {
      Int(tried) >= done or every spot: Spot { has_no_flag(yard, Placing { piece: tried, spot }) }
    }

    for spot in 0..spot_count {
      invariant every tried in 0..spot { has_no_flag(yard, Placing { piece, spot: tried }) }

      if first_with(Placing { piece, spot }, yard, usual) is some(found) { return found }
    }
  }

  none
}

fn first_with(placing: Placing, yard: Yard, usual: Yard) -> Puzzle? {
  proved require usual == puzzle.morning_after(yard)
  claim if result is some(found) {
    found.is_fair(yard) and found.flags.size == 1
  } else {
    has_no_flag(yard, placing)
  }

  answer: List<Placing> = [placing]
  morning = puzzle.morning_after(try lay_out(yard, answer))
  for flag in 0..spot_count {
    invariant every tried in 0..flag { not Puzzle { flags: [tried], answer }.is_fair(yard) }

    if morning.garden[flag] != :hole or usual.garden[flag] == :hole { continue }
    found = Puzzle { flags: [flag], answer }
    if found.is_fair(yard) { return found }
  }

  none
}
