// Gardens are written in the source as plans, with one character for each spot.
import ./garden { Garden, Tile, grown_age }
import ./grid { Spot, spot_count }

// `flags` mark where the garden's owner wants trees.
pub data Plan { garden: Garden, home: Spot, bones: List<Spot>, flags: List<Spot> }
  where garden[home] == :mat
    and garden.all(tile => tile.is_tree() == tile.is_grown_tree())
    and flags.all(flag => garden[flag] == :lawn)

// An x is a flag and a digit is a bone, and both are on the lawn.
table tile_for(mark: Str) -> Tile? {
  "." or "x" or "1" or "2" or "3" => :lawn
  "o"                             => :hole
  "K"                             => :kennel
  "@"                             => :mat
  "R"                             => :piece(:rose)
  "L"                             => :piece(:lavender)
  "P"                             => :piece(:pot)
  "G"                             => :piece(:gnome)
  "B"                             => :piece(:birdbath)
  "~"                             => :piece(:pond)
  "H"                             => :piece(:hedge)
  "="                             => :piece(:path)
  "A"                             => :tree(:apple, grown_age)
  "C"                             => :tree(:cherry, grown_age)
  "M"                             => :tree(:maple, grown_age)
  else                            => none
}

// Plans come only from the source, so a bad one is a bug, and panics.
pub fn Plan.new(drawing: Str) -> Plan {
  marks = drawing.words().list()
  if marks.size != spot_count { panic("a plan needs a mark for each spot") }

  var garden: Garden = [Tile.lawn; spot_count]
  var flags = List<Spot>()
  for spot in 0..spot_count {
    garden[spot] = tile_for(marks[spot]) else panic("a plan has an unknown mark")
    if marks[spot] == "x" { flags.push(spot) }
  }

  home = find_mark(marks, "@") else panic("a plan needs a mat")
  Plan { garden, home, bones: ["1", "2", "3"].filter_map(digit => find_mark(marks, digit)), flags }
}

fn find_mark(marks: [Str], mark: Str) -> Spot? { Spot.of(try marks.find(mark)) }
