// The visitors that a garden draws as it matures. The dog takes no notice of them.
import ./garden { Garden, grown_trees }

pub table Visitor | trees_needed: Int | noun: Str {
  butterflies     | 1                 | "butterflies"
  robin           | 3                 | "a robin"
  hedgehog        | 7                 | "a hedgehog"
  squirrel        | 10                | "a squirrel"
}

pub fn visitors(garden: Garden) -> List<Visitor> {
  Visitor.all.filter(visitor => visitor.trees_needed <= grown_trees(garden))
}
