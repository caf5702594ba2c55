// Counters that start at 1. A number is used up even if its sale never commits, so an interrupted
// sale can keep its number while others draw theirs.

pub type Sequences { drawn: Map<Text, Int> }
  // No sequence ever goes back.
  claim every method {
    every name: Text { @latest(name) >= (old self).latest(name) }
  }

pub fn Sequences.new() -> Sequences { Sequences { drawn: Map() } }

// Returns 0 if no number has been drawn.
pub fn Sequences.latest(self, name: Str) -> Int { @drawn.get(name) else 0 }

pub fn Sequences.advance(edit self, name: Str) {
  claim @latest(name) == (old self).latest(name) + 1
  claim every other: Text { other == name or @latest(other) == (old self).latest(other) }

  @drawn.get_or_insert(name, 0) += 1
}
