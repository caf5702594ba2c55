// Counters that start at 1, or where they're set to. A number is used up even if its sale never
// commits, so an interrupted sale can keep its number while others draw theirs.
import ./numbers { Numbers }

// What a sequence can be set to. It may count on past that.
pub type Start = Int where 1 <= it <= 1_000_000_000_000

// It has given the numbers from `first` to `latest`, and those in `earlier`. `barrier` is the first
// of those that it will come to, so that loading a draw needs no search.
type Sequence {
  first: Int = 1,
  latest: Int = 0,
  earlier: Numbers = Numbers.new(),
  barrier: Int? = none,
}
  claim @first <= @latest + 1
  claim if @barrier is some(barrier) { @latest < barrier }
  claim every number: Int {
    if number >= @first and @earlier.has(number) { @barrier is some(barrier) and barrier <= number }
  }

spec fn Sequence.has_given(self, number: Int) -> Bool {
  @first <= number <= @latest or @earlier.has(number)
}

fn Sequence.move_to(edit self, next: Int) {
  claim @latest == next - 1
  claim every number: Int { @has_given(number) == (old self).has_given(number) }

  @earlier.add(@first, @latest)
  (@first, @latest) = (next, next - 1)
  @barrier = @earlier.first_present(next)
}

fn Sequence.advance(edit self) {
  next = @latest + 1
  if @barrier == next { @move_to(@earlier.first_missing(next)) }
  @latest += 1
}

pub type Sequences { by_name: Map<Text, Sequence> }
  // No sequence goes back unless it's set.
  claim every method except [set] {
    every name: Text { @latest(name) >= (old self).latest(name) }
  }

  claim every method { @remembers(old self) }

pub fn Sequences.new() -> Sequences { Sequences { by_name: Map() } }

// The number that it counts on from, which is the last that it gave unless it has been set since.
pub fn Sequences.latest(self, name: Str) -> Int { @by_name.get(name)?.latest else 0 }

pub spec fn Sequences.has_given(self, name: Str, number: Int) -> Bool {
  @by_name.get(name) is some(sequence) and sequence.has_given(number)
}

pub fn Sequences.is_unused(self, name: Str, number: Int) -> Bool {
  claim result == not @has_given(name, number)

  sequence = @by_name.get(name) else return true
  not sequence.first <= number <= sequence.latest
    and sequence.earlier.first_present(number) != number
}

// No number that had been given by then has been forgotten.
pub spec fn Sequences.remembers(self, earlier: Sequences) -> Bool {
  every name: Text {
    every number: Int {
      if earlier.has_given(name, number) { @has_given(name, number) }
    }
  }
}

pub fn Sequences.advance(edit self, name: Str) {
  // It moves on to the first number that it hasn't given, and uses up just that one.
  claim @latest(name) > (old self).latest(name) and not (old self).has_given(name, @latest(name))
  claim every passed in (old self).latest(name) + 1..@latest(name) {
    (old self).has_given(name, passed)
  }

  claim every number: Int {
    @has_given(name, number) == (number == @latest(name) or (old self).has_given(name, number))
  }

  claim every other: Text {
    other == name or identical(@by_name.get(other), (old @by_name).get(other))
  }

  @by_name.get_or_insert_by(name, () => Sequence {}).advance()
}

pub fn Sequences.set(edit self, name: Str, next: Start) {
  // It draws nothing, and changes no other sequence.
  claim @latest(name) == next - 1
  claim every number: Int {
    @has_given(name, number) == (old self).has_given(name, number)
  }

  claim every other: Text {
    other == name or identical(@by_name.get(other), (old @by_name).get(other))
  }

  @by_name.get_or_insert_by(name, () => Sequence {}).move_to(next)
}
