// A set of numbers that are added a span at a time. A long span costs no more than a short one.
import sorted { SortedMap }

// Each key is the first number of a span, and its value is the last.
pub type Numbers { spans: SortedMap<Int, Int> }
  claim @spans.is_valid()

  // No span is empty, and no two overlap.
  claim every span in @spans.entries() { span.key <= span.value }
  claim every low in @spans.entries() {
    every high in @spans.entries() {
      if low.key < high.key { low.value < high.key }
    }
  }

pub fn Numbers.new() -> Numbers { Numbers { spans: SortedMap.new() } }

pub spec fn Numbers.has(self, number: Int) -> Bool {
  any span in @spans.entries() { span.key <= number <= span.value }
}

data Span { first: Int, last: Int }

fn Numbers.span_with(self, number: Int) -> Span? {
  claim if result is some(span) {
    @spans.get(span.first) == span.last and span.first <= number <= span.last
  } else {
    not @has(number)
  }

  nearest = try @spans.iter().at_most(number).descending().next()
  if number <= nearest.value { Span { first: nearest.key, last: nearest.value } } else { none }
}

// The least number from `start` on that isn't in the set.
pub fn Numbers.first_missing(self, start: Int) -> Int {
  claim result >= start and not @has(result)
  claim every passed in start..result { @has(passed) }

  var number = start
  while @span_with(number) is some(span) { number = span.last + 1 }
  number
}

// The least number from `start` on that's in the set.
pub fn Numbers.first_present(self, start: Int) -> Int? {
  claim if result is some(first) { first >= start and @has(first) }
  claim every number: Int {
    if number >= start and @has(number) { result is some(first) and first <= number }
  }

  if @span_with(start) is not none { return start }
  @spans.iter().greater_than(start).next()?.key
}

// Adds the numbers from `first` to `last`, if there are any.
pub fn Numbers.add(edit self, first: Int, last: Int) {
  proved require every number in first..=last { not @has(number) }
  claim every number: Int {
    @has(number) == (first <= number <= last or (old self).has(number))
  }

  if first > last { return }

  // If two spans overlapped, one of them would start inside the other.
  prove not @has(first)
  prove every span in @spans.entries() { @has(span.key) }
  _ = @spans.put(first, last)
}
