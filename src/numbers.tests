type Small = Int where 1 <= it <= 20

test "it agrees with a plain set" (spans: List<(Small, Small)>) {
  var numbers = Numbers.new(), plain = Set<Int>()
  for (start, end) in spans {
    first = numbers.first_missing(start)
    last = if numbers.first_present(first) is some(taken) { min(end, taken - 1) } else { end }
    numbers.add(first, last)
    for number in first..=last { plain.add(number) }

    for asked in 0..=21 {
      var missing = asked
      while plain.has(missing) { missing += 1 }
      expect numbers.first_missing(asked) == missing
      expect numbers.first_present(asked) == plain.keys().filter(number => number >= asked).min()
    }
  }
}
