fn Sequences.draw(edit self, count: Size) -> List<Int> {
  List.filled_by(count, _ => {
    @advance("n")
    @latest("n")
  })
}

test "a sequence goes on from where it's set, and passes over the numbers that it has given" {
  var sequences = Sequences.new()
  expect sequences.draw(2) == [1, 2]
  sequences.set("n", 9)
  expect sequences.draw(2) == [9, 10]
  sequences.set("n", 7)
  expect sequences.draw(2) == [7, 8]
  sequences.set("n", 5)
  expect sequences.draw(4) == [5, 6, 11, 12]
  for number in 1..=14 {
    expect sequences.is_unused("n", number) == (number is 3 | 4 | 13 | 14)
  }

  expect sequences.is_unused("other", 1)
}
