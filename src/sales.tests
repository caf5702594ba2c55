fn attempt(number: Int) -> Ticket { Ticket { sale: "s", attempt: number } }

fn opened() -> Sales {
  var sales = Sales.new()
  sales.open("s", "ann")
  sales.change(attempt(1), :record(Step { text: "delete from t", answer: Answer { count: 1 } }))
  sales
}

test "resuming blocks the old attempt and keeps its steps" {
  var sales = opened()
  sales.change(attempt(1), :send_commit)
  sales.change(attempt(1), :resume)
  expect sales.change(attempt(1), :commit([])) fails IllegalChange {}
  sales.change(attempt(2), :commit([]))
  expect [0, 1, 2, 3].map(number => sales.standing(attempt(number)))
    == [:unknown, :blocked, :committed, :unknown]
  expect sales.by_name["s"].steps.size == 1
}

test "a sale that has ended starts again with no steps" {
  var sales = opened()
  expect sales.change(attempt(1), :restart) fails IllegalChange {}
  sales.change(attempt(1), :end(:rolled_back))
  expect sales.change(attempt(1), :resume) fails IllegalChange {}
  sales.change(attempt(1), :restart)
  expect sales.by_name["s"] == Sale { vendor: "ann", place: 1, attempt: 2 }
}

test "nothing changes a committed sale" (change: Change) {
  var sales = opened()
  sales.change(attempt(1), :commit([]))
  expect sales.change(attempt(each(1, 2)), change) fails IllegalChange {}
  expect sales.open("s", "ann") fails IllegalChange {}
}
