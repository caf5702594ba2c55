// A plain model of holds and sold keys, as README.md describes them, and a shop to compare it with.
import ../formulas { Problem }
import ../sessions { Process, RunNumber }
import ./shelves { Ask, Serial, Shelf, Verb, shelved, with_shelves }

// A row is known by its shelf and serial. Its other column is `edits`, which each update raises.
type Spot = (Shelf, Int)
data Work { changes: Map<Spot, Int?> = Map(), picked: Set<Spot> = Set() }

data ModelSale {
  name: Text,
  attempt: Int = 1,
  steps: List<(Ask, Text)> = [],
  work: Work = Work {},
  held: Spot? = none,
}

// `open` has each till's sale, oldest first. `sold` has the keys that sales have sold.
data Model {
  rows: Map<Spot, Int>,
  marked: Set<Shelf> = Set(),
  open: Map<Int, ModelSale> = Map(),
  sold: Set<Spot> = Set(),
}

fn Model.holder(self, spot: Spot) -> Int? {
  @open.keys().first_where(till => @open[till].held == spot)
}

// It's none if there's no such row.
fn Model.edits(self, spot: Spot, work: Work) -> Int? { work.changes.get(spot) else @rows.get(spot) }

fn Model.found(self, ask: Ask, till: Int?, work: Work) -> List<Spot> {
  var spots = List.filled_by(9, serial => (ask.shelf, Int(serial)))
  spots.retain(spot => @edits(spot, work) is not none)
  if ask.verb is :count { return spots }
  spots.retain(spot => spot.1 >= ask.from)
  if till is not none {
    own = spots.filter(spot => @holder(spot) == till)
    spots = if own.is_empty() { spots.filter(spot => @holder(spot) is none) } else { own }
  }

  copy spots.first_items(ask.limit)
}

// Returns the answer, and the voucher that it picked.
fn Model.run(self, ask: Ask, till: Int?, edit work: Work) -> (Text, Spot?) {
  if ask.verb is :insert {
    for serial in [Int(ask.from), ask.from + 4] {
      spot = (ask.shelf, serial)
      if @edits(spot, work) is not none or (@holder(spot) is some(holder) and holder != till) {
        fail Problem { message: "{ask.shelf.name} already has the key {serial}" }
      }

      if @sold.has(spot) {
        fail Problem { message: "{ask.shelf.name} has already sold the key {serial}" }
      }

      work.changes[spot] = some(0)
    }

    return ("2 rows\n  serial={ask.from}\n  serial={ask.from + 4}", none)
  }

  spots = @found(ask, till, work)
  if ask.verb is :count { return ("1 row\n  count={spots.size}", none) }
  var answer = "{spots.size.with_noun("row", "rows")}"
  for spot in spots {
    if till is none and ask.verb is not :select and @holder(spot) is some(holder) {
      fail Problem { message: "{@open[holder].name} holds {ask.shelf.name} {spot.1}" }
    }

    edits = @edits(spot, work) else panic("it was found")
    if ask.verb is :select { answer.add("\n  edits={edits}") }
    if ask.verb is :update { work.changes[spot] = some(edits + 1) }
    if ask.verb is :delete { work.changes[spot] = none }
    work.picked.add(spot)
  }

  if till is some(number) and @marked.has(ask.shelf) and spots.first() is some(spot) {
    held = @open[number].held else spot
    if held != spot or @vouchers(work).size > 1 {
      fail Problem { message: "a sale can take only one voucher" }
    }

    return (answer, spot)
  }

  (answer, none)
}

fn Model.vouchers(self, work: Work) -> List<Spot> {
  work.picked.keys().filter(spot => @marked.has(spot.0))
}

// Returns the index of the first answer that differs.
fn Model.replay(edit self, till: Int) -> Int? {
  var work = Work {}
  for index, (ask, answer) in @open[till].steps {
    if (@run(ask, till, edit work).0 catch Problem(_) { return index }) != answer { return index }
  }

  @open[till].work = work
  none
}

fn Model.apply(edit self, work: Work) {
  for spot, change in work.changes {
    if change is some(edits) { @rows[spot] = edits } else { _ = @rows.swap_remove(spot) }
  }
}

fn Model.commit(edit self, work: Work) {
  @apply(work)
  for spot, change in work.changes {
    if change is none and @marked.has(spot.0) { @sold.add(spot) }
  }
}

fn Model.close(edit self, till: Int) { @open.retain((other, _) => other != till) }

fn Model.listed(self) -> List<Text> {
  @open.map((till, sale) => {
    held =
      sale.held.map(((shelf, key)) => "table='{shelf.name}' key={key}") else "table=null key=null"
    "  sale='{sale.name}' vendor='t{till}' attempt={sale.attempt} {held}"
  })
}

fn Model.shelved(self) -> List<Text> {
  spots = @rows.keys().sorted_by(((shelf, serial)) => (Int(shelf), serial))
  spots.map(spot => "{spot.0.name}  serial={spot.1} edits={@rows[spot]}")
}

type TillStep = ask(Ask) | resume | commit | roll_back | abandon
type ShopStep = till(RunNumber, TillStep) | outside(Ask) | mark(Shelf) | reload(RunNumber)

// Four tills and the owner, each a run of its own, and the model of what they should be told.
type Shop {
  records: List<List<u8>>,
  owner: Process,
  tills: List<Process>,
  model: Model,
  begun: Int = 0,
}

fn Shop.new() -> Shop {
  var records = List<List<u8>>(), rows = Map<Spot, Int>()
  owner = with_shelves(edit records)
  for shelf in Shelf.all {
    for serial in 2..=4 { rows[(shelf, serial)] = 0 }
  }

  Shop { records, owner, tills: List.filled(4, Process.new()), model: Model { rows } }
}

fn Shop.tell(edit self, line: Str) -> Text { @owner.say(line, edit @records) }

fn Shop.send(edit self, till: RunNumber, request: Str) -> Text {
  "{@tills[till].say("t{till}: {request}", edit @records).trim_prefix("t{till}: ")}"
}

fn Shop.play_till(edit self, till: RunNumber, step: TillStep) {
  if not @model.open.has(till) {
    @begun += 1
    @model.open[till] = ModelSale { name: "s{@begun}" }
    expect @send(till, "begin s{@begun}") == "s{@begun} attempt 1 began"
  }

  var sale = copy @model.open[till]
  attempt = "{sale.name} attempt {sale.attempt}"
  match step {
    :ask(ask) => {
      reply = @send(till, ask.text())
      (answer, picked) = @model.run(ask, till, edit sale.work) catch Problem(problem) {
        expect reply == "{attempt} did not commit: {problem.message}"
        return @model.close(till)
      }

      expect reply == answer
      sale.steps.push((ask, answer))
      sale.held = picked else sale.held
      @model.open[till] = sale
      return
    }
    :resume | :commit => {
      reply = @send(till, if step is :commit { "commit" } else { "resume {sale.name}" })
      if @model.replay(till) is some(index) {
        expect reply.starts_with("{attempt} did not commit: answer {index + 1} differs")
      } else if step is :commit {
        expect reply == "{attempt} committed"
        @model.commit(@model.open[till].work)
      } else {
        expect reply.starts_with("{attempt} is blocked;")
        @model.open[till].held = sale.held else @model.vouchers(@model.open[till].work).first()
        @model.open[till].attempt += 1
        return
      }
    }
    :roll_back => expect @send(till, "rollback") == "{attempt} rolled back"
    :abandon => expect @tell("abandon {sale.name} {sale.attempt}") == "{attempt} abandoned"
  }

  @model.close(till)
}

fn Shop.play(edit self, step: ShopStep) {
  match step {
    :till(till, till_step) => @play_till(till, till_step)
    :outside(ask) => {
      var work = Work {}
      expected = {
        answer = @model.run(ask, none, edit work).0
        @model.apply(work)
        answer
      } catch Problem(problem) {
        "error: {problem.message}"
      }

      expect @tell(ask.text()) == expected
    }
    :mark(shelf) => {
      _ = @tell("vouchers {shelf.name}")
      @model.marked.add(shelf)
    }
    :reload(till) => @tills[till].forget_engine()
  }

  expect @tell("sales").lines()[1..].map(row => "{row}") == @model.listed()
  expect shelved(edit @owner, edit @records) == @model.shelved()
}

// In the opening, each till picks a row, so that there's something to quarrel over.
test "four tills and their owner agree with a model of holds" (
  marked_first: Set<Shelf>,
  opening: List<(RunNumber, Verb, Serial)>,
  steps: List<ShopStep>,
) {
  var shop = Shop.new()
  for shelf in marked_first { shop.play(:mark(shelf)) }
  for (till, verb, from) in opening.first_items(4) {
    shop.play(:till(till, :ask(Ask { verb, shelf: :stock, from, limit: 1 })))
  }

  for step in steps { shop.play(step) }
  for till in 0..4 { shop.play(:till(till, :commit)) }
}

// Each sale is one till's statements and its commit, so that many keys are sold and asked for
// again.
test "sales that run to their commits agree with the model on which keys are sold" (
  marked_first: Set<Shelf>,
  rounds: List<(RunNumber, Serial, List<Verb>, ShopStep)>,
) {
  var shop = Shop.new()
  for shelf in marked_first { shop.play(:mark(shelf)) }
  for (till, from, verbs, meanwhile) in rounds {
    ask = Ask { verb: :delete, shelf: :stock, from, limit: 1 }
    shop.play(:till(till, :ask(ask)))
    for verb in verbs.first_items(2) { shop.play(:till(till, :ask(Ask { ..ask, verb }))) }
    shop.play(meanwhile)
    shop.play(:till(till, :commit))
    shop.play(:outside(Ask { ..ask, verb: :insert }))
  }
}

table Pick | text: Str {
  first    | "delete from stock limit 1 returning *"
  last     | "select * from stock order by serial desc limit 1"
  updated  | "update stock set edits = edits + 1 where edits = 0 order by edits limit 1 returning *"
  only_one | "delete from stock where serial > 3 returning *"
}

// It doesn't ask the model what should happen. Whatever the others send, the sale gets through.
test "a sale that picked once and otherwise inserts its own keys can always resume and commit" (
  pick: Pick,
  steps: List<(RunNumber, TillStep?, Ask, Bool)>,
) {
  var shop = Shop.new(), ann = Process.new()
  for line in ["vouchers stock", "create table issued (receipt int primary key)"] {
    _ = shop.tell(line)
  }

  for request in ["begin a", "insert into issued values (next(receipts))", pick.text] {
    expect ann.say("ann: {request}", edit shop.records).lines()[0] is "ann: a attempt 1 began"
      | "ann: 1 row"
  }

  held = shop.tell("sales ann").cut_text("key=").1.map(key => "{key}") else panic("it's listed")
  look = "select * from stock where serial = {held}"
  voucher = shop.tell(look)
  for index, (till, step, ask, is_interrupted) in steps {
    match step {
      none => _ = shop.tell(ask.text())
      some(:ask(asked)) => _ = shop.send(till, asked.text())
      some(:resume) => _ = shop.send(till, "begin s{till}")
      some(:commit) => for request in ["begin q{index}", ask.text(), "commit"] {
        _ = shop.send(till, request)
      }
      some(:roll_back) => _ = shop.send(till, "rollback")
      some(:abandon) => _ = shop.tell("abandon s{till} 1")
    }

    expect shop.tell(look) == voucher
    expect shop.tell("sales").lines().count(row => row.ends_with("'stock' key={held}")) == 1
    if is_interrupted {
      ann = Process.new()
      expect ann.say("ann: resume a", edit shop.records).contains("matched")
      expect ann.say("ann: insert into stock values ({index + 10}, 0)", edit shop.records)
        == "ann: 1 row"
    }
  }

  expect ann.say("ann: commit", edit shop.records).ends_with(" committed")
}
