// Compares the engine with a model of the spec, in which a sale's only statement takes the lowest
// voucher in stock.
import ./parser

const take_one = "delete from stock limit 1 returning serial"
const only_one = "a sale can take only one voucher"

type Name = a | b
type Serial = Int where 1 <= it <= 4
type Age = Int where 0 <= it <= 2  // how many attempts old a message's ticket is

type Move =
  | begin(Name)
  | pick(Name)
  | resume(Name)
  | commit(Name, Age)
  | roll_back(Name)
  | abandon(Name, Age)
  | toggle(Serial)  // Someone else adds the voucher to the stock, or removes it.
  | mark            // The stock is marked as holding vouchers.
  | restart

// `fate` is none while the latest attempt is open. `seen` has none for "out of stock".
data ModelSale { attempt: Int, seen: List<Int?> = [], fate: Text? = none, held: Int? = none }

data Model {
  stock: List<Int>,
  sales: Map<Name, ModelSale> = Map(),
  is_marked: Bool = false,
  sold: List<Int> = [],
}

fn Model.is_held(self, serial: Int) -> Bool {
  @sales.any((_, sale) => sale.fate is none and sale.held == serial)
}

// The vouchers that the sale would be given, in order.
fn Model.offered(self, name: Name) -> List<Int> {
  own = @stock.filter(serial => @sales[name].held == serial)
  own + @stock.filter(serial => not @is_held(serial)).sorted()
}

fn Model.first_difference(self, name: Name) -> Text? {
  for index, serial in @sales[name].seen {
    if serial != @offered(name).get(index) { return "differs at {index}" }
    if @is_marked and index > 0 and serial is not none { return "differs at {index}" }
  }

  none
}

fn Model.play(edit self, move: Move) -> Text {
  match move {
    :toggle(serial) => {
      if @is_held(serial) { return "held" }
      if @sold.has(serial) { return "stock has already sold the key {serial}" }
      if @stock.has(serial) { @stock.retain(each => each != serial) } else { @stock.push(serial) }
    }
    :mark => @is_marked = true
    :restart => {}
    :begin(name) => {
      sale = @sales.get(name) else ModelSale { attempt: 0, fate: "new" }
      if sale.fate is none or sale.fate == "committed" { return @play(:resume(name)) }
      @sales[name] = ModelSale { attempt: sale.attempt + 1 }
      return "attempt {@sales[name].attempt}"
    }
    :resume(name) => {
      if not @sales.has(name) { return "refused" }
      if @sales[name].fate is none { @sales[name].fate = @first_difference(name) }
      if @sales[name].fate is some(fate) { return fate }
      @sales[name].attempt += 1
      if @is_marked and @sales[name].seen.first() is some(serial) { @sales[name].held = serial }
      return "attempt {@sales[name].attempt}"
    }
    :pick(name) => {
      if @sales[name].fate is not none { return "refused" }
      serial = @offered(name).filter(each => not @sales[name].seen.has(each)).first()
      if @is_marked and serial is not none and @sales[name].seen.any(seen => seen is not none) {
        @sales[name].fate = only_one
        return only_one
      }

      @sales[name].seen.push(serial)
      if @is_marked and serial is not none { @sales[name].held = serial }
      return "voucher {serial else 0}"
    }
    :roll_back(name) => {
      if @sales[name].fate is not none { return "refused" }
      @sales[name].fate = "rolled back"
    }
    :abandon(name, age) => {
      if age > 0 or @sales[name].fate is not none { return "refused" }
      @sales[name].fate = "abandoned"
    }
    :commit(name, age) => {
      sale = copy @sales[name]
      if age == 0 and sale.fate == "committed" { return "committed" }
      if age > 0 or sale.fate is not none { return "refused" }
      fate = @first_difference(name) else "committed"
      if fate == "committed" {
        if @is_marked { @sold += @stock.filter(each => sale.seen.has(each)) }
        @stock.retain(each => not sale.seen.has(each))
      }

      @sales[name].fate = fate
      return fate
    }
  }

  "done"
}

type Real { engine: Engine, drafts: Map<Name, Draft> = Map(), records: List<List<u8>> = [] }

fn statement(text: Str) -> Statement {
  :statement(parsed) = parser.parse(text) else panic("it's a statement")
  parsed
}

fn Real.ask(edit self, text: Str) -> Answer {
  @engine.run_alone(statement(text)) catch _ { panic("it can't fail") }
}

fn Real.ticket(self, name: Name, age: Int = 0) -> Ticket {
  Ticket { sale: name.name, attempt: @engine.state.sales.by_name[name.name].attempt - age }
}

fn described(verdict: Verdict) -> Text {
  match verdict {
    :committed => "committed"
    :ended(:rolled_back) => "rolled back"
    :ended(:abandoned) => "abandoned"
    :ended(:differed(difference)) => "differs at {difference.index}"
    :ended(:failed(message)) => message
  }
}

fn Real.connect(edit self, name: Name, opening: Opening) -> Text {
  match opening {
    :settled(_, verdict) => return described(verdict)
    :began(_) => @drafts[name] = Draft.new()
    :resumed(_, draft) => @drafts[name] = draft
  }

  "attempt {@ticket(name).attempt}"
}

fn Real.play(edit self, move: Move) -> Text {
  match move {
    :toggle(serial) => {
      removed = @engine.run_alone(
        statement("delete from stock where serial = {serial}")
      ) catch Problem(problem) {
        expect problem.message.ends_with(" holds stock {serial}")
        return "held"
      }

      if removed.count == 0 {
        insert = statement("insert into stock values ({serial})")
        _ = @engine.run_alone(insert) catch Problem(problem) { return problem.message }
      }
    }
    :mark => @engine.mark_table("stock")
    :restart => {
      @engine = Engine.new()
      for record in @records { @engine.load(record) }
    }
    :begin(name) => return @connect(name, @engine.begin(name.name, "ann"))
    :resume(name) => return @connect(name, @engine.resume(name.name, "ann"))
    :pick(name) => {
      step = @engine.execute(
        @ticket(name),
        take_one,
        statement(take_one),
        edit @drafts[name],
      ) catch Problem(problem) {
        return problem.message
      }

      return "voucher {step.answer.rows.first().map(row => row[0].literal()) else "0"}"
    }
    :roll_back(name) => @engine.roll_back(@ticket(name))
    :abandon(name, age) => @engine.abandon(@ticket(name, age))
    :commit(name, age) => {
      @engine.delay_commit(@ticket(name, age))
      return described(@engine.deliver(@ticket(name, age)))
    }
  }

  "done"
}

fn expect_agreement(moves: [Move]) {
  var model = Model { stock: [] }, real = Real { engine: Engine.new() }
  :create(schema) = parser.parse("create table stock (serial int primary key)") else panic("table")
  real.engine.create_table(schema)
  opening: List<Move> = [:toggle(2), :toggle(3), :resume(:a), :begin(:a), :begin(:b)]
  for move in opening + moves {
    expect (real.play(move) catch Refusal(_) { "refused" }) == model.play(move)
    if real.engine.take_unsaved() is some(record) { real.records.push(record) }
    expect real.ask("select * from stock").rows
      == model.stock.sorted().map(serial => List.filled(1, Value.int(serial)))
  }
}

test "the engine agrees with a model of the spec" (moves: List<Move>) { expect_agreement(moves) }

test "it agrees on every five moves of two vendors who want the same voucher" {
  choices: List<Move> = [
    :pick(:a),
    :pick(:b),
    :resume(:a),
    :commit(:a, 0),
    :commit(:a, 1),
    :commit(:b, 0),
  ]
  for number in 0..choices.size.pow(5) {
    moves = List.filled_by(5, at => choices[number / choices.size.pow(at) % choices.size])
    expect_agreement(moves)
    expect_agreement(moves[..2] + [:mark] + moves[2..])
  }
}

test "a record that couldn't have been written is refused" {
  var engine = Engine.new()
  expect engine.load("junk") fails BadRecord {}
  commit = Event.changed(Ticket { sale: "a", attempt: 1 }, :commit([]))
  expect engine.load(bytes.encode(Entry { events: [commit] })) fails BadRecord {}
}
