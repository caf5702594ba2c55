// Scripts that are killed and run again still finish their sales, just once.
import ../sessions { Process, RunNumber }

type Seller = ann | bob
type Trouble = nothing | disconnect | unanswered | delayed
type Lines = Int where 1 <= it <= 6
type AttemptNumber = Int where 1 <= it <= 4

type SellerStep =
  | advance(RunNumber, Lines)
  | kill(RunNumber, Trouble)
  | deliver(Seller, AttemptNumber)

// The key of `issued` is a receipt number, so only the engine keeps a sale from issuing twice.
fn sale_script(seller: Seller, trouble: Trouble) -> Deque<Text> {
  (take_voucher, issue) = (
    "delete from stock limit 1 returning serial",
    "insert into issued values (next(receipts), '{seller.name}', :serial)",
  )
  resume = "resume {seller.name}"
  requests: List<Text> = match trouble {
    :nothing => [take_voucher, issue, "commit"]
    :disconnect => [take_voucher, "disconnect", resume, issue, "disconnect", resume, "commit"]
    :unanswered | :delayed => [take_voucher, issue, "commit {trouble.name}", resume, "commit"]
  }

  var lines = Deque<Text>()
  lines.push_back("{seller.name}: begin {seller.name}")
  for request in requests { lines.push_back("{seller.name}: {request}") }
  lines
}

fn count_of(rows: Str, edit operator: Process, edit records: List<List<u8>>) -> Int {
  reply = operator.say("select count(*) from {rows}", edit records)
  (reply.cut('=').1 else "").to_int() else panic("it's a count")
}

// Two runs of each vendor's script race each other, as if each had been taken for dead.
test "a sale issues one whole voucher, however its runs are interrupted" (steps: List<SellerStep>) {
  var records = List<List<u8>>(), operator = Process.new(), told = Set<Seller>()
  for line in [
    "create table stock (serial int primary key)",
    "create table issued (receipt int primary key, sale text, serial int)",
    "insert into stock values (1), (2), (3), (4)",
  ] {
    _ = operator.say(line, edit records)
  }

  var runs = List.filled(4, Process.new())
  var scripts = List.filled_by(4, run => sale_script(Seller.all[run % 2], Trouble.all[run]))
  last_runs: List<SellerStep> = [
    :kill(0, :nothing),
    :advance(0, 4),
    :kill(1, :nothing),
    :advance(1, 4),
  ]
  for step in steps + last_runs + last_runs {
    match step {
      :kill(run, trouble) => {
        runs[run] = Process.new()
        scripts[run] = sale_script(Seller.all[run % 2], trouble)
      }
      :deliver(seller, attempt) => _ = operator.say("deliver {seller.name} {attempt}", edit records)
      :advance(run, lines) => for _ in 0..lines {
        line = scripts[run].pop_front() else break
        if runs[run].say(line, edit records).lines()[0].ends_with(" committed") {
          told.add(Seller.all[run % 2])
        }
      }
    }

    for seller in Seller.all {
      issued = count_of("issued where sale = '{seller.name}'", edit operator, edit records)
      expect issued == 1 or (issued == 0 and not told.has(seller))
    }

    for serial in 1..=4 {
      in_stock = count_of("stock where serial = {serial}", edit operator, edit records)
      issued = count_of("issued where serial = {serial}", edit operator, edit records)
      expect in_stock + issued == 1
    }
  }

  expect told.size == 2
}

table ScriptLine | text: Str {
  look           | "select serial from stock limit 1"
  count          | "select count(*) from stock"
  draw           | "select next(receipts) as receipt"
  remove         | "delete from stock limit 1"
  update         | "update stock set edits = 1 where edits is null limit 1"
  add            | "insert into stock values (next(serials) + 9, null)"
}

type Reach = Int where 0 <= it <= 6

// One script begins the sale, and a second resumes it and is killed again and again.
test "however often a script is run again, its sale records each statement once" (
  lines: Set<ScriptLine>,
  split: Reach,
  kills: List<Reach>,
) {
  texts = lines.keys().map(line => "{line.text}")
  first = texts.first_items(split)
  (begin, resume): (List<Text>, List<Text>) = (["begin a"], ["resume a"])
  var runs: List<List<Text>> = [begin + first]
  for reach in kills { runs.push(resume + texts[first.size..].first_items(reach)) }
  runs.push(begin + texts + ["commit"])

  var records = List<List<u8>>(), run = Process.new()
  _ = run.say("create table stock (serial int primary key, edits int)", edit records)
  _ = run.say("insert into stock (serial) values (1), (2), (3)", edit records)
  for requests in runs {
    run = Process.new()
    for request in requests { _ = run.say("ann: {request}", edit records) }
  }

  expect run.database.sale("a").steps.map(step => step.text) == texts
  expect run.database.sale("a").status is :committed
}
