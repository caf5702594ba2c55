// Reads one line of a script.
import scan
import ./parser
import ./sales { Ticket }
import ./statements { Sql, Statement }

const name_characters = ascii_set_where(c => c is 'a'..='z' | 'A'..='Z' | '0'..='9' | '_' | '-')
const comments = scan.Comments { line: "--" }

// What the network does with a commit. With `unanswered`, it arrives and its reply is lost. With
// `delayed`, it's held up until a `deliver`. Both break the connection.
pub type Delivery = prompt | unanswered | delayed

// What a vendor's session does.
pub type Request =
  | begin(sale: Text)
  | resume(sale: Text)
  | execute(text: Text, Statement)
  | commit(Delivery)
  | roll_back
  | disconnect

pub type Command =
  | sql(Sql)
  | request(vendor: Text, Request)
  | deliver(Ticket)
  | abandon(Ticket)
  | list_sales(vendor: Text?)

// Whether the line is blank or only a comment.
pub fn is_blank(line: Str) -> Bool {
  var scanner = scan.new(line, comments)
  scanner.skip_to_token() is none
}

// Returns none for a blank line or a comment.
pub fn parse(line: Str) -> Command? fails scan.ParseError {
  // The text that will be recorded and replayed is that of the statement that will be run.
  claim if succeeds and result is some(:request(_, :execute(text, statement))) {
    parser.parse(text) == :statement(statement)
  }

  var scanner = scan.new(line, comments)
  _ = try scanner.skip_to_token()
  first = scanner.eat_word(name_characters)
  if not first.is_empty() and scanner.eat(":") { return :request(first, request(edit scanner)) }
  command: Command = match first.lower_ascii() {
    "deliver" => :deliver(ticket(edit scanner))
    "abandon" => :abandon(ticket(edit scanner))
    "sales" => :list_sales(vendor_name(edit scanner))
    // A name may have dashes, so `first` took in the start of this comment.
    word if word.starts_with("sales--") => return :list_sales(none)
    else => return :sql(parser.parse(line))
  }

  finish(edit scanner)
  command
}

fn request(edit scanner: scan.Scanner) -> Request {
  text = scanner.rest.trim()
  asked: Request = match keyword(edit scanner) {
    "begin" => :begin(sale_name(edit scanner))
    "resume" => :resume(sale_name(edit scanner))
    "disconnect" => :disconnect
    "commit" => :commit(match keyword(edit scanner) {
      "" => :prompt
      "unanswered" => :unanswered
      "delayed" => :delayed
      else => fail scanner.error("a commit can be `delayed` or `unanswered`")
    })
    "rollback" => :roll_back
    else => return match parser.parse(text) {
      :statement(statement) => :execute(text, statement)
      :create(_) => fail scanner.error("a table is created outside any sale")
      :mark(_) => fail scanner.error("a table is marked outside any sale")
      :set_sequence(_, _) => fail scanner.error("a sequence is set outside any sale")
    }
  }

  finish(edit scanner)
  asked
}

fn keyword(edit scanner: scan.Scanner) -> Text {
  scanner.eat_word(parser.name_characters).lower_ascii()
}

fn sale_name(edit scanner: scan.Scanner) -> Text {
  name = scanner.eat_word(name_characters)
  if name.is_empty() { fail scanner.error("expected a sale's name") }
  name
}

fn vendor_name(edit scanner: scan.Scanner) -> Text? {
  name = scanner.eat_word(name_characters)
  if name.is_empty() { none } else { name }
}

fn ticket(edit scanner: scan.Scanner) -> Ticket {
  sale = sale_name(edit scanner)
  attempt = keyword(edit scanner).to_int() else fail scanner.error("expected an attempt's number")
  Ticket { sale, attempt }
}

fn finish(edit scanner: scan.Scanner) {
  _ = scanner.eat_token(";")
  scanner.expect_end()
}

expect parse(each("", "  ", " -- a comment")) is none
expect parse(" ann: BEGIN Sale-1; -- a comment") == Command.request("ann", :begin("Sale-1"))
expect parse("ann:commit") == Command.request("ann", :commit(:prompt))
expect parse("deliver s-1 2") == Command.deliver(Ticket { sale: "s-1", attempt: 2 })

expect parse(
  each("ann:", "ann: begin", "ann: commit now", ": commit", "commit", "deliver s")
) fails scan.ParseError { .. }

expect parse("ann: create table t (k int primary key)") fails scan.ParseError { .. }

expect parse("VOUCHERS Stock; -- a comment") == Command.sql(:mark("stock"))
expect parse("vouchers: commit") == Command.request("vouchers", :commit(:prompt))
expect parse(each("ann: vouchers t", "vouchers", "vouchers t u")) fails scan.ParseError { .. }

expect parse(each("sales", " SALES; -- all", "sales -- all", "sales--all"))
  == Command.list_sales(none)

expect parse("sales Till-1;") == Command.list_sales("Till-1")
expect parse("sales: begin sales") == Command.request("sales", :begin("sales"))
expect parse(each("ann: sales", "sales ann bob", "sales-1")) fails scan.ParseError { .. }

expect parse("ABANDON s-1 2;") == Command.abandon(Ticket { sale: "s-1", attempt: 2 })
expect parse("abandon: begin abandon") == Command.request("abandon", :begin("abandon"))
expect parse(each("ann: abandon s 1", "abandon s", "abandon s 1 2")) fails scan.ParseError { .. }

expect parse("SEQUENCE Receipts 07; -- a comment") == Command.sql(:set_sequence("receipts", 7))
expect parse("sequence sequence -5--low") == Command.sql(:set_sequence("sequence", -5))
expect parse("sequence: begin sequence") == Command.request("sequence", :begin("sequence"))
expect parse("ann: sequence n 1") fails scan.ParseError { .. }
expect parse("sequence {each("", "1n", "a-b", "null")} 1") fails scan.ParseError { .. }
expect parse("sequence n {each("", "1x", "1 + 1", "'1'")}") fails scan.ParseError { .. }
expect parse("sequence n 9223372036854775808") fails scan.ParseError { .. }
