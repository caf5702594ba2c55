// Reads one line of a script.
import scan
import ./parser
import ./statements { Sql, Statement }

const name_characters = ascii_set_where(c => c is 'a'..='z' | 'A'..='Z' | '0'..='9' | '_' | '-')

// What a vendor's session does.
pub type Request =
  | begin(sale: Text)
  | resume(sale: Text)
  | execute(text: Text, Statement)
  | commit
  | roll_back
  | disconnect

pub type Command = sql(Sql) | request(vendor: Text, Request)

// Returns none for a blank line or a comment.
pub fn parse(line: Str) -> Command? fails scan.ParseError {
  var scanner = scan.new(line, scan.Comments { line: "--" })
  _ = try scanner.skip_to_token()
  first = scanner.eat_word(name_characters)
  if not first.is_empty() and scanner.eat(":") { return :request(first, request(edit scanner)) }
  :sql(parser.parse(line))
}

fn request(edit scanner: scan.Scanner) -> Request {
  text = scanner.rest.trim()
  asked: Request = match keyword(edit scanner) {
    "begin" => :begin(sale_name(edit scanner))
    "resume" => :resume(sale_name(edit scanner))
    "disconnect" => :disconnect
    "commit" => :commit
    "rollback" => :roll_back
    else => return match parser.parse(text) {
      :statement(statement) => :execute(text, statement)
      :create(_) => fail scanner.error("a table is created outside any sale")
    }
  }

  finish(edit scanner)
  asked
}

fn keyword(edit scanner: scan.Scanner) -> Text {
  scanner.eat_word(parser.name_characters).lower_ascii()
}

fn sale_name(edit scanner: scan.Scanner) -> Text {
  name = scanner.eat_word(name_characters)
  if name.is_empty() { fail scanner.error("expected a sale's name") }
  name
}

fn finish(edit scanner: scan.Scanner) {
  _ = scanner.eat_token(";")
  scanner.expect_end()
}

expect parse(each("", "  ", " -- a comment")) is none
expect parse(" ann: BEGIN Sale-1; -- a comment") == Command.request("ann", :begin("Sale-1"))
expect parse("ann:commit") == Command.request("ann", :commit)

expect parse(
  each("ann:", "ann: begin", "ann: commit now", ": commit", "commit")
) fails scan.ParseError { .. }

expect parse("ann: create table t (k int primary key)") fails scan.ParseError { .. }
