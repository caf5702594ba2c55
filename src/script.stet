// Reads one line of a script.
import scan
import ./parser
import ./statements { Sql }

pub type Command = sql(Sql)

// Returns none for a blank line or a comment.
pub fn parse(line: Str) -> Command? fails scan.ParseError {
  var scanner = scan.new(line, scan.Comments { line: "--" })
  _ = try scanner.skip_to_token()
  :sql(parser.parse(line))
}

expect parse(each("", "  ", " -- a comment")) is none
