// The words of what the command prints. A reply's first line is flush left, and the rest are
// indented.
import ./values { Answer }

// `is_ok` is false if the line was refused, or its sale ended against the vendor's will.
pub data Reply { text: Text, is_ok: Bool = true }

pub fn error(message: Str) -> Reply { Reply { text: "error: {message}", is_ok: false } }

pub fn answer(given: Answer) -> Reply { Reply { text: answer_text(given, "  ") } }

fn answer_text(given: Answer, indent: Str) -> Text {
  var text = given.count.with_noun("row", "rows")
  for row in given.rows {
    text.add("\n{indent}")
    for position, value in row {
      if position > 0 { text.push(' ') }
      text.add("{given.columns[position]}={value.literal()}")
    }
  }

  text
}
