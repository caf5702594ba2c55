// What a table holds, and what a statement answers.

pub type Value = null | int(Int) | text(Text)
pub type Kind = int | text
pub type Row = List<Value>

// What the client sees of one statement. `count` is the number of rows that it found or changed.
// `rows` is empty for a change with no `returning`.
pub data Answer { count: Size, columns: List<Text> = [], rows: List<Row> = [] }

// Null has no kind, since it fits a column of either.
pub fn Value.kind(self) -> Kind? {
  match self {
    :null => none
    :int(_) => :int
    :text(_) => :text
  }
}

// Null sorts first. Text is in the order of its bytes.
pub type SortKey = (u8, Int, Text)

pub fn Value.sort_key(self) -> SortKey {
  match self {
    :null => (0, 0, "")
    :int(number) => (1, number, "")
    :text(text) => (2, 0, text)
  }
}

// The claims about tables name a row by its sort key, so no two keys may share one.
pub proof fn sort_keys_differ(first: Value, second: Value) {
  require first != second
  claim first.sort_key() != second.sort_key()
}

// Writes the value as a script would.
pub fn Value.literal(self) -> Text {
  match self {
    :null => "null"
    :int(number) => "{number}"
    :text(text) => "'{text.replace("'", "''")}'"
  }
}

expect Value.text("it's").literal() == "'it''s'"
expect Value.null.sort_key() < Value.int(-5).sort_key() < Value.int(3).sort_key()
expect Value.text("B").sort_key() < Value.text("a").sort_key()
