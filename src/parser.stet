// Reads one statement of SQL. README.md has the grammar.
import scan
import ./statements {
  Assignment, Comparison, Condition, Expression, Input, Insertion, Operand, Ordering, Output,
  Selection, Sign, Sql, Statement,
}
import ./tables { Column, Schema }
import ./values { Kind, Value }

pub const name_characters = ascii_set_where(c => c is 'a'..='z' | 'A'..='Z' | '0'..='9' | '_')
const digits = ascii_set("0123456789")
const reserved_words: List<Text> = ["and", "as", "from", "limit", "null", "order", "where"]

type Parser { scanner: scan.Scanner, inputs: List<Input> = [] }

pub fn parse(text: Str) -> Sql {
  var parser = Parser { scanner: scan.new(text, scan.Comments { line: "--" }) }
  sql: Sql = if parser.eat("create") {
    :create(parser.schema())
  } else if parser.eat("vouchers") {
    :mark(parser.name())
  } else if parser.eat("sequence") {
    :set_sequence(parser.name(), parser.number())
  } else {
    statement = parser.statement()
    :statement(Statement { ..statement, inputs: take parser.inputs })
  }

  _ = parser.scanner.eat_token(";")
  parser.scanner.expect_end()
  sql
}

// Reads a statement from a sale's record.
pub fn parse_recorded(text: Str) -> Statement {
  sql = parse(text) catch _ { panic("it was parsed before it was recorded") }
  :statement(statement) = sql else panic("a sale records only statements")
  statement
}

// Consumes the keyword if it comes next, in either case.
fn Parser.eat(edit self, keyword: Str) -> Bool {
  var ahead = copy @scanner
  if not ahead.eat_word(name_characters).equals_no_case_ascii(keyword) { return false }
  @scanner = ahead
  true
}

fn Parser.need(edit self, keyword: Str) {
  if not @eat(keyword) { fail @scanner.error("expected `{keyword}`") }
}

fn Parser.name(edit self) -> Text {
  _ = @scanner.skip_to_token()
  start = @scanner.offset()
  name = @scanner.eat_word(name_characters).lower_ascii()
  if name.is_empty() or name[0].is_digit() or reserved_words.has(name) {
    fail @scanner.error_at(start, "expected a name")
  }

  name
}

// Reads one or more items, with commas between them.
fn Parser.list<T: Owned>(edit self, item: fn(edit Parser) -> T fails scan.ParseError) -> List<T> {
  var items: List<T> = [item(edit self)]
  while @scanner.eat_token(",") { items.push(item(edit self)) }
  items
}

fn Parser.list_in_parentheses<T: Owned>(
  edit self,
  item: fn(edit Parser) -> T fails scan.ParseError,
) -> List<T> {
  @scanner.expect_token("(")
  items = @list(item)
  @scanner.expect_token(")")
  items
}

fn Parser.refuse_repeats(self, names: [Text]) {
  if Set.of(names).size < names.size { fail @scanner.error("a column is named twice") }
}

fn Parser.schema(edit self) -> Schema {
  @need("table")
  name = @name()
  declared = @list_in_parentheses(Parser.column)
  @refuse_repeats(declared.map(((column, _)) => column.name))
  if declared.find_where(((_, is_key)) => is_key) is some(key)
      and declared.count(((_, is_key)) => is_key) == 1 {
    return Schema { name, columns: declared.map(((column, _)) => column), key }
  }

  fail @scanner.error("a table needs exactly one primary key")
}

// Also returns whether the column is the primary key.
fn Parser.column(edit self) -> (Column, Bool) {
  name = @name()
  kind = Kind.from_name(@name()) else fail @scanner.error("a column is `int` or `text`")
  is_key = @eat("primary")
  if is_key { @need("key") }
  is_required = @eat("not")
  if is_required { @need("null") }
  (Column { name, kind, is_required: is_required or is_key }, is_key)
}

fn Parser.statement(edit self) -> Statement {
  if @eat("select") {
    statement = @select()
    if statement.action is not :compute { @refuse_unique_inputs(0) }
    return statement
  }

  action: statements.Action = if @eat("insert") {
    :insert(@insertion())
  } else if @eat("update") {
    table = @name()
    @need("set")
    assignments = @list(Parser.assignment)
    @refuse_repeats(assignments.map(assignment => assignment.column))
    :update(@selection(table), assignments)
  } else if @eat("delete") {
    @need("from")
    :delete(@selection(@name()))
  } else {
    fail @scanner.error("expected a statement")
  }

  inputs_before_returning = @inputs.size
  outputs: List<Output> = if @eat("returning") { @list(Parser.output) } else { [] }
  @refuse_unique_inputs(if action is :insert(_) { inputs_before_returning } else { 0 })
  Statement { action, outputs, inputs_before_returning }
}

// An input has one value for the whole statement, so several rows would share a "unique" one.
fn Parser.refuse_unique_inputs(self, from: Size) {
  if @inputs[from..].any(input => input is :uuid | :next(_)) {
    fail @scanner.error("next() and uuid() only go in `values`, or in a select with no table")
  }
}

fn Parser.select(edit self) -> Statement {
  if @eat_call("count") {
    for token in ["*", ")"] { @scanner.expect_token(token) }
    @need("from")
    return Statement { action: :count(@name(), @conditions()) }
  }

  outputs = @list(Parser.output)
  Statement { action: if @eat("from") { :select(@selection(@name())) } else { :compute }, outputs }
}

// Consumes `name(` if it comes next. A name with no parenthesis is a column.
fn Parser.eat_call(edit self, name: Str) -> Bool {
  start = copy @scanner
  if @eat(name) and @scanner.eat_token("(") { return true }
  @scanner = start
  false
}

fn Parser.insertion(edit self) -> Insertion {
  @need("into")
  table = @name()
  var columns: List<Text>? = none
  if @scanner.skip_to_token() == '(' {
    names = @list_in_parentheses(Parser.name)
    @refuse_repeats(names)
    columns = names
  }

  @need("values")
  rows = @list((edit parser) => parser.list_in_parentheses(Parser.expression))
  Insertion { table, columns, rows }
}

fn Parser.assignment(edit self) -> Assignment {
  column = @name()
  @scanner.expect_token("=")
  Assignment { column, value: @expression() }
}

fn Parser.output(edit self) -> Output {
  if @scanner.eat_token("*") { return :every_column }
  value = @expression()
  if @eat("as") { return :named(@name(), value) }
  if value.first is :column(name) and value.rest.is_empty() { return :named(name, value) }
  fail @scanner.error("expected `as` and a name for this value")
}

fn Parser.conditions(edit self) -> List<Condition> {
  var conditions = List<Condition>()
  if @eat("where") {
    conditions.push(@condition())
    while @eat("and") { conditions.push(@condition()) }
  }

  conditions
}

fn Parser.selection(edit self, take table: Text) -> Selection {
  var selection = Selection { table, conditions: @conditions() }
  if @eat("order") {
    @need("by")
    selection.order = @list(Parser.ordering)
  }

  if @eat("limit") {
    selection.limit = Size.of(@number()) else fail @scanner.error("the limit is out of range")
  }

  selection
}

fn Parser.ordering(edit self) -> Ordering {
  column = @name()
  Ordering { column, is_descending: not @eat("asc") and @eat("desc") }
}

fn Parser.condition(edit self) -> Condition {
  left = @expression()
  if @eat("is") {
    is_negated = @eat("not")
    @need("null")
    return if is_negated { :is_not_null(left) } else { :is_null(left) }
  }

  for comparison in Comparison.all {
    if @scanner.eat_token(comparison.symbol) { return :compare(left, comparison, @expression()) }
  }

  fail @scanner.error("expected a comparison")
}

fn Parser.expression(edit self) -> Expression {
  var expression = Expression { first: @operand() }
  while @sign() is some(sign) { expression.rest.push((sign, @operand())) }
  expression
}

fn Parser.sign(edit self) -> Sign? {
  if @scanner.eat_token("+") { :plus } else if @scanner.eat_token("-") { :minus } else { none }
}

fn Parser.input(edit self) -> Input? {
  if @scanner.eat_token(":") { return :earlier_answer(@name()) }
  input: Input = if @eat_call("now") {
    :now
  } else if @eat_call("uuid") {
    :uuid
  } else if @eat_call("next") {
    :next(@name())
  } else {
    return none
  }

  @scanner.expect_token(")")
  input
}

fn Parser.operand(edit self) -> Operand {
  if @input() is some(input) {
    @inputs.push(input)
    return :input(@inputs.size - 1)
  }

  match @scanner.skip_to_token() {
    some('\'') => :constant(:text(@quoted()))
    some('-' | '0'..='9') => :constant(:int(@number()))
    else => if @eat("null") { :constant(Value.null) } else { :column(@name()) }
  }
}

fn Parser.number(edit self) -> Int {
  _ = @scanner.skip_to_token()
  start = @scanner.offset()
  _ = @scanner.eat("-")
  @scanner.skip_while(digits)
  @scanner.text_since(start).to_int()
    else fail @scanner.error_at(start, "expected a 64-bit integer")
}

// Two quotes in a row stand for one.
fn Parser.quoted(edit self) -> Text {
  var text = ""
  @scanner.expect_token("'")
  loop {
    text.add(@scanner.eat_until('\''))
    if not @scanner.eat("'") { fail @scanner.error("expected a closing quote") }
    if not @scanner.eat("'") { return text }
    text.push('\'')
  }
}
