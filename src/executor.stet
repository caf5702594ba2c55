// Runs statements. It uses no ports, so the same data always gives the same answer.
import ./drafts { Draft }
import ./formulas { Formula, Problem, Scope, Test }
import ./hold_rules { are_free, picks_are_free, picks_only, spares }
import ./holds { Holds, Voucher }
import ./key_ranges { KeyRange }
import ./statements { Assignment, Condition, Expression, Insertion, Output, Selection, Statement }
import ./tables { Column, Schema, Tables, Write }
import ./values { Answer, Row, Value }

// Puts the statement's changes in the draft. If it fails, some of them may be there, so the caller
// has to drop the draft. `sale` is none for a statement outside any sale.
pub fn run(
  statement: Statement,
  inputs: [Value],
  tables: Tables,
  holds: Holds,
  sale: Str?,
  edit draft: Draft,
) -> Answer fails Problem {
  require inputs.size == statement.inputs.size

  // It deletes only rows that it picks, and picks only from the one table.
  claim if (old draft).deletes_only_picked() { draft.deletes_only_picked() }
  claim every name: Text {
    if succeeds and (statement.action.picks_from() != name or result.count == 0) {
      draft.picks.by_table.get(name) == (old draft).picks.by_table.get(name)
    }
  } by {
    cases statement.action
  }

  // Each row that it finds is picked, unless it only counts them. No earlier pick is forgotten.
  claim draft.picks.keeps(old draft.picks)
  claim every Target.select(target, _, _) returned rows { draft.picks.covers(target.schema, rows) }

  // No sold key is put back.
  claim if (old draft).restocks_nothing(tables) { draft.restocks_nothing(tables) }

  // Nothing changes a voucher that another holds, and no other sale picks it.
  claim if succeeds and spares(old draft, holds, sale) { spares(draft, holds, sale) }
  claim if sale is not none {
    every Target.select(target, _, _) returned rows { are_free(rows, target.schema, holds, sale) }
  }

  claim if sale is not none and picks_are_free(old draft, holds, sale) {
    picks_are_free(draft, holds, sale)
  }

  claim if succeeds and result.count > 0 and statement.action.picks_from() is some(name) {
    draft.picks.by_table.has(name)
  }

  name = statement.action.table()
    else return answer(Scope { columns: [], inputs }, statement.outputs, [[]])
  schema = tables.schema(name) else fail Problem { message: "there is no table {name}" }
  target = Target { tables, holds, sale, schema, scope: Scope { columns: schema.columns, inputs } }
  rows = match statement.action {
    :compute => panic("it has no table")
    :select(selection) => target.pick(selection, edit draft)
    :count(_, conditions) => {
      count = target.count(conditions, draft)
      return Answer { count: 1, columns: ["count"], rows: [[:int(count)]] }
    }
    :insert(insertion) => target.insert(insertion, edit draft)
    :update(selection, assignments) => target.update(selection, assignments, edit draft)
    :delete(selection) => target.delete(selection, edit draft)
  }

  given = answer(target.scope, statement.outputs, rows)
  if statement.action is :update(_, _) | :delete(_) { target.refuse_held(rows) }
  given
}

// Runs a statement as `run` does, but fails if it picks a voucher and the sale then has several.
// The one that it holds counts from the start, though a replay may not have got to it yet.
pub fn run_in_sale(
  statement: Statement,
  inputs: [Value],
  tables: Tables,
  holds: Holds,
  sale: Str,
  edit draft: Draft,
) -> Answer fails Problem {
  claim draft.picks.keeps(old draft.picks)
  claim every Target.select(target, _, _) returned rows { draft.picks.covers(target.schema, rows) }

  claim if succeeds and (old draft).has_one_voucher_at_most(tables) {
    draft.has_one_voucher_at_most(tables)
  }

  // It picks no voucher that another sale holds, and a holder picks none but its own.
  claim every Target.select(target, _, _) returned rows {
    are_free(rows, target.schema, holds, sale)
  }

  claim if succeeds and holds.held_by(sale) is some(held) and picks_only(old draft, held, tables) {
    picks_only(draft, held, tables)
  }

  given = run(statement, inputs, tables, holds, sale, edit draft)
  if not picked_voucher(statement, given, tables) { return given }
  holds_another = holds.held_by(sale) is some(held) and draft.picks.voucher(tables) != held
  if holds_another or draft.picks.has_several_vouchers(tables) {
    fail Problem { message: "a sale can take only one voucher" }
  }

  given
}

pub fn picked_voucher(statement: Statement, given: Answer, tables: Tables) -> Bool {
  given.count > 0 and statement.action.picks_from() is some(name) and tables.holds_vouchers(name)
}

fn answer(scope: Scope, outputs: [Output], rows: [Row]) -> Answer {
  claim if succeeds { result.count == rows.size }

  if outputs.is_empty() { return Answer { count: rows.size } }

  var columns = List<Text>(), formulas = List<Formula>()
  for output in outputs {
    match output {
      :named(name, value) => {
        columns.push(name)
        formulas.push(scope.formula(value))
      }
      :every_column => for column in scope.columns {
        columns.push(column.name)
        formulas.push(scope.formula(Expression { first: :column(column.name) }))
      }
    }
  }

  Answer { count: rows.size, columns, rows: rows.map(row => formulas.map(each => each.value(row))) }
}

// The table that a statement is about, and the sale that it's part of, if it's in one.
type Target {
  tables: read Tables,
  holds: read Holds,
  sale: Str?,
  schema: read Schema,
  scope: Scope,
}

// A count picks nothing, so it takes no notice of holds.
fn Target.count(self, conditions: [Condition], draft: Draft) -> Size {
  tests = conditions.map(condition => @scope.test(condition))
  var count: Size = 0
  draft.scan(@tables, @schema.name, formulas.key_range(tests, @schema.key), row => {
    if tests.all(test => test.holds(row)) { count += 1 }
    true
  })

  count
}

// In a sale, it passes over the vouchers that other sales hold. And if the one that this sale holds
// passes the tests, it finds no other.
fn Target.select(self, selection: Selection, draft: Draft) -> List<Row> {
  claim if succeeds and @sale is not none { are_free(result, @schema, @holds, @sale) }

  tests = selection.conditions.map(condition => @scope.test(condition))
  order = selection.order.map(by => (@scope.position(by.column), by.is_descending))
  var range = formulas.key_range(tests, @schema.key)
  if @sale is some(sale)
      and @holds.held_by(sale) is some(voucher)
      and @fits(voucher, range, tests, draft) {
    range = KeyRange.only(voucher.key)
  }

  // A scan is already in the order of the key, so it can stop at the limit.
  needs_sorting = order.first() is some(first) and first != (@schema.key, false)
  var rows = List<Row>()
  draft.scan(@tables, @schema.name, range, row => {
    if @sale is not none and @holds.keeps_from(@sale, @schema.name, row[@schema.key]) {
      return true
    }

    if tests.all(test => test.holds(row)) { rows.push(row) }
    needs_sorting or not (selection.limit is some(limit) and rows.size >= limit)
  })

  if needs_sorting { rows.sort_with((a, b) => comes_before(a, b, order)) }
  if selection.limit is some(limit) { rows.truncate(limit) }
  rows
}

// A test can fail, as when a sum overflows. So like a scan, this tests no row outside the range.
fn Target.fits(self, voucher: Voucher, range: KeyRange, tests: [Test], draft: Draft) -> Bool {
  voucher.table == @schema.name
    and range.has(voucher.key)
    and draft.get(@tables, @schema.name, voucher.key) is some(row)
    and tests.all(test => test.holds(row))
}

fn Target.pick(self, selection: Selection, edit draft: Draft) -> List<Row> {
  rows = @select(selection, draft)
  draft.pick(@schema, rows)
  rows
}

// Only a statement outside any sale gets to pick a voucher that isn't its own to change.
fn Target.refuse_held(self, rows: [Row]) {
  claim if succeeds { are_free(rows, @schema, @holds, @sale) }

  for row in rows {
    key = row[@schema.key]
    if @holds.holder(@schema.name, key) is some(holder) and @sale != holder {
      fail Problem { message: "{holder} holds {@schema.name} {key.literal()}" }
    }
  }
}

fn comes_before(a: Row, b: Row, order: [(Size, Bool)]) -> Bool {
  for (position, is_descending) in order {
    if a[position] != b[position] {
      return (a[position].sort_key() < b[position].sort_key()) != is_descending
    }
  }

  false
}

// `run` claims these of a whole statement, so each function that writes to the draft claims them of
// its own part. First, it puts no sold key back, and deletes no row without picking it.
spec fn Target.keeps_voucher_rules(self, before: Draft, after: Draft) -> Bool {
  (not before.restocks_nothing(@tables) or after.restocks_nothing(@tables))
    and (not before.deletes_only_picked() or after.deletes_only_picked())
}

// Second, it writes to no voucher that another holds. Outside a sale, an update or a delete can
// find a held one, so theirs is only claimed for free rows, and `refuse_held` refuses the rest.
spec fn Target.keeps_off_holds(self, before: Draft, after: Draft) -> Bool {
  not spares(before, @holds, @sale) or spares(after, @holds, @sale)
}

fn Target.insert(self, insertion: Insertion, edit draft: Draft) -> List<Row> {
  claim @keeps_voucher_rules(old draft, draft)
  claim @keeps_off_holds(old draft, draft)

  names = insertion.columns else @schema.columns.map(column => column.name)
  positions = names.map(name => @scope.position(name))
  no_columns = Scope { ..@scope, columns: [] }
  var rows = List<Row>()
  for given in insertion.rows {
    if given.size != positions.size {
      fail Problem { message: "expected {positions.size.with_noun("value", "values")} in each row" }
    }

    var row = List.filled(@schema.columns.size, Value.null)
    for index, position in positions {
      row[position] = formula_for(@schema.columns[position], given[index], no_columns).value([])
    }

    @check_new_key(row[@schema.key], draft)
    @put(row, edit draft)
    rows.push(row)
  }

  rows
}

// Decides whether a key may be inserted.
fn Target.check_new_key(self, key: Value, draft: Draft) {
  // A held voucher may be one that its holder has inserted, and so not be in the table yet.
  if draft.has(@tables, @schema.name, key) or @holds.keeps_from(@sale, @schema.name, key) {
    fail Problem { message: "{@schema.name} already has the key {key.literal()}" }
  }

  if @tables.has_sold(@schema.name, key.sort_key()) {
    fail Problem { message: "{@schema.name} has already sold the key {key.literal()}" }
  }
}

fn Target.update(
  self,
  selection: Selection,
  assignments: [Assignment],
  edit draft: Draft,
) -> List<Row> {
  claim @keeps_voucher_rules(old draft, draft)
  claim if succeeds and are_free(result, @schema, @holds, @sale) {
    @keeps_off_holds(old draft, draft)
  }

  changes = assignments.map(assignment => {
    position = @scope.position(assignment.column)
    if position == @schema.key { fail Problem { message: "a primary key can't be updated" } }
    (position, formula_for(@schema.columns[position], assignment.value, @scope))
  })

  var rows = @pick(selection, edit draft)
  for done, edit row in rows {
    invariant if are_free(rows[..done], @schema, @holds, @sale) {
      @keeps_off_holds(old draft, draft)
    }

    invariant if (old draft).deletes_only_picked() { draft.deletes_only_picked() }

    before = copy row
    for (position, formula) in changes { row[position] = formula.value(before) }

    // What a scan finds is only tested, so the proof that nothing is restocked rests on this line.
    if @is_gone(row[@schema.key], draft) { panic("a scan only finds rows that are there") }
    @put(row, edit draft)
  }

  rows
}

fn Target.delete(self, selection: Selection, edit draft: Draft) -> List<Row> {
  claim @keeps_voucher_rules(old draft, draft)
  claim if succeeds and are_free(result, @schema, @holds, @sale) {
    @keeps_off_holds(old draft, draft)
  }

  rows = @pick(selection, edit draft)
  for row in rows {
    invariant if are_free(rows, @schema, @holds, @sale) { @keeps_off_holds(old draft, draft) }

    draft.write(Write { table: @schema.name, key: row[@schema.key], row: none })
  }

  rows
}

// A sold key that an older version let back in still has a row, until that's deleted.
fn Target.is_gone(self, key: Value, draft: Draft) -> Bool {
  @tables.has_sold(@schema.name, key.sort_key()) and not draft.has(@tables, @schema.name, key)
}

fn Target.put(self, row: Row, edit draft: Draft) {
  proved require row.get(@schema.key) is some(key) and not @is_gone(key, draft)
  claim @keeps_voucher_rules(old draft, draft)
  claim if row.get(@schema.key) is some(key) and not @holds.keeps_from(@sale, @schema.name, key) {
    @keeps_off_holds(old draft, draft)
  }

  for position, column in @schema.columns {
    if column.is_required and row[position] is :null {
      fail Problem { message: "{column.name} can't be null" }
    }
  }

  draft.write(Write { table: @schema.name, key: row[@schema.key], row })
}

fn formula_for(column: Column, value: Expression, scope: Scope) -> Formula {
  formula = scope.formula(value)
  if not formula.fits(column.kind) {
    fail Problem { message: "{column.name} only holds {column.kind.name}" }
  }

  formula
}
