// Runs statements. It uses no ports, so the same data always gives the same answer.
import ./formulas { Formula, Problem, Scope }
import ./statements { Assignment, Expression, Insertion, Output, Selection, Statement }
import ./tables { Column, Draft, Schema, Tables, Write }
import ./values { Answer, Row, Value }

// Puts the statement's changes in the draft. If it fails, some of them may be there, so the caller
// has to drop the draft.
pub fn run(statement: Statement, inputs: [Value], tables: Tables, edit draft: Draft) -> Answer
    fails Problem {
  require inputs.size == statement.inputs.size

  name = statement.action.table()
    else return answer(Scope { columns: [], inputs }, statement.outputs, [[]])
  schema = tables.schema(name) else fail Problem { message: "there is no table {name}" }
  target = Target { tables, schema, scope: Scope { columns: schema.columns, inputs } }
  rows = match statement.action {
    :compute => panic("it has no table")
    :select(selection) => target.select(selection, draft)
    :count(selection) => {
      count = target.select(selection, draft).size
      return Answer { count: 1, columns: ["count"], rows: [[:int(count)]] }
    }
    :insert(insertion) => target.insert(insertion, edit draft)
    :update(selection, assignments) => target.update(selection, assignments, edit draft)
    :delete(selection) => target.delete(selection, edit draft)
  }

  answer(target.scope, statement.outputs, rows)
}

fn answer(scope: Scope, outputs: [Output], rows: [Row]) -> Answer {
  if outputs.is_empty() { return Answer { count: rows.size } }

  var columns = List<Text>(), formulas = List<Formula>()
  for output in outputs {
    match output {
      :named(name, value) => {
        columns.push(name)
        formulas.push(scope.formula(value))
      }
      :every_column => for column in scope.columns {
        columns.push(column.name)
        formulas.push(scope.formula(Expression { first: :column(column.name) }))
      }
    }
  }

  Answer { count: rows.size, columns, rows: rows.map(row => formulas.map(each => each.value(row))) }
}

// The table that a statement is about.
type Target { tables: read Tables, schema: read Schema, scope: Scope }

fn Target.select(self, selection: Selection, draft: Draft) -> List<Row> {
  tests = selection.conditions.map(condition => @scope.test(condition))
  order = selection.order.map(by => (@scope.position(by.column), by.is_descending))

  // A scan is already in the order of the key, so it can stop at the limit.
  needs_sorting = order.first() is some(first) and first != (@schema.key, false)
  var rows = List<Row>()
  draft.scan(@tables, @schema.name, formulas.key_range(tests, @schema.key), row => {
    if tests.all(test => test.holds(row)) { rows.push(row) }
    needs_sorting or not (selection.limit is some(limit) and rows.size >= limit)
  })

  if needs_sorting { rows.sort_with((a, b) => comes_before(a, b, order)) }
  if selection.limit is some(limit) { rows.truncate(limit) }
  rows
}

fn comes_before(a: Row, b: Row, order: [(Size, Bool)]) -> Bool {
  for (position, is_descending) in order {
    if a[position] != b[position] {
      return (a[position].sort_key() < b[position].sort_key()) != is_descending
    }
  }

  false
}

fn Target.insert(self, insertion: Insertion, edit draft: Draft) -> List<Row> {
  names = insertion.columns else @schema.columns.map(column => column.name)
  positions = names.map(name => @scope.position(name))
  no_columns = Scope { ..@scope, columns: [] }
  var rows = List<Row>()
  for given in insertion.rows {
    if given.size != positions.size {
      fail Problem { message: "expected {positions.size.with_noun("value", "values")} in each row" }
    }

    var row = List.filled(@schema.columns.size, Value.null)
    for index, position in positions {
      row[position] = formula_for(@schema.columns[position], given[index], no_columns).value([])
    }

    key = row[@schema.key]
    if draft.has(@tables, @schema.name, key) {
      fail Problem { message: "{@schema.name} already has the key {key.literal()}" }
    }

    @put(row, edit draft)
    rows.push(row)
  }

  rows
}

fn Target.update(
  self,
  selection: Selection,
  assignments: [Assignment],
  edit draft: Draft,
) -> List<Row> {
  changes = assignments.map(assignment => {
    position = @scope.position(assignment.column)
    if position == @schema.key { fail Problem { message: "a primary key can't be updated" } }
    (position, formula_for(@schema.columns[position], assignment.value, @scope))
  })

  var rows = @select(selection, draft)
  for edit row in rows {
    before = copy row
    for (position, formula) in changes { row[position] = formula.value(before) }
    @put(row, edit draft)
  }

  rows
}

fn Target.delete(self, selection: Selection, edit draft: Draft) -> List<Row> {
  rows = @select(selection, draft)
  for row in rows {
    draft.write(Write { table: @schema.name, key: row[@schema.key], row: none })
  }

  rows
}

fn Target.put(self, row: Row, edit draft: Draft) {
  for position, column in @schema.columns {
    if column.is_required and row[position] is :null {
      fail Problem { message: "{column.name} can't be null" }
    }
  }

  draft.write(Write { table: @schema.name, key: row[@schema.key], row })
}

fn formula_for(column: Column, value: Expression, scope: Scope) -> Formula {
  formula = scope.formula(value)
  if not formula.fits(column.kind) {
    fail Problem { message: "{column.name} only holds {column.kind.name}" }
  }

  formula
}
