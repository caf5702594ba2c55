// Expressions and conditions whose names and kinds have been checked. Checking them before any row
// is read means that a mistake fails whatever the table holds.
import ./key_ranges { KeyRange }
import ./statements { Comparison, Condition, Expression, Operand, Sign }
import ./tables { Column }
import ./values { Kind, Row, Value }

// Why a statement failed.
pub data Problem { message: Text }

// What an expression may refer to.
pub data Scope { columns: [Column], inputs: [Value] }

type Term = column(Size) | constant(Value)

// `kind` is none if the formula is just null.
pub type Formula { first: Term, rest: List<(Sign, Term)>, pub readonly kind: Kind? }

pub type Test = compare(Formula, Comparison, Formula) | is_null(Formula) | is_not_null(Formula)

pub fn Scope.position(self, name: Str) -> Size {
  @columns.find_where(column => column.name == name)
    else fail Problem { message: "there is no column {name}" }
}

fn Scope.term(self, operand: Operand) -> Term {
  match operand {
    :column(name) => :column(@position(name))
    :constant(value) => :constant(value)
    :input(position) => :constant(@inputs[position])
  }
}

fn Scope.kind(self, term: Term) -> Kind? {
  match term {
    :column(position) => @columns[position].kind
    :constant(value) => value.kind()
  }
}

pub fn Scope.formula(self, expression: Expression) -> Formula {
  first = @term(expression.first)
  rest = expression.rest.map(((sign, operand)) => (sign, @term(operand)))
  if rest.is_empty() { return Formula { first, rest, kind: @kind(first) } }
  if @kind(first) == Kind.text or rest.any(((_, term)) => @kind(term) == Kind.text) {
    fail Problem { message: "text can't be added or subtracted" }
  }

  Formula { first, rest, kind: :int }
}

pub fn Scope.test(self, condition: Condition) -> Test {
  match condition {
    :is_null(value) => :is_null(@formula(value))
    :is_not_null(value) => :is_not_null(@formula(value))
    :compare(left_side, comparison, right_side) => {
      (left, right) = (@formula(left_side), @formula(right_side))
      if left.kind is some(kind) and not right.fits(kind) {
        fail Problem { message: "text can't be compared with a number" }
      }

      :compare(left, comparison, right)
    }
  }
}

pub fn Formula.fits(self, kind: Kind) -> Bool { @kind is none or @kind == kind }

fn Term.value(self, row: [Value]) -> Value {
  match self {
    :column(position) => row[position]
    :constant(value) => value
  }
}

// A sum with a null in it is null.
pub fn Formula.value(self, row: [Value]) -> Value {
  var total = @first.value(row)
  for (sign, term) in @rest {
    (:int(left), :int(right)) = (total, term.value(row)) else return :null
    next = match sign {
      :plus => left.checked_add(right)
      :minus => left.checked_sub(right)
    }

    total = :int(next else fail Problem { message: "a sum doesn't fit in 64 bits" })
  }

  total
}

// As in SQL, no comparison with null holds.
pub fn Test.holds(self, row: Row) -> Bool {
  match self {
    :is_null(formula) => formula.value(row) is :null
    :is_not_null(formula) => formula.value(row) is not :null
    :compare(left, comparison, right) => compares(left.value(row), comparison, right.value(row))
  }
}

fn compares(left: Value, comparison: Comparison, right: Value) -> Bool {
  if left is :null or right is :null { return false }
  match comparison {
    :equal => left == right
    :not_equal => left != right
    :less => left.sort_key() < right.sort_key()
    :at_most => left.sort_key() <= right.sort_key()
    :greater => left.sort_key() > right.sort_key()
    :at_least => left.sort_key() >= right.sort_key()
  }
}

// Returns a range that has the key of every row that passes the tests. It may have others too.
pub fn key_range(tests: [Test], key: Size) -> KeyRange {
  var range = KeyRange {}
  for test in tests {
    :compare(left, comparison, right) = test else continue
    if left.first != :column(key) or not left.rest.is_empty() { continue }
    if right.first is :constant(bound) and right.rest.is_empty() {
      if comparison is :equal | :at_least | :greater { range.low = bound.sort_key() }
      if comparison is :equal | :at_most | :less { range.high = bound.sort_key() }
    }
  }

  range
}
