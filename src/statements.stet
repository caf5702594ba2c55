// The statements of the engine's small SQL, as the parser reads them.
import ./tables { Schema }
import ./values { Value }

// A value that comes from outside the tables. It's worked out once, before the statement first
// runs, and a replay is given the same one.
pub type Input = earlier_answer(column: Text) | now | uuid | next(sequence: Text)

// `input` is a position among the statement's inputs.
pub type Operand = column(Text) | constant(Value) | input(Size)
pub type Sign = plus | minus

// A lone operand, or a sum such as `credit - price + 1`.
pub data Expression { first: Operand, rest: List<(Sign, Operand)> = [] }

// A symbol that begins another comes after it, so that the parser tries the longer one first.
pub table Comparison | symbol: Str {
  not_equal          | "<>"
  at_most            | "<="
  at_least           | ">="
  less               | "<"
  greater            | ">"
  equal              | "="
}

pub type Condition =
  | compare(Expression, Comparison, Expression)
  | is_null(Expression)
  | is_not_null(Expression)

pub data Ordering { column: Text, is_descending: Bool }

// Chooses the rows that meet every condition. Those that `order` doesn't tell apart come in the
// order of their keys, so the same data always gives the same answer.
pub data Selection {
  table: Text,
  conditions: List<Condition> = [],
  order: List<Ordering> = [],
  limit: Size? = none,
}

pub type Output = every_column | named(Text, Expression)
pub data Assignment { column: Text, value: Expression }

// With no `columns`, each row has a value for every column of the table.
pub data Insertion { table: Text, columns: List<Text>?, rows: List<List<Expression>> }

pub type Action =
  | compute
  | select(Selection)
  | count(table: Text, List<Condition>)
  | insert(Insertion)
  | update(Selection, List<Assignment>)
  | delete(Selection)

pub fn Action.table(self) -> Str? {
  match self {
    :compute => none
    :select(chosen) | :update(chosen, _) | :delete(chosen) => chosen.table
    :count(table, _) => table
    :insert(insertion) => insertion.table
  }
}

// The table whose rows it picks. A count or an insert picks none.
pub fn Action.picks_from(self) -> Str? {
  match self {
    :select(chosen) | :update(chosen, _) | :delete(chosen) => chosen.table
    :compute | :count(_, _) | :insert(_) => none
  }
}

// `outputs` is a select's list, or what follows `returning`.
pub data Statement {
  action: Action,
  outputs: List<Output> = [],
  inputs: List<Input> = [],
  inputs_before_returning: Size = 0,
}

// What a statement asks for, however it's spelled. A change is the same whatever it returns, so
// that's left out.
pub data Intent { action: Action, inputs: List<Input>, outputs: List<Output> = [] }

pub fn Statement.intent(self) -> Intent {
  match @action {
    :compute | :select(_) | :count(_, _) => Intent {
      action: @action,
      inputs: @inputs,
      outputs: @outputs,
    }
    :insert(_) | :update(_, _) | :delete(_) => {
      Intent { action: @action, inputs: copy @inputs.first_items(@inputs_before_returning) }
    }
  }
}

// Only a Statement can be part of a sale.
pub type Sql =
  | create(Schema)
  | mark(table: Text)
  | set_sequence(name: Text, next: Int)
  | statement(Statement)
