import ./tables { Column }

type SmallKey = Int where 0 <= it < 6
data Edit { key: SmallKey, value: u8? }

fn Edit.write(self) -> Write {
  row: Row? = if @value is some(value) { [:int(@key), :int(value)] } else { none }
  Write { table: "t", key: :int(@key), row }
}

fn tables_after(edits: [Edit]) -> Tables {
  var tables = Tables.new()
  columns: List<Column> = [Column { name: "k", kind: :int }, Column { name: "v", kind: :int }]
  tables.create(Schema { name: "t", columns, key: 0 })
  tables.apply(edits.map(change => change.write()))
  tables
}

fn scanned(draft: Draft, tables: Tables, range: KeyRange, limit: Int) -> List<Row> {
  var rows = List<Row>()
  draft.scan(tables, "t", range, row => {
    rows.push(row)
    rows.size < limit
  })

  rows
}

test "a scan sees the last write of each key, in order, before and after the draft is applied" (
  committed: List<Edit>,
  drafted: List<Edit>,
  low: SmallKey?,
  high: SmallKey?,
  extra: SmallKey,
) {
  var tables = tables_after(committed), draft = Draft.new(), expected = List<Row>()
  for change in drafted { draft.write(change.write()) }
  edits = committed + drafted
  for key in 0..6 {
    value = edits.last_where(change => change.key == key)?.value
    expect draft.has(tables, "t", :int(key)) == (value is not none)
    if value is some(found) and (low else 0) <= key <= (high else 5) {
      expected.push([:int(key), :int(found)])
    }
  }

  range = KeyRange {
    low: low.map(key => Value.int(key).sort_key()),
    high: high.map(key => Value.int(key).sort_key()),
  }

  expected.truncate(extra + 1)
  expect scanned(draft, tables, range, extra + 1) == expected

  tables.apply(draft.writes())
  expect scanned(Draft.new(), tables, range, extra + 1) == expected
}
