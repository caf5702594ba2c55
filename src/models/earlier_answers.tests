// `:COLUMN`, against a plain model of the latest answer with each column.
import ../sessions { Process }
import ./shelves { with_shelves }

type Label = left | right
type RecallStep = show(Label) | show_none(Label) | recall(Label) | restart | begin_again

test "`:COLUMN` is from the sale's latest answer with that column" (steps: List<RecallStep>) {
  set_time_limit(120s)
  var records = List<List<u8>>(), till = with_shelves(edit records), latest = Map<Label, Int?>()
  _ = till.say("ann: begin a", edit records)
  for index, step in steps {
    match step {
      :show(label) => {
        _ = till.say("ann: select {index} as {label.name}", edit records)
        latest[label] = some(index)
      }
      :show_none(label) => {
        _ = till.say("ann: select {index} as {label.name} from stock limit 0", edit records)
        latest[label] = none
      }
      :recall(label) => {
        reply = till.say("ann: select :{label.name} as n{index}", edit records)
        if latest.get(label) is some(some(value)) {
          expect reply == "ann: 1 row\n  n{index}={value}"
        } else {
          expect reply.ends_with(":{label.name} needs an earlier answer with exactly one row")
          _ = till.say("ann: begin a", edit records)
          latest.clear()
        }
      }
      :restart => {
        till = Process.new()
        _ = till.say("ann: resume a", edit records)
      }
      :begin_again => {
        for line in ["ann: rollback", "ann: begin a"] { _ = till.say(line, edit records) }
        latest.clear()
      }
    }
  }
}
