// Runs a sale's recorded statements again, on the data as it is now.
import ./executor
import ./parser
import ./sales { Difference, Response, Step }
import ./tables { Draft, Tables }

// `matched` holds the changes that the statements made this time.
pub type Replay = matched(Draft) | differed(Difference)

pub fn replay(steps: [Step], tables: Tables) -> Replay {
  // It goes on to a statement only if each one before it gave the answer that the client saw.
  claim before rerun(_, _, _) {
    every rerun(step, _, _) returned now { now == :answered(step.answer) }
  }

  // It matches only if every step was run again, and gave the same answer.
  claim if result is :matched(_) { rerun.calls.size == steps.size }
  claim if result is :matched(_) {
    every step in steps { rerun(step) returned :answered(step.answer) }
  }

  // Otherwise it names the step at which it stopped, which did give another answer.
  claim if result is :differed(difference) {
    difference.index < steps.size
      and rerun.calls.size == difference.index + 1
      and rerun(steps[difference.index]) returned difference.now
      and difference.now != :answered(steps[difference.index].answer)
  }

  var draft = Draft.new()
  for index, step in steps {
    now = rerun(step, tables, edit draft)
    if now != :answered(step.answer) { return :differed(Difference { index, now }) }
  }

  :matched(draft)
}

fn rerun(step: Step, tables: Tables, edit draft: Draft) -> Response {
  statement = parser.parse_recorded(step.text)
  :answered(executor.run(statement, step.inputs, tables, edit draft)) catch e { :failed(e.message) }
}
