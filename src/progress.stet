// How far a run's script has got through a sale's record. The record can be ahead, if an earlier
// run of the script was killed. The script is then answered from the record until it has caught
// up, so that no statement takes effect twice and none is left out.
import ./parser
import ./sales { Step }
import ./statements { Intent, Statement }
import ./values { Answer }

// The script doesn't agree with the record. Each index is that of a step.
pub type Mismatch = expected(index: Size, text: Text) | already_ran(index: Size) | begun_again

// The script has reached `position`. If it resumed a sale that it hadn't begun, it skipped the
// first `skipped_count` steps. `skipped_by_intent` has the index of the first with each intent.
pub type Progress {
  pub readonly steps: List<Step>,
  pub readonly position: Size,
  skipped_count: Size,
  skipped_by_intent: Map<Intent, Size>,
} where skipped_count <= position <= steps.size
  claim is_index(@skipped_by_intent, @steps[..@skipped_count])
  claim every method { @skipped() == (old self).skipped() }

pub spec fn Progress.skipped(self) -> [Step] { @steps[..@skipped_count] }

// It has the intent of each step, and each of its intents leads to a step that has it.
spec fn is_index(intents: Map<Intent, Size>, steps: [Step]) -> Bool {
  (every step in steps {
    parser.parse(step.text) returns :statement(made) and intents.has(made.intent())
  })
    and every intent, at in intents {
      at < steps.size
        and parser.parse(steps[at].text) returns :statement(made)
        and intent == made.intent()
    }
}

// The statement is the step's own, or asks for the same change and only returns something else.
// It mustn't call `intent`, which the claims check against it.
pub spec fn repeats(statement: Statement, step: Step) -> Bool {
  parser.parse(step.text) returns :statement(made)
    and made.action == statement.action
    and if made.action is :insert(_) | :update(_, _) | :delete(_) {
      made.inputs.first_items(made.inputs_before_returning)
        == statement.inputs.first_items(statement.inputs_before_returning)
    } else {
      made.inputs == statement.inputs and made.outputs == statement.outputs
    }
}

pub fn Progress.at_start(steps: [Step]) -> Progress {
  Progress { steps: copy steps, position: 0, skipped_count: 0, skipped_by_intent: Map() }
}

pub fn Progress.at_end(steps: [Step]) -> Progress {
  claim result.skipped() == steps

  var skipped_by_intent = Map<Intent, Size>()
  for at, step in steps {
    invariant is_index(skipped_by_intent, steps[..at])

    _ = skipped_by_intent.get_or_insert(parser.parse_recorded(step.text).intent(), at)
  }

  Progress { steps: copy steps, position: steps.size, skipped_count: steps.size, skipped_by_intent }
}

// Keeps the script's place in the sale's current record, which has to begin with all that the
// script has seen. It may not if another run has begun the sale again.
pub fn Progress.follow(edit self, steps: [Step]) fails Mismatch {
  claim succeeds == (old @steps)[..old @position].is_prefix_of(steps)
  claim @position == old @position

  if steps.first_items(@position) != @steps[..@position] { fail Mismatch.begun_again }
  @steps = copy steps
}

// Returns the recorded answer, or none if the statement is new and has to be run. `owed` is the
// sale's backlog, which has to be sent in order.
pub fn Progress.repeat(edit self, text: Str, owed: [Text]) -> Answer? fails Mismatch {
  if owed.first() is some(oldest) and oldest != text { fail Mismatch.expected(@position, oldest) }
  step = try @steps.get(@position)
  if step.text != text { fail Mismatch.expected(@position, step.text) }
  @position += 1
  step.answer
}

// A script that starts with `resume` may be on its second run, and there's no way to tell. So it
// can't repeat a statement of the sale's. Even a read would now find the next voucher, and
// `:COLUMN` would then name that one.
pub fn Progress.check_new(self, statement: Statement) fails Mismatch {
  claim if fails Mismatch.already_ran(index) {
    repeats(statement, @skipped()[index])
  } else {
    succeeds and every step in @skipped() { not repeats(statement, step) }
  }

  if @skipped_by_intent.get(statement.intent()) is some(index) { fail Mismatch.already_ran(index) }
}

pub fn Progress.add(edit self, take step: Step) {
  require @position == @steps.size

  @steps.push(step)
  @position += 1
}

// A commit covers the whole record, so that has to be just what the script has asked for.
pub fn Progress.check_caught_up(self, owed: [Text]) fails Mismatch {
  if @steps.get(@position) is some(step) { fail Mismatch.expected(@position, step.text) }
  if owed.first() is some(oldest) { fail Mismatch.expected(@position, oldest) }
}
