// Runs a sale's recorded statements again, on the data and the holds as they are now.
import ./drafts { Draft }
import ./executor
import ./hold_rules { respects_holds }
import ./holds { Holds }
import ./parser
import ./sales { Difference, Response, Step }
import ./tables { Tables }

// `matched` holds the changes that the statements made this time.
pub type Replay = matched(Draft) | differed(Difference)

// What a statement answered, and the sale's changes after it.
pub data Outcome { response: Response, draft: Draft }

// What the step's statement gives with its recorded values, on these tables and under this draft.
// Only claims use it. It mustn't call `rerun`, which they check against it.
pub fn outcome(step: Step, tables: Tables, holds: Holds, sale: Str, draft: Draft) -> Outcome? {
  :statement(statement) = (parser.parse(step.text) catch _ { return none }) else return none
  var after = copy draft
  answer = executor.run_in_sale(
    statement,
    step.inputs,
    tables,
    holds,
    sale,
    edit after,
  ) catch problem {
    return Outcome { response: :failed(problem.message), draft: after }
  }

  Outcome { response: :answered(answer), draft: after }
}

// The changes that the steps make if they're run in order on these tables, each under the changes
// of those before it. It's none unless each gives the answer that was recorded.
pub spec fn replayed(steps: [Step], tables: Tables, holds: Holds, sale: Str) -> Draft? {
  step = steps.last() else return Draft.new()
  now = try outcome(
    step,
    tables,
    holds,
    sale,
    try replayed(steps[..steps.size - 1], tables, holds, sale),
  )
  if now.response == :answered(step.answer) { now.draft } else { none }
}

// The steps before it match, and it has the other response that its own step now gives.
pub spec fn is_first_difference(
  difference: Difference,
  steps: [Step],
  tables: Tables,
  holds: Holds,
  sale: Str,
) -> Bool {
  steps.get(difference.index) is some(step)
    and replayed(steps[..difference.index], tables, holds, sale) is some(draft)
    and outcome(step, tables, holds, sale, draft) is some(now)
    and now.response == difference.now
    and now.response != :answered(step.answer)
}

proof fn no_match_after_a_difference(
  steps: [Step],
  tables: Tables,
  holds: Holds,
  sale: Str,
  count: Int,
) {
  require 0 <= count <= steps.size and replayed(steps[..count], tables, holds, sale) is none
  claim replayed(steps, tables, holds, sale) is none
}

pub fn replay(steps: [Step], tables: Tables, holds: Holds, sale: Str) -> Replay {
  // It matches just when every answer still holds. Otherwise it names the first that doesn't.
  claim match result {
    :matched(draft) => identical(replayed(steps, tables, holds, sale), some(draft))
    :differed(difference) => replayed(steps, tables, holds, sale) is none
      and is_first_difference(difference, steps, tables, holds, sale)
  }

  claim if result is :matched(draft) { draft.has_one_voucher_at_most(tables) }
  claim if result is :matched(draft) { draft.restocks_nothing(tables) }

  // It leaves the vouchers of other sales alone, and a holder picks none but its own.
  claim if result is :matched(draft) { respects_holds(draft, tables, holds, sale) }

  // It goes on to a statement only if each one before it gave the answer that the client saw.
  claim before rerun(_, _, _, _, _) {
    every rerun(step, _, _, _, _) returned now { now == :answered(step.answer) }
  }

  var draft = Draft.new()
  for index, step in steps {
    invariant identical(replayed(steps[..index], tables, holds, sale), some(draft))
    invariant draft.has_one_voucher_at_most(tables)
    invariant draft.restocks_nothing(tables)
    invariant respects_holds(draft, tables, holds, sale)

    now = rerun(step, tables, holds, sale, edit draft)
    if now != :answered(step.answer) {
      proof no_match_after_a_difference(steps, tables, holds, sale, index + 1)
      return :differed(Difference { index, now })
    }
  }

  :matched(draft)
}

fn rerun(step: Step, tables: Tables, holds: Holds, sale: Str, edit draft: Draft) -> Response {
  claim outcome(step, tables, holds, sale, old draft) is some(now)
    and now.response == result
    and identical(now.draft, draft)

  statement = parser.parse_recorded(step.text)
  :answered(executor.run_in_sale(statement, step.inputs, tables, holds, sale, edit draft)) catch e {
    :failed(e.message)
  }
}
