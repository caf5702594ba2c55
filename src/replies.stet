// The words of what the command prints. A reply's first line is flush left, and the rest are
// indented.
import ./engine { Refusal }
import ./sales { Ending, Sale, Ticket }
import ./values { Answer }

// `is_ok` is false if the line was refused, or its sale ended against the vendor's will.
pub data Reply { text: Text, is_ok: Bool = true }

pub fn error(message: Str) -> Reply { Reply { text: "error: {message}", is_ok: false } }

pub fn refusal(reason: Refusal) -> Reply {
  error(match reason {
    :no_such_sale(name) => "there is no sale {name}"
    :other_vendor(name, vendor) => "{name} is {vendor}'s sale"
    :unfinished(name) => "{name} is unfinished"
    :blocked(ticket) => "{attempt(ticket)} is blocked"
    :already_committed(ticket) => "{attempt(ticket)} has already committed"
  })
}

fn attempt(ticket: Ticket) -> Text { "{ticket.sale} attempt {ticket.attempt}" }

// Says what has happened to an attempt.
pub fn news(ticket: Ticket, what: Str) -> Reply { Reply { text: "{attempt(ticket)} {what}" } }

pub fn ended(ticket: Ticket, sale: Sale, ending: Ending) -> Reply {
  reason = match ending {
    :rolled_back => "it was rolled back"
    :failed(message) => message
    :differed(difference) => {
      step = sale.steps[difference.index]
      now = match difference.now {
        :answered(given) => answer_text(given, "    ")
        :failed(message) => "error: {message}"
      }

      "answer {difference.index + 1} differs\n  statement: {step.text}"
        + "\n  saw: {answer_text(step.answer, "    ")}\n  now: {now}"
    }
  }

  Reply { text: "{attempt(ticket)} did not commit: {reason}", is_ok: false }
}

pub fn answer(given: Answer) -> Reply { Reply { text: answer_text(given, "  ") } }

fn answer_text(given: Answer, indent: Str) -> Text {
  var text = given.count.with_noun("row", "rows")
  for row in given.rows {
    text.add("\n{indent}")
    for position, value in row {
      if position > 0 { text.push(' ') }
      text.add("{given.columns[position]}={value.literal()}")
    }
  }

  text
}
