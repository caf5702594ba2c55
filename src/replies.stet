// The words of what the command prints. A reply's first line is flush left, and the rest are
// indented.
import ./engine { Refusal, Verdict }
import ./progress { Mismatch }
import ./sales { Ending, Listing, Sale, Ticket }
import ./values { Answer, Row }

// `is_ok` is false if the line was refused, or its sale ended against the vendor's will.
pub data Reply { text: Text, is_ok: Bool = true }

pub fn error(message: Str) -> Reply { Reply { text: "error: {message}", is_ok: false } }

pub fn not_in_a_sale() -> Reply { error("not in a sale") }

pub fn refusal(reason: Refusal) -> Reply {
  error(match reason {
    :no_such_sale(name) => "there is no sale {name}"
    :other_vendor(name, vendor) => "{name} is {vendor}'s sale"
    :not_begun(ticket) => "{attempt(ticket)} hasn't begun"
    :no_commit_sent(ticket) => "{attempt(ticket)} hasn't sent a commit"
    :blocked(ticket) => "{attempt(ticket)} is blocked"
    :already_committed(ticket) => "{attempt(ticket)} has already committed"
  })
}

pub fn mismatch(reason: Mismatch) -> Reply {
  error(match reason {
    :expected(index, text) => "this sale's statement {index + 1} is: {text}"
    :already_ran(index) => "that already ran as statement {index + 1}; run the sale from `begin`"
    :begun_again => "another run has begun this sale again; run it from `begin`"
  })
}

fn attempt(ticket: Ticket) -> Text { "{ticket.sale} attempt {ticket.attempt}" }

// Says what has happened to an attempt.
pub fn news(ticket: Ticket, what: Str) -> Reply { Reply { text: "{attempt(ticket)} {what}" } }

pub fn verdict(ticket: Ticket, sale: Sale, given: Verdict) -> Reply {
  match given {
    :committed => news(ticket, "committed")
    :ended(ending) => ended(ticket, sale, ending)
  }
}

// A client that reconnects may have lost what it saw, so these two replies repeat all of it.
pub fn found_committed(ticket: Ticket, sale: Sale) -> Reply {
  news(ticket, "had committed{record_text(sale)}")
}

pub fn resumed(ticket: Ticket, sale: Sale) -> Reply {
  previous = Ticket { ..ticket, attempt: ticket.attempt - 1 }
  matched = counted(sale.steps.size, "answer")
  news(
    previous,
    "is blocked; {matched} matched, so attempt {ticket.attempt} goes on{record_text(sale)}",
  )
}

fn record_text(sale: Sale) -> Text {
  var text = ""
  for index, step in sale.steps {
    text.add("\n  {index + 1}. {step.text}\n     {answer_text(step.answer, "       ")}")
  }

  text
}

pub fn ended(ticket: Ticket, sale: Sale, ending: Ending) -> Reply {
  reason = match ending {
    :rolled_back => "it was rolled back"
    :abandoned => "it was abandoned"
    :failed(message) => message
    :differed(difference) => {
      step = sale.steps[difference.index]
      now = match difference.now {
        :answered(given) => answer_text(given, "    ")
        :failed(message) => "error: {message}"
      }

      "answer {difference.index + 1} differs\n  statement: {step.text}"
        + "\n  saw: {answer_text(step.answer, "    ")}\n  now: {now}"
    }
  }

  Reply { text: "{attempt(ticket)} did not commit: {reason}", is_ok: false }
}

pub fn answer(given: Answer) -> Reply { Reply { text: answer_text(given, "  ") } }

pub fn open_sales(listings: [Listing]) -> Reply {
  answer(Answer {
    count: listings.size,
    columns: ["sale", "vendor", "attempt", "table", "key"],
    rows: listings.map(listing_row),
  })
}

fn listing_row(listing: Listing) -> Row {
  held: Row = if listing.held is some(voucher) {
    [:text(voucher.table), voucher.key]
  } else {
    [:null, :null]
  }

  sale: Row = [:text(listing.ticket.sale), :text(listing.vendor), :int(listing.ticket.attempt)]
  sale + held
}

fn answer_text(given: Answer, indent: Str) -> Text {
  var text = counted(given.count, "row")
  for row in given.rows {
    text.add("\n{indent}")
    for position, value in row {
      if position > 0 { text.push(' ') }
      text.add("{given.columns[position]}={value.literal()}")
    }
  }

  text
}

// Programs read these numbers, so they have no commas.
fn counted(count: Int, noun: Str) -> Text { "{count} {noun}{if count == 1 { "" } else { "s" }}" }

expect answer(Answer { count: 1000 }).text == "1000 rows"
