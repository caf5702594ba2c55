// What is known of each sale: its latest attempt, how that stands, and what its client has seen.
import ./holds { Holds, Voucher }
import ./tables { Write }
import ./values { Answer, Value }

// Names one attempt at a sale. Every message from a client carries one.
pub data Ticket { sale: Text, attempt: Int }

// A statement, the values that its inputs had, and the answer that the client was given.
pub data Step { text: Text, inputs: List<Value> = [], answer: Answer }

pub type Response = answered(Answer) | failed(message: Text)

// The step at `index` gave `now` when it was replayed.
pub data Difference { index: Size, now: Response }

pub type Ending = rolled_back | failed(message: Text) | differed(Difference) | abandoned

// `commit_sent` means that the client has asked to commit, and the message hasn't arrived.
pub type Status = open | commit_sent | committed | ended(Ending)

pub type Attempt = Int where it >= 1

// `place` is how many times any sale had been begun before this one last was. While it's open,
// `by_column` has the index of the latest step whose answer has each column.
pub data Sale {
  vendor: Text,
  place: Int,
  attempt: Attempt = 1,
  status: Status = :open,
  steps: List<Step> = [],
  by_column: Map<Text, Size> = Map(),
}

fn Sale.add(edit self, step: Step) {
  for column in step.answer.columns { @by_column[column] = @steps.size }
  @steps.push(step)
}

pub fn Sale.is_open(self) -> Bool {
  // Both the code and its claims call this, so it has a claim of its own.
  claim result == (@status is not :committed | :ended(_))

  @status is :open | :commit_sent
}

// What the owner is shown of an open sale.
pub data Listing { ticket: Ticket, vendor: Text, held: Voucher? }

// `live` is the only standing from which an attempt can commit. `unknown` hasn't begun.
pub type Standing = unknown | live | committed | blocked

// `resume` and `restart` both begin the next attempt. Only `resume` keeps the steps. A `hold` lasts
// until the sale's `commit` or `end`.
pub type Change =
  | record(Step)
  | send_commit
  | commit(List<Write>)
  | end(Ending)
  | resume
  | restart
  | hold(Voucher)

// The sale's state doesn't allow the change.
pub data IllegalChange {}

pub type Sales { pub readonly by_name: Map<Text, Sale>, pub readonly holds: Holds, begun: Int = 0 }
  // An attempt that has been declared uncommitted stays so, and one that has committed stays so.
  claim every method {
    every ticket: Ticket {
      (old self).standing(ticket) is :unknown | :live
        or @standing(ticket) == (old self).standing(ticket)
    }
  }

  // Only an open sale holds a voucher.
  claim every name, _ in @holds.by_sale { @by_name.get(name) is some(sale) and sale.is_open() }

  // And it keeps that voucher for as long as it's open.
  claim every method {
    every name: Text {
      if (old @holds).held_by(name) is some(voucher) and @by_name[name].is_open() {
        @holds.held_by(name) == voucher
      }
    }
  }

  // A committed sale's record never changes, so its client can always learn what it sold.
  claim every method {
    every name, sale in old @by_name { sale.status is not :committed or @by_name.get(name) == sale }
  }

pub fn Sales.new() -> Sales { Sales { by_name: Map(), holds: Holds.new() } }

pub fn Sales.standing(self, ticket: Ticket) -> Standing {
  sale = @by_name.get(ticket.sale) else return :unknown
  if not 1 <= ticket.attempt <= sale.attempt { return :unknown }
  if ticket.attempt < sale.attempt { return :blocked }
  match sale.status {
    :open | :commit_sent => :live
    :committed => :committed
    :ended(_) => :blocked
  }
}

// The open sales, or just one vendor's, in the order in which they were last begun.
pub fn Sales.listings(self, vendor: Str?) -> List<Listing> {
  // Every hold is shown, under its sale's latest attempt.
  claim every name: Text {
    if @holds.held_by(name) is some(voucher)
        and (vendor is none or vendor == @by_name[name].vendor) {
      any listing in result { listing.ticket.sale == name and listing.held == voucher }
    }
  }

  // Whatever is shown is live, and holds just what it says.
  claim every listing in result {
    @standing(listing.ticket) is :live and listing.held == @holds.held_by(listing.ticket.sale)
  }

  var listings = List<Listing>()
  for name, sale in @by_name {
    invariant every done, voucher in @holds.by_sale {
      if not _rest.has(done) and (vendor is none or vendor == @by_name[done].vendor) {
        any listing in listings { listing.ticket.sale == done and listing.held == voucher }
      }
    }

    if sale.is_open() and (vendor is none or vendor == sale.vendor) {
      listings.push(Listing {
        ticket: Ticket { sale: name, attempt: sale.attempt },
        vendor: sale.vendor,
        held: @holds.held_by(name),
      })
    }
  }

  listings.sort_by(listing => @by_name[listing.ticket.sale].place)
  listings
}

// Once one attempt at a sale has committed, no other has committed or ever can.
pub proof fn one_commit_for_each_sale(sales: Sales, first: Ticket, second: Ticket) {
  require first.sale == second.sale and first.attempt != second.attempt
  require sales.standing(first) is :committed
  claim sales.standing(second) is :unknown | :blocked
}

pub fn Sales.open(edit self, name: Str, vendor: Str) fails IllegalChange {
  claim fails == (old @by_name).has(name)

  if @by_name.has(name) { fail IllegalChange {} }
  @by_name[name] = Sale { vendor, place: @begun }
  @begun += 1
}

table allows(status: Status, change: Change) -> Bool {
  :open                 | :record(_) or :hold(_) or :send_commit => true
  :open or :commit_sent | :commit(_) or :end(_) or :resume       => true
  :ended(_)             | :restart                               => true
  _                     | _                                      => false
}

pub fn Sales.change(edit self, ticket: Ticket, change: Change) fails IllegalChange {
  // Only a live attempt commits, and a live attempt always can.
  claim if change is :commit(_) { succeeds == ((old self).standing(ticket) is :live) }
  claim if change is :commit(_) and succeeds { @standing(ticket) is :committed }
  claim if change is :resume | :end(_) and succeeds { @standing(ticket) is :blocked }
  claim if fails { identical(self, old self) }

  // Until the sale is begun again, its record loses nothing that the client has seen.
  claim if succeeds and change is not :restart {
    before = (old @by_name)[ticket.sale].steps
    @by_name[ticket.sale].steps == if change is :record(step) { before + [step] } else { before }
  }

  edit sale = @by_name.get(ticket.sale) else fail IllegalChange {}
  if ticket.attempt != sale.attempt or not allows(sale.status, change) { fail IllegalChange {} }
  match change {
    :record(step) => sale.add(step)
    :send_commit => sale.status = :commit_sent
    :hold(voucher) => {
      is_taken = @holds.holder(voucher.table, voucher.key) is not none
      if is_taken or @holds.held_by(ticket.sale) is not none { fail IllegalChange {} }
      @holds.add(ticket.sale, voucher)
    }
    :commit(_) => {
      (sale.status, sale.by_column) = (:committed, Map())
      @holds.release(ticket.sale)
    }
    :end(ending) => {
      (sale.status, sale.by_column) = (:ended(ending), Map())
      @holds.release(ticket.sale)
    }
    :resume => (sale.attempt, sale.status) = (sale.attempt + 1, :open)
    :restart => {
      sale = Sale { vendor: sale.vendor, place: @begun, attempt: sale.attempt + 1 }
      @begun += 1
    }
  }
}
