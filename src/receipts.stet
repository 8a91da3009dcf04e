// Remembers the latest changes, so that a request that was stopped while it was saving can find
// out whether it had been saved. The runtime only says that it may have been.
import server/store

// Names one request. The time comes first, so that the oldest are the ones that are forgotten.
pub type Ticket = (Moment, Int)

pub fn new_ticket() -> Ticket { (Clock.now(), Random.below(1 << 62)) }

const kept = 1_000

pub type Receipts { tickets: store.Table<Ticket, Bool, store.Unsaved> = store.Table() }

pub Receipts is store.Tables

pub fn Receipts.new() -> Receipts { Receipts {} }

pub fn Receipts.add(edit self, ticket: Ticket) {
  @tickets.put(ticket, true)
  if @tickets.size() > kept { _ = @tickets.remove_range(:all, 1) }
}

// It's false only if the ticket was never added.
pub fn Receipts.may_have(self, ticket: Ticket) -> Bool {
  @tickets.has(ticket) or (@tickets.size() == kept and @tickets.all().before(ticket).count() == 0)
}

test "a ticket that was added is never denied, and a recent one that wasn't is" (step: u8) {
  var receipts = Receipts()
  tickets = List.filled_by(kept + 20, at => (Moment.from_ms(at * Int(step) % 1_021), at))
  for ticket in tickets { receipts.add(ticket) }

  expect tickets.all(ticket => receipts.may_have(ticket))
  expect not receipts.may_have((Moment.from_ms(1_021), 0))
}
