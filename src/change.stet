// The steps of one change to the saved data. The server and the tests' Desk both take them here.
import server/saved_state
import ./budget
import ./commands
import ./limits { Limits }
import ./protocol { Command }
import ./receipts { Ticket }
import ./state { State }

// Edits a draft of the state, which has to be discarded if this fails, and returns the reply.
pub fn apply(
  edit state: State,
  edit tx: saved_state.Tx,
  maintainer: Str,
  command: Command,
  ticket: Ticket,
  grace: Duration,
  limits: Limits,
) -> Text {
  // A mirror that's short of room is when pruning is needed most.
  if not command.adds_to_catalog() { tx.allow_when_full() }

  outcome = commands.run(edit state, maintainer, command, tx.now, grace, limits)
  if not outcome.is_redundant_attach {
    budget.charge(edit state, maintainer, command, limits.memory)
  }

  state.receipts.add(ticket)
  take outcome.reply
}
