// The stored data, and the rules that every change to it has to follow.
import time
import server/saved_state
import server/store
import ./catalog { Catalog }
import ./marks { Marks }
import ./prunings { Prunings }
import ./safeguards

pub type State {
  pub catalog: Catalog = Catalog(),
  pub marks: Marks = Marks(),
  pub prunings: Prunings = Prunings(),
}

pub State is store.Tables

pub const database = saved_state.Database<State>.new()

pub fn State.new() -> State { State {} }

// What's true of every state that the server can reach.
pub spec fn State.is_valid(self) -> Bool {
  @catalog.is_safe() and @catalog.is_whole() and @prunings.agree_with(@catalog)
}

pub proof fn new_state_is_valid() { claim State {}.is_valid() }

pub State is saved_state.Stored {
  // This runs after every change, and nothing is saved if a rule is broken.
  fn rules(before: State, after: State, edit tx: saved_state.Tx) {
    tx.guard_rule(
      "no file that a release needs is on a deletion list",
      safeguards.spares_needed_files(before.catalog, after.catalog),
    )
    tx.guard_rule(
      "a release keeps its manifest",
      safeguards.keeps_manifests(before.catalog, after.catalog),
    )
    tx.guard_rule(
      "a release is removed only after its grace period",
      safeguards.waits_out_grace(before.catalog, after.catalog, tx.now),
    )
    tx.guard_rule(
      "every change to the catalog raises its revision",
      safeguards.counts_every_change(before.catalog, after.catalog),
    )
    tx.guard_rule(
      "no protected release is retired",
      safeguards.honors_policies(before.catalog, after.catalog, time.date(tx.now)),
    )

    // These never run. They're proved of every command.
    if not tx.skips_proof {
      proved require after.catalog.follows(before.catalog)
      proved require if before.is_valid() { after.is_valid() }
    }
  }
}
