// The stored data, and the rules that every change to it has to follow.
import time
import server/saved_state
import server/store
import ./catalog { Catalog }
import ./marks { Marks }
import ./prunings { Prunings }
import ./safeguards

pub type State {
  pub catalog: Catalog = Catalog(),
  pub marks: Marks = Marks(),
  pub prunings: Prunings = Prunings(),
}

pub State is store.Tables

pub const database = saved_state.Database<State>.new()

pub fn State.new() -> State { State {} }

pub proof fn new_state_is_safe() {
  claim State {}.catalog.is_safe() and State {}.catalog.is_whole()
}

pub State is saved_state.Stored {
  // This runs after every change, and nothing is saved if a rule is broken.
  fn rules(before: State, after: State, edit tx: saved_state.Tx) {
    tx.guard_rule(
      "no file that a release needs is on a deletion list",
      safeguards.spares_needed_files(before.catalog, after.catalog),
    )
    tx.guard_rule(
      "a release keeps its manifest",
      safeguards.keeps_manifests(before.catalog, after.catalog),
    )
    tx.guard_rule(
      "a release is removed only after its grace period",
      safeguards.waits_out_grace(before.catalog, after.catalog, tx.now),
    )
    tx.guard_rule(
      "every change to the catalog raises its revision",
      safeguards.counts_every_change(before.catalog, after.catalog),
    )
    tx.guard_rule(
      "no protected release is retired",
      safeguards.honors_policies(before.catalog, after.catalog, time.date(tx.now)),
    )

    // This one never runs. It's proved of every command.
    if not tx.skips_proof {
      proved require after.catalog.follows(before.catalog)
    }
  }
}
