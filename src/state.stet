// The stored data, and the rules that every change to it has to follow.
import time
import server/saved_state
import server/store
import ./budget { Budget }
import ./catalog { Catalog }
import ./marks { Marks }
import ./names { FilePath, ReleaseId }
import ./prunings { Prunings }
import ./receipts { Receipts }
import ./safeguards

pub type State {
  pub catalog: Catalog = Catalog(),
  pub marks: Marks = Marks(),
  pub prunings: Prunings = Prunings(),

  // These two aren't saved.
  pub budget: Budget = Budget(),
  pub receipts: Receipts = Receipts(),
}

pub State is store.Tables

pub const database = saved_state.Database<State>.new()

pub fn State.new() -> State { State {} }

// What's true of every state that the server can reach.
pub spec fn State.is_valid(self) -> Bool {
  @catalog.is_safe() and @catalog.is_whole() and @prunings.agree_with(@catalog)
}

pub proof fn new_state_is_valid() { claim State {}.is_valid() }

// What a change at the time `now` may do to a release. A listed one can't vanish. A retired one
// keeps its due time, until its own pruning is called off, or is collected once that time has come.
pub spec fn State.keeps_releases(self, was: State, now: Moment) -> Bool {
  every id: ReleaseId {
    if was.catalog.retirement(id) is some(retirement) {
      match @prunings.stage(retirement.pruning) {
        some(:pending) => @catalog.retirement(id) == retirement
        some(:restored) => @catalog.lists(id)
        some(:collected) => @catalog.releases.row(id) is none and retirement.due <= now
        some(:done) | none => false
      }
    } else {
      if was.catalog.lists(id) { @catalog.releases.row(id) is not none }
    }
  }
}

// What it may do to the deletion lists. A file goes on one only from a release that the same
// pruning retired, and that's due. It then stays there until the list is done. No file loses its
// last release without going on one.
pub spec fn State.keeps_lists(self, was: State, now: Moment) -> Bool {
  every path: FilePath {
    match (was.catalog.deletions.row(path), @catalog.deletions.row(path)) {
      (none, none) => if any id: ReleaseId { was.catalog.needs(id, path) } {
        any id: ReleaseId { @catalog.needs(id, path) }
      }
      (none, some(deletion)) => was.catalog.sizes.row(path) == deletion.size and any id: ReleaseId {
        was.catalog.needs(id, path)
          and was.catalog.retirement(id) is some(retirement)
          and retirement.pruning == deletion.pruning
          and retirement.due <= now
      }
      (some(earlier), some(deletion)) => deletion == earlier
      (some(earlier), none) => @prunings.stage(earlier.pruning) == :done
    }
  }
}

// A release stops being listed only if its policy let it go, and leaves enough newer ones behind.
pub spec fn State.keeps_protected(self, was: State, today: time.Date) -> Bool {
  every id: ReleaseId {
    if was.catalog.lists(id) and not @catalog.lists(id) {
      was.catalog.may_go(id, today) and @catalog.has_enough_newer(id)
    }
  }
}

// A release leaves the catalog only if its policy, as it stands now, would still let it go. Its
// project has enough newer ones without counting any that are retired.
pub spec fn State.removes_no_protected(self, was: State, today: time.Date) -> Bool {
  every id: ReleaseId {
    if was.catalog.releases.row(id) is not none and @catalog.releases.row(id) is none {
      was.catalog.may_go_if_restored(id, today) and was.catalog.has_enough_newer(id)
    }
  }
}

pub State is saved_state.Stored {
  // This runs after every change, and nothing is saved if a rule is broken.
  fn rules(before: State, after: State, edit tx: saved_state.Tx) {
    tx.guard_rule(
      "no file that a release needs is on a deletion list",
      safeguards.spares_needed_files(before.catalog, after.catalog),
    )
    tx.guard_rule(
      "a release keeps its files",
      safeguards.keeps_file_lists(before.catalog, after.catalog),
    )
    tx.guard_rule(
      "a release is removed only after its grace period",
      safeguards.waits_out_grace(before.catalog, after.catalog, tx.now),
    )
    tx.guard_rule(
      "every change to the catalog raises its revision",
      safeguards.counts_every_change(before.catalog, after.catalog),
    )
    tx.guard_rule(
      "no protected release is retired or removed",
      safeguards.honors_policies(before.catalog, after.catalog, time.date(tx.now)),
    )

    // These never run. They're proved of every command.
    if not tx.skips_proof {
      proved require after.catalog.follows(before.catalog)
      proved require if before.is_valid() { after.is_valid() }
      proved require if before.is_valid() { after.keeps_releases(before, tx.now) }
      proved require if before.is_valid() { after.keeps_lists(before, tx.now) }
      proved require if before.is_valid() { after.keeps_protected(before, time.date(tx.now)) }
      proved require if before.is_valid() { after.removes_no_protected(before, time.date(tx.now)) }
    }
  }
}
