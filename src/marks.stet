// The releases that each maintainer has marked for removal. A mark changes nothing in the catalog.
import time
import server/store
import ./catalog { Catalog }
import ./limits { Limits }
import ./names { ReleaseId }
import ./proposal { Proposal }
import ./refusal { Refusal }
import ./space { Space }
import ./weights

pub type Marks { by_maintainer: store.Table<Text, Set<ReleaseId>> = store.Table() }

pub Marks is store.Tables

pub fn Marks.new() -> Marks { Marks {} }

pub fn Marks.of(self, maintainer: Str) -> Set<ReleaseId> {
  @by_maintainer.get(maintainer) else Set()
}

pub fn Marks.weight(self) -> Int {
  @by_maintainer.all().map(row => row.read(marked => weights.of_set(marked))).sum()
}

pub fn Marks.add(
  edit self,
  maintainer: Str,
  ids: [ReleaseId],
  catalog: Catalog,
  today: time.Date,
  limits: Limits,
) {
  catalog.check_removable(ids, today)

  var marked = @of(maintainer)
  if ids.all(id => marked.has(id)) { return }  // They may be past the limits already.

  marked.extend(ids)
  limits.check_one_pruning(catalog.bulk(marked.keys()))
  @by_maintainer.put(maintainer, marked)
}

// Adds a proposal to the maintainer's marks, and returns the space that they'd all free. It was
// worked out before this change began, so nothing about it is taken on trust.
pub fn Marks.adopt(
  edit self,
  maintainer: Str,
  proposal: Proposal,
  catalog: Catalog,
  today: time.Date,
  limits: Limits,
) -> Space {
  // It adds the proposed releases and no others, and leaves no protected one marked.
  claim if succeeds {
    every id: ReleaseId {
      @of(maintainer).has(id) == ((old self).of(maintainer).has(id) or proposal.releases.has(id))
    }
  }

  claim if succeeds {
    every id in @of(maintainer) { catalog.may_go(id, today) }
  }

  claim if succeeds { proposal.revision == catalog.revision }

  marked = @of(maintainer)
  if proposal.revision != catalog.revision or proposal.marked != marked {
    fail Refusal.proposal_outdated
  }

  if proposal.finding is :over_limit(refusal) { fail refusal }

  @add(maintainer, marked.keys() + proposal.releases, catalog, today, limits)
  measured = space.measure(catalog, @of(maintainer))
  if proposal.finding is :enough(target) and measured.freed.bytes < target {
    fail Refusal.proposal_outdated
  }

  measured
}

// Fails unless they're all marked, so that a mistyped version can't pass for a release that's safe.
pub fn Marks.remove(edit self, maintainer: Str, ids: [ReleaseId]) {
  var marked = @of(maintainer)
  if ids.first_where(id => not marked.has(id)) is some(id) { fail Refusal.not_marked(id) }

  for id in ids { marked.swap_remove(id) }
  @by_maintainer.put(maintainer, marked)
}

pub fn Marks.clear(edit self, maintainer: Str) { @by_maintainer.remove(maintainer) }

// Takes these releases out of everyone's marks, since only a listed release can be marked.
pub fn Marks.forget(edit self, retired: Set<ReleaseId>) {
  for (maintainer, marked) in @by_maintainer.all().to_list() {
    if marked.has_any(retired) { @by_maintainer.put(maintainer, marked.difference(retired)) }
  }
}
