// Finds which releases the policies protect, and which prunings they block.
part of catalog

// Returns why each of these listed releases has to stay, or none for one that may go. It takes them
// together, so that each project's newest releases are only looked up once.
pub fn Catalog.protections(self, ids: [ReleaseId], today: time.Date) -> List<Protection?> {
  claim succeeds == every id in ids { @lists(id) and @projects.row(id.project) is not none }
  claim if succeeds {
    result.size == ids.size and every at, id in ids { (result[at] is none) == @may_go(id, today) }
  }

  var known = Map<Name, Newest>(), found = List<Protection?>()
  for done, id in ids {
    invariant every project, newest in known {
      @projects.row(project) is some(policy) and @has_newest(project, policy.newest, newest)
    }

    invariant found.size == done
    invariant every at in 0..done { (found[at] is none) == @may_go(ids[at], today) }

    release = @listed_release(id)
    policy = @policy(id.project)
    newest = known.get_or_insert_by(id.project, () => @newest(id.project, policy.newest))
    age = time.days_between(release.date, today)
    found.push(policy.protection(release.is_pinned, newest.includes(release.date), age))
  }

  found
}

pub fn Catalog.check_removable(self, ids: [ReleaseId], today: time.Date) {
  claim succeeds == every id in ids { @may_go(id, today) }

  for at, protection in @protections(ids, today) {
    if protection is some(reason) { fail Refusal.protected(ids[at], reason) }
  }
}

// Returns the releases of all projects that may go.
pub fn Catalog.removable_oldest_first(self, today: time.Date) -> List<ReleaseId> {
  claim if succeeds {
    every id: ReleaseId { result.has(id) == @may_go(id, today) }
  }

  listed = @listed_oldest_first()
  protections = @protections(listed, today)
  var removable = List<ReleaseId>()
  spec all = listed
  for at, id in take listed {
    invariant every other: ReleaseId {
      removable.has(other) == (all[..at].has(other) and @may_go(other, today))
    }

    if protections[at] is none { removable.push(id) }
  }

  removable
}

// Whether these are all the releases that the pruning has retired, and no others.
pub spec fn Catalog.are_retired_by(self, ids: [ReleaseId], pruning: PruningNumber) -> Bool {
  every id: ReleaseId { ids.has(id) == @is_retired_by(id, pruning) }
}

// Given all of a pruning's releases, fails if a policy would protect one were they listed again.
pub fn Catalog.check_not_blocked(self, ids: [ReleaseId], today: time.Date) {
  claim every pruning: PruningNumber {
    if @are_retired_by(ids, pruning) {
      succeeds == every id in ids { @may_go_if_restored(id, today) }
    }
  }

  claim if succeeds {
    every id in ids { @has_enough_newer(id) }
  }

  restored = @if_restored(ids)
  prove every pruning: PruningNumber {
    every id in ids {
      if @are_retired_by(ids, pruning) {
        restored.may_go(id, today) == @may_go_if_restored(id, today)
      }
    }
  } by {
    if @releases.row(id) is some(release) {
      listed = restored.newer(id.project, release.date)
      supposed = @newer_if_restored(pruning, id.project, release.date)
      pigeonhole(listed, each => each, supposed)
      pigeonhole(supposed, each => each, listed)
    }
  }

  restored.check_removable(ids, today)
  prove every id in ids { @has_enough_newer(id) } by {
    keeps_enough_newer(restored, self, ids, id, today)
  }
}

fn Catalog.if_restored(self, ids: [ReleaseId]) -> Catalog {
  var restored = copy self
  restored.restore(ids)
  restored
}

// Returns the pending prunings that a release of this project blocks, lowest first.
//
// Nothing has to be restored to find them. If the policy would protect any of a pruning's releases,
// it would protect the latest, whose newer releases are all listed already. Those are counted and
// not fetched, so that a policy can be tightened however little memory is left.
pub fn Catalog.prunings_blocked_by(self, project: Name, today: time.Date) -> List<PruningNumber> {
  policy = @policy(project)
  var blocked = Set<PruningNumber>()
  for row in @releases.all().from(ReleaseId { project, version: names.lowest_name }) {
    if row.key().project != project { break }

    release = row.value()
    retirement = release.retirement else continue
    newer = @releases.all_by(it => it.listed).under(project).after((project, release.date)).count()
    age = time.days_between(release.date, today)
    if policy.protection(release.is_pinned, newer < policy.newest, age) is not none {
      blocked.add(retirement.pruning)
    }
  }

  blocked.keys().sorted()
}

// Whether `newest` includes just the dates that fewer than `count` listed releases come after.
spec fn Catalog.has_newest(self, project: Name, count: Int, newest: Newest) -> Bool {
  every date: time.Date {
    newest.includes(date) == (@newer(project, date).size < count)
  }
}

fn Catalog.newest(self, project: Name, count: KeepNewest) -> Newest fails nothing {
  claim @has_newest(project, count, result)

  if count == 0 { return :no_release }
  ids = @newest_ids(project, count)

  // The store's own claims don't say this, and the proof needs it.
  if Set.of(ids).size != ids.size { panic("the index has each listed release once") }

  if ids.size < count {
    prove every date: time.Date { @newer(project, date).size <= ids.size } by {
      pigeonhole(@newer(project, date), id => id, ids)
    }

    return :every_release
  }

  last = @releases.get(ids[count - 1]) else panic("a release in the index is in the table")
  prove every date: time.Date {
    if date < last.date { @newer(project, date).size >= count }
  } by {
    pigeonhole(ids, id => id, @newer(project, date))
  }

  prove every date: time.Date {
    if date >= last.date { @newer(project, date).size < count }
  } by {
    pigeonhole(@newer(project, date), id => id, ids[..count - 1])
  }

  :since(last.date)
}

// Returns the project's `count` newest listed releases, or all of them if it has fewer.
fn Catalog.newest_ids(self, project: Name, count: KeepNewest) -> List<ReleaseId> {
  claim result.size <= count
  claim every id in result { id.project == project and @lists(id) }
  claim every id: ReleaseId {
    if id.project == project and @lists(id) and result.size < count { result.has(id) }
  }

  // They're in order, and none that's left out is newer than one of them.
  claim if result.last() is some(last) and @releases.row(last) is some(earliest) {
    every id in result {
      @releases.row(id) is some(release) and release.date >= earliest.date
    }
  }

  claim every id: ReleaseId {
    if id.project == project
        and @releases.row(id) is some(left)
        and left.retirement is none
        and not result.has(id) {
      every kept in result {
        @releases.row(kept) is some(release) and release.date >= left.date
      }
    }
  }

  @releases.all_by(it => it.listed).under(project).reversed().limit(count).keys()
}
