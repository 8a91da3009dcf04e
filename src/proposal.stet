// Chooses releases to free a target amount of space. This only proposes: `Marks.adopt` checks the
// answer against the policies and the target before anything is marked.
import time
import ./catalog { Catalog }
import ./names { FilePath, ReleaseId }
import ./refusal { Refusal }

// With those that were `marked`, these releases should free at least `target` bytes, while the
// catalog is at this revision.
pub data Proposal { releases: List<ReleaseId>, target: Int, marked: Set<ReleaseId>, revision: Int }

// Takes the oldest releases that may go until the target is met, and then spares each one that the
// target can do without, newest first. It fails only if a mark has become protected, or if taking
// them all wouldn't be enough.
//
// Choosing by each release's own bytes wouldn't do, since a file that several old releases share is
// freed by none of them alone.
pub fn propose(
  catalog: Catalog,
  marked: Set<ReleaseId>,
  target: Int,
  today: time.Date,
) -> Proposal {
  catalog.check_removable(marked.keys(), today)

  listed = catalog.listed_oldest_first()
  var tally = Tally {}
  for id in marked { tally.remove(catalog, id) }

  protections = catalog.protections(listed, today)
  var taken = List<ReleaseId>()
  for at, id in listed {
    if tally.freed >= target { break }
    if marked.has(id) or protections[at] is not none { continue }
    tally.remove(catalog, id)
    taken.push(id)
  }

  if tally.freed < target { fail Refusal.out_of_reach(tally.freed) }

  // Sparing a release never frees more, so one that's needed now is still needed at the end.
  var releases = List<ReleaseId>()
  for id in reverse taken {
    tally.put_back(catalog, id)
    if tally.freed >= target { continue }
    tally.remove(catalog, id)
    releases.push(id)
  }

  Proposal { releases, target, marked, revision: catalog.revision }
}

// The bytes that would be freed if the `gone` releases were removed.
type Tally {
  gone: Set<ReleaseId> = Set(),
  freed: Int = 0,
  users: Map<FilePath, Int> = Map(),  // how many releases would still use a widely shared file
}

fn Tally.remove(edit self, catalog: Catalog, id: ReleaseId) {
  @gone.add(id)
  for path in catalog.paths(id) {
    if edit @users.get(path) is some(users) { users -= 1 }
    if not @is_used(catalog, path) { @freed += catalog.size(path) }
  }
}

fn Tally.put_back(edit self, catalog: Catalog, id: ReleaseId) {
  for path in catalog.paths(id) {
    if not @is_used(catalog, path) { @freed -= catalog.size(path) }
    if edit @users.get(path) is some(users) { users += 1 }
  }

  @gone.swap_remove(id)
}

fn Tally.is_used(edit self, catalog: Catalog, path: FilePath) -> Bool {
  if @users.get(path) is some(users) { return users > 0 }
  if not catalog.is_widely_shared(path) { return catalog.is_listed_outside(path, @gone) }

  users = catalog.count_listed_outside(path, @gone)
  @users[path] = users
  users > 0
}
