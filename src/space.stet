// How much space removing some releases would free.
import ./catalog { Catalog }
import ./memo { Memo }
import ./names { FilePath, FileSize, ReleaseId, each_once }

// The number and the bytes of some files. Only proofs know which files they are, since a server may
// have no room for a copy of their paths.
pub type Total {
  pub readonly count: Int = 0,
  pub readonly bytes: i128 = 0,  // Nothing limits the files that are waiting to be deleted.
  pub readonly files: ProofOnly<SpecMap<FilePath, FileSize>> = proof_only(SpecMap()),
}
  claim @count == @files.size()
  claim @bytes == @files.entry_list().sum(file => file.value)

pub fn Total.new() -> Total { Total {} }

pub fn Total.add(edit self, path: FilePath, size: FileSize) {
  proved require not @files.has(path)
  claim identical(@files, (old @files).with_entry(path, size))

  @count += 1
  @bytes += size
  @files = proof_only(@files.with_entry(path, size))
}

pub spec fn Total.gained(self, was: Total, is_added: Bool, path: FilePath, size: FileSize) -> Bool {
  identical(@files, if is_added { was.files.with_entry(path, size) } else { was.files })
}

// The files of some chosen releases, each once.
pub data Space {
  freed: Total = Total {},   // those that no other listed release uses
  shared: Total = Total {},  // those that have to stay
}

// Whether the file is counted as it should be, if `is_chosen` says that a chosen release uses it.
// It's then freed unless another listed release uses it too, and it counts at its own size.
spec fn Space.accounts_for(
  self,
  path: FilePath,
  is_chosen: Bool,
  catalog: Catalog,
  chosen: Set<ReleaseId>,
) -> Bool {
  has_to_stay = any id: ReleaseId {
    catalog.needs(id, path) and catalog.lists(id) and not chosen.has(id)
  }

  @freed.files.has(path) == (is_chosen and not has_to_stay)
    and @shared.files.has(path) == (is_chosen and has_to_stay)
    and (if @freed.files.get(path) is some(size) { catalog.sizes.row(path) == size })
    and (if @shared.files.get(path) is some(size) { catalog.sizes.row(path) == size })
}

// A file is counted with the first of the chosen releases that has it.
pub fn measure(catalog: Catalog, chosen: Set<ReleaseId>) -> Space {
  claim every path: FilePath {
    result.accounts_for(path, catalog.is_needed_by(path, chosen), catalog, chosen)
  }

  var space = Space {}, done = Set<ReleaseId>(), is_counted = Memo<Bool>()
  for id in chosen {
    invariant every other: ReleaseId {
      done.has(other) == (chosen.has(other) and not _rest.has(other))
    }

    invariant every path: FilePath {
      space.accounts_for(path, catalog.is_needed_by(path, done), catalog, chosen)
    }

    invariant every path, _ in is_counted.answers { catalog.is_needed_by(path, done) }

    // PUBLISH refuses a repeated path, but the proofs don't rely on that.
    paths = each_once(catalog.paths(id))
    for at, path in paths {
      invariant every other: FilePath {
        is_seen = catalog.is_needed_by(other, done) or paths[..at].has(other)
        space.accounts_for(other, is_seen, catalog, chosen)
          and (is_seen or not is_counted.answers.has(other))
      }

      if is_counted.recall(path) is not none { continue }
      users = catalog.count_users(path)
      if users > 1 and catalog.is_used_by(path, done) { continue }
      is_counted.remember(path, users, () => true)

      if users > 1 and catalog.is_listed_outside(path, chosen) {
        space.shared.add(path, catalog.size(path))
      } else {
        space.freed.add(path, catalog.size(path))
      }
    }

    done.add(id)
  }

  space
}

// A listed release's bytes: those in files that no other listed release uses, and the rest.
pub data Footprint { own: Int = 0, shared: Int = 0 }

// Returns the footprint that each of these listed releases has once some others are `gone`. Calling
// `measure` on each would search a widely shared file's users again and again, past any that are
// retired.
pub fn footprints(
  catalog: Catalog,
  ids: [ReleaseId],
  gone: Set<ReleaseId> = Set(),
) -> List<Footprint> {
  var found = List<Footprint>(), is_shared = Memo<Bool>(), chosen = copy gone
  for id in ids {
    chosen.add(id)
    var footprint = Footprint {}
    for path in catalog.paths(id) {
      if is_shared.recall(path) is not none or catalog.is_listed_outside(path, chosen) {
        is_shared.remember(path, catalog.count_users(path), () => true)
        footprint.shared += catalog.size(path)
      } else {
        footprint.own += catalog.size(path)
      }
    }

    chosen.swap_remove(id)
    found.push(footprint)
  }

  found
}

// Tries removing releases and putting them back, and keeps count of the bytes that would be freed.
pub type Trial {
  pub readonly freed: Int = 0,
  gone: Set<ReleaseId> = Set(),
  users_left: Memo<Int> = Memo(),  // how many listed releases would still use a file
}

pub fn Trial.new() -> Trial { Trial {} }

pub fn Trial.remove(edit self, catalog: Catalog, id: ReleaseId) {
  @gone.add(id)
  for path in catalog.paths(id) {
    if edit @users_left.recall(path) is some(left) { left -= 1 }
    if not @is_still_used(catalog, path) { @freed += catalog.size(path) }
  }
}

pub fn Trial.put_back(edit self, catalog: Catalog, id: ReleaseId) {
  for path in catalog.paths(id) {
    if not @is_still_used(catalog, path) { @freed -= catalog.size(path) }
    if edit @users_left.recall(path) is some(left) { left += 1 }
  }

  @gone.swap_remove(id)
}

// Takes a file of a release that's gone.
fn Trial.is_still_used(edit self, catalog: Catalog, path: FilePath) -> Bool {
  if @users_left.recall(path) is some(left) { return left > 0 }

  users = catalog.count_users(path)
  if users == 1 { return false }  // Only that release has it.

  @users_left.remember(path, users, () => catalog.count_listed_outside(path, @gone))
  match @users_left.recall(path) {
    some(left) => left > 0
    none => catalog.is_listed_outside(path, @gone)
  }
}
