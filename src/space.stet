// How much space removing some releases would free.
import ./catalog { Catalog }
import ./names { FilePath, FileSize, ReleaseId }

// The files of some chosen releases, each once.
pub data Space {
  freed: Map<FilePath, FileSize> = Map(),   // those that no other listed release uses
  shared: Map<FilePath, FileSize> = Map(),  // those that have to stay
}

pub fn Space.freed_bytes(self) -> Int {
  claim result == @freed.values().sum()

  total(@freed)
}

pub fn Space.shared_bytes(self) -> Int { total(@shared) }

fn total(files: Map<FilePath, FileSize>) -> Int {
  claim result == files.values().sum()

  var bytes = 0
  for _, size in files { bytes += size }
  bytes
}

pub fn measure(catalog: Catalog, chosen: Set<ReleaseId>) -> Space {
  // A file is freed exactly when a chosen release uses it, and no other listed release does.
  claim every path: FilePath {
    is_chosen = any id in chosen { catalog.needs(id, path) }
    has_to_stay = any id: ReleaseId {
      catalog.needs(id, path) and catalog.lists(id) and not chosen.has(id)
    }

    result.freed.has(path) == (is_chosen and not has_to_stay)
      and result.shared.has(path) == (is_chosen and has_to_stay)
  }

  // It counts once, at its own size.
  claim every path, size in result.freed { catalog.sizes.row(path) == size }
  claim every path, size in result.shared { catalog.sizes.row(path) == size }

  var space = Space {}
  for path in files_of(catalog, chosen) {
    if catalog.is_listed_outside(path, chosen) {
      space.shared[path] = catalog.size(path)
    } else {
      space.freed[path] = catalog.size(path)
    }
  }

  space
}

// A listed release's bytes: those in files that no other listed release uses, and the rest.
pub data Footprint { own: Int = 0, shared: Int = 0 }

// Returns the footprint that each of these listed releases has once some others are `gone`. Calling
// `measure` on each would search a widely shared file's users again and again, past any that are
// retired.
pub fn footprints(
  catalog: Catalog,
  ids: [ReleaseId],
  gone: Set<ReleaseId> = Set(),
) -> List<Footprint> {
  var found = List<Footprint>(), shared = Set<FilePath>(), chosen = copy gone
  for id in ids {
    chosen.add(id)
    var footprint = Footprint {}
    for path in catalog.paths(id) {
      if shared.has(path) or catalog.is_listed_outside(path, chosen) {
        if catalog.is_widely_shared(path) { shared.add(path) }
        footprint.shared += catalog.size(path)
      } else {
        footprint.own += catalog.size(path)
      }
    }

    chosen.swap_remove(id)
    found.push(footprint)
  }

  found
}

fn files_of(catalog: Catalog, chosen: Set<ReleaseId>) -> Set<FilePath> {
  claim every path: FilePath {
    result.has(path) == any id in chosen { catalog.needs(id, path) }
  }

  var paths = Set<FilePath>()
  for id in chosen { paths.extend(catalog.paths(id)) }
  paths
}
