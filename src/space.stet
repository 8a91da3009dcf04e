// How much space removing some releases would free.
import ./catalog { Catalog }
import ./names { FilePath, FileSize, ReleaseId }

// The files of some chosen releases, each once.
pub data Space {
  freed: Map<FilePath, FileSize> = Map(),   // those that no other listed release uses
  shared: Map<FilePath, FileSize> = Map(),  // those that have to stay
}

pub fn Space.freed_bytes(self) -> Int { total(@freed) }

pub fn Space.shared_bytes(self) -> Int { total(@shared) }

pub fn total(files: Map<FilePath, FileSize>) -> Int {
  var bytes = 0
  for _, size in files { bytes += size }
  bytes
}

pub fn measure(catalog: Catalog, chosen: Set<ReleaseId>) -> Space {
  var space = Space {}
  for path in files_of(catalog, chosen) {
    if catalog.is_listed_outside(path, chosen) {
      space.shared[path] = catalog.size(path)
    } else {
      space.freed[path] = catalog.size(path)
    }
  }

  space
}

fn files_of(catalog: Catalog, chosen: Set<ReleaseId>) -> Set<FilePath> {
  var paths = Set<FilePath>()
  for id in chosen { paths.extend(catalog.paths(id)) }
  paths
}
