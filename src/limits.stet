// The limits on one release, and on one pruning.
import system
import ./catalog { Catalog }
import ./names { ReleaseId }
import ./refusal { Refusal }

// A maintainer's marks are retired in one change, and removed in another. These limits keep those
// short, since other writers wait for them, and small enough to be saved. An ATTACH can take marks
// past them, so PREVIEW checks them too. Only tests use other counts.
pub data Limits {
  releases: Size = 10_000,
  files: Size = 200_000,
  memory: Size = system.no_limit,  // the bytes that the server has, besides `own_memory`
}

// What the server takes with an empty catalog.
pub const own_memory = 8 << 20

// Takes STET_MEMORY, or else the machine's memory.
pub fn Limits.for_server(all_memory: Int) -> Limits {
  Limits { memory: max(all_memory - own_memory, 0) }
}

// These limit weight, as shares of the memory. With ample memory, only the counts are limits.
pub const prunings_in_memory = 24
const releases_in_memory = 7
const ample_memory = (8 << 30) - own_memory

const max_release_files = 100_000

// Returns why this many releases, with this many files and this weight, can't all be marked, or
// none if they can. A single release always fits, whatever it weighs.
pub fn Limits.refusal(self, releases: Int, files: Int, weight: Int) -> Refusal? {
  claim if releases <= min(@releases, 1) and files <= @files { result is none }

  if releases > @releases { return :over_limit(@releases, "marks") }
  if files > @files { return :over_limit(@files, "files in the marked releases") }

  max_weight = @memory / prunings_in_memory
  if @memory < ample_memory and releases > 1 and weight > max_weight {
    return :over_limit(max_weight, "bytes of weight in the marked releases")
  }

  none
}

pub fn Limits.check(self, catalog: Catalog, marked: Set<ReleaseId>) {
  if @refusal_of(catalog, marked.keys()) is some(refusal) { fail refusal }
}

pub fn Limits.refusal_of(self, catalog: Catalog, ids: [ReleaseId]) -> Refusal? {
  @refusal(ids.size, catalog.count_files(ids), catalog.weigh_all(ids))
}

// Fails unless one release may have this many files, and this weight.
pub fn Limits.check_release(self, files: Int, weight: Int) {
  if files > max_release_files {
    fail Refusal.over_limit(max_release_files, "files in a release")
  }

  max_weight = @memory / releases_in_memory
  if weight > max_weight {
    fail Refusal.over_limit(max_weight, "bytes of weight in a release")
  }
}
