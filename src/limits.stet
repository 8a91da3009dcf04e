// The limits on the catalog, on one release, on one pruning and on the uploads that are arriving.
// budget.stet has the rule on the weight of all that's stored.
import system
import ./refusal { Refusal }
import ./weights { Bulk }

// A maintainer's marks are retired in one change, and removed in another. These limits keep those
// short, since other writers wait for them, and small enough to be saved. An ATTACH can take marks
// past them, so PREVIEW checks them too. Only tests use other counts.
pub data Limits {
  releases: Size = 10_000,
  files: Size = 200_000,
  memory: Size = system.no_limit,  // the bytes that the server has, besides `own_memory`
}

// What the server takes with an empty catalog.
pub const own_memory = 8 << 20

// Takes STET_MEMORY, or else the machine's memory.
pub fn Limits.for_server(all_memory: Int) -> Limits {
  Limits { memory: max(all_memory - own_memory, 0) }
}

// ## The catalog

const max_projects = 100_000
const max_releases = 100_000
pub const max_entries = 2_000_000

// Each of these fails unless the catalog may have that many.
pub fn check_project_count(count: Int) {
  if count > max_projects { fail Refusal.over_limit(max_projects, "projects") }
}

pub fn check_release_count(count: Int) {
  if count > max_releases { fail Refusal.over_limit(max_releases, "releases") }
}

pub fn check_entry_count(count: Int) {
  if count > max_entries {
    fail Refusal.over_limit(max_entries, "files in all releases")
  }
}

// ## One release

const max_release_files = 100_000
const releases_in_memory = 7

pub fn Limits.check_one_release(self, release: Bulk) {
  if release.files > max_release_files {
    fail Refusal.over_limit(max_release_files, "files in a release")
  }

  max_weight = @memory / releases_in_memory
  if release.weight > max_weight {
    fail Refusal.over_limit(max_weight, "bytes of weight in a release")
  }
}

// ## One pruning

pub const prunings_in_memory = 24

// With this much, only the counts are limits.
const ample_memory = (8 << 30) - own_memory

// Returns why this much can't all be marked, or none if it can. A single release always fits,
// whatever it weighs.
pub fn Limits.why_not_one_pruning(self, marks: Bulk) -> Refusal? {
  claim if marks.releases <= min(@releases, 1) and marks.files <= @files { result is none }

  if marks.releases > @releases { return :over_limit(@releases, "marks") }
  if marks.files > @files { return :over_limit(@files, "files in the marked releases") }

  max_weight = @memory / prunings_in_memory
  if @memory < ample_memory and marks.releases > 1 and marks.weight > max_weight {
    return :over_limit(max_weight, "bytes of weight in the marked releases")
  }

  none
}

pub fn Limits.check_one_pruning(self, marks: Bulk) {
  if @why_not_one_pruning(marks) is some(refusal) { fail refusal }
}

// ## Uploads

// What all the unanswered uploads may weigh between them, which is more than one release may. A
// file takes only about a sixth of its weight until it's saved.
pub fn Limits.room_for_uploads(self) -> Int { @memory / 4 }
