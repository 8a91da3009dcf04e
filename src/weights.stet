// The weight of each thing that's stored, which is how many bytes of memory it's allowed for.
// Weights go by the catalog alone, so a restart can't change them as it does the memory in use.
//
// They're about twice what the rows take. The rest is for reads, for the rows that a change
// copies, and because the runtime gives requests only three quarters of the memory.
// test/memory_shapes.py checks that they're enough.
import ./names { FilePath, ReleaseId }

pub const project = 1_500
pub const release = 4_500
pub const pruning = 500

// `name_bytes` is the size of its project's name and its version, which its rows repeat.
pub fn of_file(path: FilePath, name_bytes: Int) -> Int { 180 + 6 * (path.size + name_bytes) }

pub fn of_files(paths: [FilePath], id: ReleaseId) -> Int {
  paths.sum(path => of_file(path, id.project.size + id.version.size))
}

// A file on a deletion list is in no release, so its rows have no names to repeat.
pub fn of_deletion(path: FilePath) -> Int { of_file(path, name_bytes: 0) }

// This is for each release that's named in marks, a preview or a pruning.
pub fn of_mention(id: ReleaseId) -> Int { 150 + 2 * (id.project.size + id.version.size) }

pub fn of_set(ids: Set<ReleaseId>) -> Int {
  var weight = 0
  for id in ids { weight += of_mention(id) }
  weight
}

// How much there is of some releases, in each of the measures that have a limit. A shared file
// counts once for each release that has it.
pub data Bulk { releases: Int = 0, files: Int = 0, weight: Int = 0 }

pub const empty_release = Bulk { releases: 1, weight: release }

pub fn Bulk.of_file(path: FilePath, name_bytes: Int) -> Bulk {
  Bulk { files: 1, weight: of_file(path, name_bytes) }
}

pub fn Bulk.of_files(paths: [FilePath], id: ReleaseId) -> Bulk {
  Bulk { files: paths.size, weight: of_files(paths, id) }
}

pub fn Bulk.plus(self, more: Bulk) -> Bulk {
  Bulk {
    releases: @releases + more.releases,
    files: @files + more.files,
    weight: @weight + more.weight,
  }
}
