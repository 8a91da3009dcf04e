// The weight of each thing that's stored, which is how many bytes of memory it's allowed for.
// Weights go by the catalog alone, so a restart can't change them as it does the memory in use.
//
// They're about twice what the rows take. The rest is for reads, for the rows that a change
// copies, and because the runtime gives requests only three quarters of the memory.
// test/shapes.py checks that they're enough.
import ./names { FilePath, ReleaseId }

pub const project = 1_500
pub const release = 4_500
pub const pruning = 500

// `name_bytes` is the size of its project's name and its version, which its rows repeat.
pub fn of_file(path: FilePath, name_bytes: Int) -> Int { 180 + 6 * (path.size + name_bytes) }

pub fn of_files(paths: [FilePath], id: ReleaseId) -> Int {
  paths.sum(path => of_file(path, id.project.size + id.version.size))
}

// This is for each release that's named in marks, a preview or a pruning.
pub fn of_mention(id: ReleaseId) -> Int { 150 + 2 * (id.project.size + id.version.size) }

pub fn of_set(ids: Set<ReleaseId>) -> Int {
  var weight = 0
  for id in ids { weight += of_mention(id) }
  weight
}
