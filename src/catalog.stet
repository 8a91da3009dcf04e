// What the mirror holds. Other modules can read the catalog's tables, but can't write them. This
// file has the tables, with the simple reads and edits. Each larger job is a part in catalog/.
import time
import server/store
import ./file_lists { FileLists }
import ./limits { Limits }
import ./names { FilePath, FileSize, Name, PruningNumber, ReleaseId, each_once }
import ./refusal { Refusal }
import ./retention { KeepNewest, Newest, Policy, Protection }
import ./weights { Bulk }

part catalog/rules, catalog/retention_rule
part catalog/publishing, catalog/protection, catalog/removal, catalog/files

// A release that isn't in the catalog yet.
pub data NewRelease { id: ReleaseId, date: time.Date, files: Map<FilePath, FileSize> }

// A release is listed until a pruning retires it. It then keeps its files until `due` at least.
pub data Release {
  date: time.Date,
  file_count: Size,
  is_pinned: Bool = false,
  retirement: Retirement? = none,
}

pub data Retirement { pruning: PruningNumber, due: Moment }

pub data ReleaseIndexes { listed: store.Index<(Name, time.Date)> }

pub ReleaseIndexes is store.Indexes<ReleaseId, Release> {
  fn add_keys(edit self, id: ReleaseId, release: Release) {
    if release.retirement is none { @listed.add((id.project, release.date)) }
  }
}

// A file that no release uses any more, and that someone may be deleting at this moment.
pub data Deletion { pruning: PruningNumber, size: FileSize }

pub data DeletionIndexes { pruning: store.Index<PruningNumber> }

pub DeletionIndexes is store.Indexes<FilePath, Deletion> {
  fn add_keys(edit self, _path: FilePath, deletion: Deletion) { @pruning.add(deletion.pruning) }
}

pub type Catalog {
  // This goes up with every change to the projects or the releases.
  pub readonly revision: Int = 0,
  pub readonly projects: store.Table<Name, Policy> = store.Table(),
  pub readonly releases: store.Table<ReleaseId, Release, store.InMemory, ReleaseIndexes> =
    store.Table(),
  pub readonly file_lists: FileLists = FileLists(),

  // A file has one row here, however many releases use it.
  pub readonly sizes: store.Table<FilePath, FileSize> = store.Table(),

  // A file moves here from `sizes`, and stays until its deletion list is done.
  pub readonly deletions: store.Table<FilePath, Deletion, store.InMemory, DeletionIndexes> =
    store.Table(),

  // The number of paths in all the releases. With `max_file_size`, its limit keeps every total of
  // their sizes within an Int.
  pub readonly entries: Int = 0,
}

// The file lists' tables are saved under the names that they had as the catalog's own.
pub Catalog is store.Tables { file_lists as store.flat }

pub fn Catalog.new() -> Catalog { Catalog {} }

// ## Projects

pub fn Catalog.policy(self, project: Name) -> Policy {
  @projects.get(project) else fail Refusal.no_project(project)
}

pub fn Catalog.add_project(edit self, name: Name, policy: Policy) {
  claim if succeeds { @follows(old self) }

  if @projects.has(name) { fail Refusal.project_exists(name) }
  limits.check_project_count(@projects.size() + 1)
  @projects.insert(name, policy)
  @revision += 1
}

pub fn Catalog.set_policy(edit self, project: Name, policy: Policy) {
  claim if succeeds { @follows(old self) }

  if @policy(project) == policy { return }
  @projects.put(project, policy)
  @revision += 1
}

// ## Releases

pub fn Catalog.release(self, id: ReleaseId) -> Release {
  @releases.get(id) else fail Refusal.no_release(id)
}

pub fn Catalog.listed_release(self, id: ReleaseId) -> Release {
  release = @release(id)
  if release.retirement is some(retirement) { fail Refusal.retired(id, retirement.pruning) }
  release
}

pub fn Catalog.is_listed(self, id: ReleaseId) -> Bool {
  @releases.get(id) is some(release) and release.retirement is none
}

pub fn Catalog.count_listed(self, project: Name) -> Size {
  @releases.all_by(it => it.listed).under(project).count()
}

// Returns the project's listed releases.
pub fn Catalog.newest_first(self, project: Name) -> List<ReleaseId> {
  @releases.all_by(it => it.listed).under(project).reversed().keys()
}

// Returns the listed releases of all projects.
fn Catalog.listed_oldest_first(self) -> List<ReleaseId> {
  claim every id: ReleaseId { result.has(id) == @lists(id) }

  var listed = @releases.all_by(it => it.listed).to_list()
  listed.sort_by(((_, release)) => release.date)
  listed.map(((id, _)) => id)
}

pub fn Catalog.set_pinned(edit self, id: ReleaseId, is_pinned: Bool) {
  claim if succeeds { @follows(old self) }
  claim if succeeds { @has_same_prunings(old self) }

  release = @listed_release(id)
  if release.is_pinned == is_pinned { return }
  @releases.put(id, Release { ..release, is_pinned })
  @revision += 1
}
