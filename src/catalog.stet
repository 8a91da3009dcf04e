// What the mirror holds. Other modules can read the catalog's tables, but can't write them.
import time
import server/store
import ./file_lists { FileLists }
import ./limits { Limits }
import ./names { FilePath, FileSize, Name, PruningNumber, ReleaseId, each_once }
import ./refusal { Refusal }
import ./retention { KeepNewest, Newest, Policy, Protection }
import ./weights

const max_projects = 100_000
const max_releases = 100_000
const max_entries = 2_000_000

// A file that more releases use than this is widely shared.
pub const few_users = 8

// A release that isn't in the catalog yet.
pub data NewRelease { id: ReleaseId, date: time.Date, files: Map<FilePath, FileSize> }

// A release is listed until a pruning retires it. It then keeps its files until `due` at least.
pub data Release {
  date: time.Date,
  file_count: Size,
  is_pinned: Bool = false,
  retirement: Retirement? = none,
}

pub data Retirement { pruning: PruningNumber, due: Moment }

pub data ReleaseIndexes { listed: store.Index<(Name, time.Date)> }

pub ReleaseIndexes is store.Indexes<ReleaseId, Release> {
  fn add_keys(edit self, id: ReleaseId, release: Release) {
    if release.retirement is none { @listed.add((id.project, release.date)) }
  }
}

// A file that no release uses any more, and that someone may be deleting at this moment.
pub data Deletion { pruning: PruningNumber, size: FileSize }

pub data DeletionIndexes { pruning: store.Index<PruningNumber> }

pub DeletionIndexes is store.Indexes<FilePath, Deletion> {
  fn add_keys(edit self, _path: FilePath, deletion: Deletion) { @pruning.add(deletion.pruning) }
}

pub type Catalog {
  // This goes up with every change to the projects or the releases.
  pub readonly revision: Int = 0,
  pub readonly projects: store.Table<Name, Policy> = store.Table(),
  pub readonly releases: store.Table<ReleaseId, Release, store.InMemory, ReleaseIndexes> =
    store.Table(),
  pub readonly file_lists: FileLists = FileLists(),

  // A file has one row here, however many releases use it.
  pub readonly sizes: store.Table<FilePath, FileSize> = store.Table(),

  // A file moves here from `sizes`, and stays until its deletion list is done.
  pub readonly deletions: store.Table<FilePath, Deletion, store.InMemory, DeletionIndexes> =
    store.Table(),

  // The number of paths in all the releases. With `max_file_size`, its limit keeps every total of
  // their sizes within an Int.
  pub readonly entries: Int = 0,
}

// The file lists' tables are saved under the names that they had as the catalog's own.
pub Catalog is store.Tables { file_lists as store.flat }

pub fn Catalog.new() -> Catalog { Catalog {} }

// Whether the release is in the catalog, listed or retired, and has this file.
pub spec fn Catalog.needs(self, id: ReleaseId, path: FilePath) -> Bool {
  @file_lists.holds(id, path)
}

pub spec fn Catalog.lists(self, id: ReleaseId) -> Bool {
  @releases.row(id) is some(release) and release.retirement is none
}

pub spec fn Catalog.retirement(self, id: ReleaseId) -> Retirement? { @releases.row(id)?.retirement }

pub spec fn Catalog.is_retired_by(self, id: ReleaseId, pruning: PruningNumber) -> Bool {
  @retirement(id)?.pruning == pruning
}

// The harm that must never happen: a release has a file that's on a deletion list.
pub spec fn Catalog.is_safe(self) -> Bool {
  every id: ReleaseId {
    every path: FilePath {
      if @needs(id, path) { @deletions.row(path) is none }
    }
  }
}

// Every release has its list of files, so that `needs` overlooks none. Just their files have a
// size.
pub spec fn Catalog.is_whole(self) -> Bool {
  has_lists = every id: ReleaseId { (@releases.row(id) is not none) == @file_lists.knows(id) }

  has_sizes = every id: ReleaseId {
    every path: FilePath {
      if @needs(id, path) {
        @releases.row(id) is not none and @sizes.row(path) is not none
      }
    }
  }

  has_no_strays = every path: FilePath {
    if @sizes.row(path) is not none {
      any id: ReleaseId { @needs(id, path) }
    }
  }

  has_lists and has_sizes and has_no_strays
}

// What every change to the catalog does. It keeps the catalog safe and whole, a release that's
// still there keeps its date and loses no file, and a file keeps its size. If the revision is the
// same, so is all that a preview was worked out from.
pub spec fn Catalog.follows(self, was: Catalog) -> Bool {
  opaque

  claim if identical(self, was) { result }

  keeps_files = every id: ReleaseId {
    if was.releases.row(id) is not none and @releases.row(id) is not none {
      @releases.row(id)?.date == was.releases.row(id)?.date and every path: FilePath {
        if was.needs(id, path) { @needs(id, path) }
      }
    }
  }

  keeps_sizes = every path: FilePath {
    if was.sizes.row(path) is some(size) and @sizes.row(path) is some(now) { now == size }
  }

  is_unchanged = identical(self, Catalog { ..was, deletions: @deletions })
  keeps_files
    and keeps_sizes
    and @file_lists.rewrites_nothing(was.file_lists)
    and (@revision > was.revision or is_unchanged)
    and (if was.is_safe() { @is_safe() })
    and (if was.is_whole() { @is_whole() })
}

// Whether no release has been retired, restored or removed, and no deletion list has changed.
pub spec fn Catalog.has_same_prunings(self, was: Catalog) -> Bool {
  identical(@deletions, was.deletions) and every id: ReleaseId {
    @retirement(id) == was.retirement(id) and if was.lists(id) { @lists(id) }
  }
}

// Whether the projects, the deletion lists and the releases are the same, but for this one's files.
pub spec fn Catalog.differs_only_in_files(self, was: Catalog, id: ReleaseId) -> Bool {
  identical(@projects, was.projects)
    and identical(@deletions, was.deletions)
    and @releases.row(id) is some(release)
    and was.releases.row(id) is some(earlier)
    and release == Release { ..earlier, file_count: release.file_count }
    and every other: ReleaseId {
      if other != id {
        @releases.row(other) == was.releases.row(other) and @has_same_files(was, other)
      }
    }
}

pub spec fn Catalog.has_same_files(self, was: Catalog, id: ReleaseId) -> Bool {
  every path: FilePath { @needs(id, path) == was.needs(id, path) }
}

// ## Projects

pub fn Catalog.policy(self, project: Name) -> Policy {
  @projects.get(project) else fail Refusal.no_project(project)
}

pub fn Catalog.add_project(edit self, name: Name, policy: Policy) {
  claim if succeeds { @follows(old self) }

  if @projects.has(name) { fail Refusal.project_exists(name) }
  if @projects.size() >= max_projects { fail Refusal.over_limit(max_projects, "projects") }
  @projects.insert(name, policy)
  @revision += 1
}

pub fn Catalog.set_policy(edit self, project: Name, policy: Policy) {
  claim if succeeds { @follows(old self) }

  if @policy(project) == policy { return }
  @projects.put(project, policy)
  @revision += 1
}

// ## Releases

pub fn Catalog.release(self, id: ReleaseId) -> Release {
  @releases.get(id) else fail Refusal.no_release(id)
}

pub fn Catalog.listed_release(self, id: ReleaseId) -> Release {
  release = @release(id)
  if release.retirement is some(retirement) { fail Refusal.retired(id, retirement.pruning) }
  release
}

pub fn Catalog.is_listed(self, id: ReleaseId) -> Bool {
  @releases.get(id) is some(release) and release.retirement is none
}

pub fn Catalog.count_listed(self, project: Name) -> Size {
  @releases.all_by(it => it.listed).under(project).count()
}

// Returns the project's listed releases.
pub fn Catalog.newest_first(self, project: Name) -> List<ReleaseId> {
  @releases.all_by(it => it.listed).under(project).reversed().keys()
}

// Returns the listed releases of all projects.
fn Catalog.listed_oldest_first(self) -> List<ReleaseId> {
  claim every id: ReleaseId { result.has(id) == @lists(id) }

  var listed = @releases.all_by(it => it.listed).to_list()
  listed.sort_by(((_, release)) => release.date)
  listed.map(((id, _)) => id)
}

pub fn Catalog.set_pinned(edit self, id: ReleaseId, is_pinned: Bool) {
  claim if succeeds { @follows(old self) }
  claim if succeeds { @has_same_prunings(old self) }

  release = @listed_release(id)
  if release.is_pinned == is_pinned { return }
  @releases.put(id, Release { ..release, is_pinned })
  @revision += 1
}

pub fn Catalog.publish(edit self, release: NewRelease, today: time.Date) {
  claim if succeeds { @follows(old self) }
  claim if succeeds { @has_same_prunings(old self) }
  claim if succeeds and (old self).is_whole() {
    every path: FilePath { @needs(release.id, path) == release.files.has(path) }
  }

  NewRelease { id, date, files } = release
  if not @projects.has(id.project) { fail Refusal.no_project(id.project) }
  if @releases.has(id) { fail Refusal.release_exists(id) }

  // A mistyped year would take the place of the project's newest release. It may already be
  // tomorrow where the release was made.
  if time.days_between(today, date) > 1 { fail Refusal.future_date }

  if @releases.size() >= max_releases { fail Refusal.over_limit(max_releases, "releases") }

  @enter_files(files)
  @releases.insert(id, Release { date, file_count: files.size })
  @file_lists.publish(id, files.keys())
  @revision += 1
  prove every path: FilePath {
    @needs(id, path) == (files.has(path) or (old self).needs(id, path))
  }

  prove every other: ReleaseId {
    every path: FilePath {
      if other != id { @needs(other, path) == (old self).needs(other, path) }
    }
  }
}

// Adds to a listed release those of these files that it doesn't have yet, and returns how many.
pub fn Catalog.attach(
  edit self,
  id: ReleaseId,
  files: Map<FilePath, FileSize>,
  limits: Limits,
) -> Size {
  claim if succeeds { @follows(old self) }
  claim if succeeds {
    (old self).lists(id) and @differs_only_in_files(old self, id)
  }

  claim if succeeds {
    every path: FilePath {
      @needs(id, path) == ((old self).needs(id, path) or files.has(path))
        and @sizes.row(path) == (files.get(path) else (old @sizes).row(path))
    }
  }

  claim if succeeds and result == 0 { identical(self, old self) }

  release = @listed_release(id)
  added = without(files, @paths(id))
  file_count = release.file_count + added.size
  if not added.is_empty() {
    limits.check_release(file_count, @weight(id) + weights.of_files(added.keys(), id))
  }

  @enter_files(added)
  for path, size in files {
    if @size(path) != size { fail Refusal.other_size(path, @size(path)) }
  }

  if added.is_empty() { return 0 }
  @releases.put(id, Release { ..release, file_count })
  @file_lists.attach(id, release.file_count, added.keys())
  @revision += 1
  added.size
}

fn without(files: Map<FilePath, FileSize>, paths: [FilePath]) -> Map<FilePath, FileSize> {
  claim every path: FilePath {
    result.get(path) == if paths.has(path) { none } else { files.get(path) }
  }

  var rest = copy files
  for path in paths { rest.swap_remove(path) }
  rest
}

// Records the sizes of files that a release is about to gain, and counts them toward the limit.
fn Catalog.enter_files(edit self, files: Map<FilePath, FileSize>) {
  claim identical(self, Catalog { ..old self, sizes: @sizes, entries: @entries })
  claim if succeeds {
    every path: FilePath {
      if files.has(path) {
        @sizes.row(path) is not none and @deletions.row(path) is none
      } else {
        @sizes.row(path) == (old @sizes).row(path)
      }
    }
  }

  claim every path: FilePath {
    if (old @sizes).row(path) is some(size) { @sizes.row(path) == size }
  }

  if files.size > max_entries - @entries {
    fail Refusal.over_limit(max_entries, "files in all releases")
  }

  for path, size in files {
    invariant every other: FilePath {
      if files.has(other) and not _rest.has(other) {
        @sizes.row(other) is not none and @deletions.row(other) is none
      }
    }

    invariant every other: FilePath {
      files.has(other) or @sizes.row(other) == (old @sizes).row(other)
    }

    if @deletions.get(path) is some(deletion) { fail Refusal.being_deleted(path, deletion.pruning) }
    match @sizes.get(path) {
      some(known) => if known != size { fail Refusal.other_size(path, known) }
      none => {
        @check_not_nested(path)
        @sizes.insert(path, size)
      }
    }
  }

  @entries += files.size
}

// Deleting a folder, or a link to one, would take away the files that are inside it. So no path in
// a release or on a deletion list may lead through another.
fn Catalog.check_not_nested(self, path: FilePath) {
  inside = "{path}/"
  if @sizes.count_prefix(inside) > 0 or @deletions.count_prefix(inside) > 0 {
    fail Refusal.file_and_folder(path)
  }

  for folder in names.folders_of(path) {
    if @sizes.has(folder) or @deletions.has(folder) { fail Refusal.file_and_folder(folder) }
  }
}

pub fn Catalog.retire(edit self, ids: [ReleaseId], retirement: Retirement, today: time.Date) {
  claim if succeeds { @follows(old self) }

  // No pinned, recent or newest release is retired, and nothing else stands in the way.
  claim succeeds == every id in ids { (old self).may_go(id, today) }

  // However many go at once, a project is left with all the newer ones that it wants to keep.
  claim if succeeds {
    every id in ids { @has_enough_newer(id) }
  }

  // These releases stop being listed, and no others do.
  claim if succeeds {
    every id: ReleaseId { @lists(id) == ((old self).lists(id) and not ids.has(id)) }
  }

  claim if succeeds {
    every id: ReleaseId {
      was = (old @releases).row(id)
      @releases.row(id) == if ids.has(id) { with_retirement(was, retirement) } else { was }
    }
  }

  claim identical(self, Catalog { ..old self, releases: @releases, revision: @revision })

  @check_removable(ids, today)
  for id in ids { @releases.put(id, Release { ..@release(id), retirement }) }
  @revision += 1
  prove every id in ids { @has_enough_newer(id) } by {
    keeps_enough_newer(old self, self, ids, id, today)
  }
}

pub spec fn with_retirement(row: Release?, retirement: Retirement?) -> Release? {
  Release { ..(try row), retirement }
}

// Lists retired releases again.
pub fn Catalog.restore(edit self, ids: [ReleaseId]) {
  claim succeeds == every id in ids { (old @releases).row(id) is not none }
  claim if succeeds { @follows(old self) }
  claim if succeeds {
    every id: ReleaseId {
      was = (old @releases).row(id)
      @releases.row(id) == if ids.has(id) { with_retirement(was, none) } else { was }
    }
  }

  for id in ids {
    @releases.put(id, Release { ..@release(id), retirement: none })
  }

  @revision += 1
}

// Removes retired releases for good. Each file that no other release uses, whether listed or
// retired, goes on the pruning's deletion list.
pub fn Catalog.remove(edit self, ids: [ReleaseId], pruning: PruningNumber) {
  claim if (old self).has_each_once(ids) { succeeds }
  claim if succeeds { @follows(old self) }
  claim if succeeds {
    every id in ids { not @file_lists.knows(id) }
  }

  claim if succeeds {
    every id: ReleaseId {
      @releases.row(id) == if ids.has(id) { none } else { (old @releases).row(id) }
    }
  }

  // Only their files go on the list, each with the size that it had.
  claim if succeeds {
    every path: FilePath {
      @has_stayed(old self, path)
        or (@has_moved(old self, path, pruning) and any id in ids { (old self).needs(id, path) })
    }
  }

  // No space is left behind: a file of theirs is either on the list, or still needed.
  claim if succeeds {
    every path: FilePath {
      if any id in ids { (old self).needs(id, path) } {
        @deletions.row(path)?.pruning == pruning or any other: ReleaseId { @needs(other, path) }
      }
    }
  }

  // This comes first, since a lookup in an index is slow once the change has many edits to it.
  paths = @used_only_by(ids)
  @take_out(ids)
  @put_on_list(paths, pruning)
  @revision += 1
}

pub spec fn Catalog.has_each_once(self, ids: [ReleaseId]) -> Bool {
  ids.all_distinct(id => id) and every id in ids { @releases.row(id) is not none }
}

// Returns the files of these releases that no other release uses. They're sorted, since the store
// finds and edits rows much faster in order.
fn Catalog.used_only_by(self, ids: [ReleaseId]) -> List<FilePath> {
  claim every path: FilePath {
    is_theirs = any id in ids { @needs(id, path) }
    is_shared = any id: ReleaseId { @needs(id, path) and not ids.has(id) }
    result.has(path) == (is_theirs and not is_shared)
  }

  going = Set.of(ids)
  var paths = each_once(@paths_of_all(ids))
  paths.retain(path => not @is_used_outside(path, going))
  paths
}

fn Catalog.paths_of_all(self, ids: [ReleaseId]) -> List<FilePath> {
  claim every path: FilePath {
    result.has(path) == any id in ids { @needs(id, path) }
  }

  var paths = List<FilePath>()
  for id in ids { paths.append(@paths(id)) }

  paths
}

// Takes these releases out of the catalog.
fn Catalog.take_out(edit self, ids: [ReleaseId]) {
  claim if (old self).has_each_once(ids) { succeeds }
  claim identical(self, Catalog {
    ..old self,
    releases: @releases,
    file_lists: @file_lists,
    entries: @entries,
  })

  claim if succeeds {
    every id: ReleaseId {
      @releases.row(id) == (if ids.has(id) { none } else { (old @releases).row(id) })
        and @file_lists.knows(id) == ((old @file_lists).knows(id) and not ids.has(id))
    }
  }

  claim @file_lists.rewrites_nothing(old @file_lists)
  claim if succeeds {
    every id: ReleaseId {
      every path: FilePath {
        @needs(id, path) == ((old self).needs(id, path) and not ids.has(id))
      }
    }
  }

  for id in ids {
    @entries -= @release(id).file_count
    @releases.remove(id)
  }

  @file_lists.remove(ids)
}

// Moves these files to the pruning's deletion list.
fn Catalog.put_on_list(edit self, paths: [FilePath], pruning: PruningNumber) {
  claim identical(self, Catalog { ..old self, sizes: @sizes, deletions: @deletions })
  claim every path: FilePath {
    if paths.has(path) { @has_moved(old self, path, pruning) } else { @has_stayed(old self, path) }
  }

  for done, path in paths {
    invariant every other: FilePath {
      if paths[..done].has(other) {
        @has_moved(old self, other, pruning)
      } else {
        @has_stayed(old self, other)
      }
    }

    @deletions.insert(path, Deletion { pruning, size: @size(path) })
    @sizes.remove(path)
  }
}

// Whether the file was on no deletion list, and is now on this pruning's with the size that it had.
pub spec fn Catalog.has_moved(self, was: Catalog, path: FilePath, pruning: PruningNumber) -> Bool {
  was.deletions.row(path) is none
    and was.sizes.row(path) is some(size)
    and @deletions.row(path) == Deletion { pruning, size }
    and @sizes.row(path) is none
}

pub spec fn Catalog.has_stayed(self, was: Catalog, path: FilePath) -> Bool {
  @deletions.row(path) == was.deletions.row(path) and @sizes.row(path) == was.sizes.row(path)
}

// ## Retention

pub spec fn Catalog.is_newer(self, id: ReleaseId, project: Name, date: time.Date) -> Bool {
  id.project == project
    and @lists(id)
    and @releases.row(id) is some(release)
    and release.date > date
}

// The project's listed releases that have a later date, each once.
pub spec fn Catalog.newer(self, project: Name, date: time.Date) -> [ReleaseId] {
  opaque

  claim every id: ReleaseId { result.has(id) == @is_newer(id, project, date) }
  claim result.all_distinct(id => id)

  @releases.contents().keys().filter(id => @is_newer(id, project, date))
}

// The retention rule, as NOTES.md gives it.
pub spec fn Catalog.may_go(self, id: ReleaseId, today: time.Date) -> Bool {
  @releases.row(id) is some(release)
    and release.retirement is none
    and @projects.row(id.project) is some(policy)
    and not release.is_pinned
    and time.days_between(release.date, today) >= policy.days
    and @newer(id.project, release.date).size >= policy.newest
}

// Whether the project lists as many releases that are newer than this one as its policy keeps.
pub spec fn Catalog.has_enough_newer(self, id: ReleaseId) -> Bool {
  @releases.row(id) is some(release)
    and @projects.row(id.project) is some(policy)
    and @newer(id.project, release.date).size >= policy.newest
}

// What `newer` would be if this pruning alone were restored.
pub spec fn Catalog.newer_if_restored(
  self,
  pruning: PruningNumber,
  project: Name,
  date: time.Date,
) -> [ReleaseId] {
  opaque

  claim every id: ReleaseId {
    result.has(id) == @would_be_newer(id, pruning, project, date)
  }

  claim result.all_distinct(id => id)

  @releases.contents().keys().filter(id => @would_be_newer(id, pruning, project, date))
}

pub spec fn Catalog.would_be_newer(
  self,
  id: ReleaseId,
  pruning: PruningNumber,
  project: Name,
  date: time.Date,
) -> Bool {
  id.project == project
    and (@lists(id) or @is_retired_by(id, pruning))
    and @releases.row(id) is some(release)
    and release.date > date
}

// Whether the release is retired, and no policy would protect it if its pruning were restored.
pub spec fn Catalog.may_go_if_restored(self, id: ReleaseId, today: time.Date) -> Bool {
  @releases.row(id) is some(release)
    and release.retirement is some(retirement)
    and @projects.row(id.project) is some(policy)
    and not release.is_pinned
    and time.days_between(release.date, today) >= policy.days
    and @newer_if_restored(retirement.pruning, id.project, release.date).size >= policy.newest
}

// The latest of a project's releases to go had enough newer ones, and they all stay.
proof fn keeps_enough_newer(
  was: Catalog,
  now: Catalog,
  ids: [ReleaseId],
  id: ReleaseId,
  today: time.Date,
) {
  require ids.has(id), identical(now.projects, was.projects)
  require every each in ids { was.may_go(each, today) }
  require every each: ReleaseId { now.releases.row(each)?.date == was.releases.row(each)?.date }
  require every each: ReleaseId {
    if was.lists(each) and not ids.has(each) { now.lists(each) }
  }

  claim now.has_enough_newer(id)
  decreases if was.releases.row(id) is some(release) {
    time.days_between(release.date, today)
  } else {
    0
  }

  if was.releases.row(id) is some(release) {
    newer = now.newer(id.project, release.date)
    if ids.first_where(each => was.is_newer(each, id.project, release.date)) is some(later)
        and was.releases.row(later) is some(next) {
      keeps_enough_newer(was, now, ids, later, today)
      pigeonhole(now.newer(id.project, next.date), each => each, newer)
    } else {
      pigeonhole(was.newer(id.project, release.date), each => each, newer)
    }
  }
}

// Returns why each of these listed releases has to stay, or none for one that may go. It takes them
// together, so that each project's newest releases are only looked up once.
pub fn Catalog.protections(self, ids: [ReleaseId], today: time.Date) -> List<Protection?> {
  claim succeeds == every id in ids { @lists(id) and @projects.row(id.project) is not none }
  claim if succeeds {
    result.size == ids.size and every at, id in ids { (result[at] is none) == @may_go(id, today) }
  }

  var known = Map<Name, Newest>(), found = List<Protection?>()
  for done, id in ids {
    invariant every project, newest in known {
      @projects.row(project) is some(policy) and @has_newest(project, policy.newest, newest)
    }

    invariant found.size == done
    invariant every at in 0..done { (found[at] is none) == @may_go(ids[at], today) }

    release = @listed_release(id)
    policy = @policy(id.project)
    newest = known.get_or_insert_by(id.project, () => @newest(id.project, policy.newest))
    age = time.days_between(release.date, today)
    found.push(policy.protection(release.is_pinned, newest.includes(release.date), age))
  }

  found
}

pub fn Catalog.check_removable(self, ids: [ReleaseId], today: time.Date) {
  claim succeeds == every id in ids { @may_go(id, today) }

  for at, protection in @protections(ids, today) {
    if protection is some(reason) { fail Refusal.protected(ids[at], reason) }
  }
}

// Returns the releases of all projects that may go.
pub fn Catalog.removable_oldest_first(self, today: time.Date) -> List<ReleaseId> {
  claim if succeeds {
    every id: ReleaseId { result.has(id) == @may_go(id, today) }
  }

  listed = @listed_oldest_first()
  protections = @protections(listed, today)
  var removable = List<ReleaseId>()
  spec all = listed
  for at, id in take listed {
    invariant every other: ReleaseId {
      removable.has(other) == (all[..at].has(other) and @may_go(other, today))
    }

    if protections[at] is none { removable.push(id) }
  }

  removable
}

// Whether these are all the releases that the pruning has retired, and no others.
pub spec fn Catalog.are_retired_by(self, ids: [ReleaseId], pruning: PruningNumber) -> Bool {
  every id: ReleaseId { ids.has(id) == @is_retired_by(id, pruning) }
}

// Given all of a pruning's releases, fails if a policy would protect one were they listed again.
pub fn Catalog.check_not_blocked(self, ids: [ReleaseId], today: time.Date) {
  claim every pruning: PruningNumber {
    if @are_retired_by(ids, pruning) {
      succeeds == every id in ids { @may_go_if_restored(id, today) }
    }
  }

  claim if succeeds {
    every id in ids { @has_enough_newer(id) }
  }

  restored = @if_restored(ids)
  prove every pruning: PruningNumber {
    every id in ids {
      if @are_retired_by(ids, pruning) {
        restored.may_go(id, today) == @may_go_if_restored(id, today)
      }
    }
  } by {
    if @releases.row(id) is some(release) {
      listed = restored.newer(id.project, release.date)
      supposed = @newer_if_restored(pruning, id.project, release.date)
      pigeonhole(listed, each => each, supposed)
      pigeonhole(supposed, each => each, listed)
    }
  }

  restored.check_removable(ids, today)
  prove every id in ids { @has_enough_newer(id) } by {
    keeps_enough_newer(restored, self, ids, id, today)
  }
}

fn Catalog.if_restored(self, ids: [ReleaseId]) -> Catalog {
  var restored = copy self
  restored.restore(ids)
  restored
}

// Returns the pending prunings that a release of this project blocks, lowest first.
//
// Nothing has to be restored to find them. If the policy would protect any of a pruning's releases,
// it would protect the latest, whose newer releases are all listed already. Those are counted and
// not fetched, so that a policy can be tightened however little memory is left.
pub fn Catalog.prunings_blocked_by(self, project: Name, today: time.Date) -> List<PruningNumber> {
  policy = @policy(project)
  var blocked = Set<PruningNumber>()
  for row in @releases.all().from(ReleaseId { project, version: names.lowest_name }) {
    if row.key().project != project { break }

    release = row.value()
    retirement = release.retirement else continue
    newer = @releases.all_by(it => it.listed).under(project).after((project, release.date)).count()
    age = time.days_between(release.date, today)
    if policy.protection(release.is_pinned, newer < policy.newest, age) is not none {
      blocked.add(retirement.pruning)
    }
  }

  blocked.keys().sorted()
}

// Whether `newest` includes just the dates that fewer than `count` listed releases come after.
spec fn Catalog.has_newest(self, project: Name, count: Int, newest: Newest) -> Bool {
  every date: time.Date {
    newest.includes(date) == (@newer(project, date).size < count)
  }
}

fn Catalog.newest(self, project: Name, count: KeepNewest) -> Newest fails nothing {
  claim @has_newest(project, count, result)

  if count == 0 { return :no_release }
  ids = @newest_ids(project, count)

  // The store's own claims don't say this, and the proof needs it.
  if Set.of(ids).size != ids.size { panic("the index has each listed release once") }

  if ids.size < count {
    prove every date: time.Date { @newer(project, date).size <= ids.size } by {
      pigeonhole(@newer(project, date), id => id, ids)
    }

    return :every_release
  }

  last = @releases.get(ids[count - 1]) else panic("a release in the index is in the table")
  prove every date: time.Date {
    if date < last.date { @newer(project, date).size >= count }
  } by {
    pigeonhole(ids, id => id, @newer(project, date))
  }

  prove every date: time.Date {
    if date >= last.date { @newer(project, date).size < count }
  } by {
    pigeonhole(@newer(project, date), id => id, ids[..count - 1])
  }

  :since(last.date)
}

// Returns the project's `count` newest listed releases, or all of them if it has fewer.
fn Catalog.newest_ids(self, project: Name, count: KeepNewest) -> List<ReleaseId> {
  claim result.size <= count
  claim every id in result { id.project == project and @lists(id) }
  claim every id: ReleaseId {
    if id.project == project and @lists(id) and result.size < count { result.has(id) }
  }

  // They're in order, and none that's left out is newer than one of them.
  claim if result.last() is some(last) and @releases.row(last) is some(earliest) {
    every id in result {
      @releases.row(id) is some(release) and release.date >= earliest.date
    }
  }

  claim every id: ReleaseId {
    if id.project == project
        and @releases.row(id) is some(left)
        and left.retirement is none
        and not result.has(id) {
      every kept in result {
        @releases.row(kept) is some(release) and release.date >= left.date
      }
    }
  }

  @releases.all_by(it => it.listed).under(project).reversed().limit(count).keys()
}

// ## Deletion lists

// The files to delete, in the order of their paths, and the space that they take.
pub data DeletionList { paths: List<FilePath>, bytes: Int }

pub fn Catalog.deletion_list(self, pruning: PruningNumber) -> DeletionList {
  // It has all of the pruning's files and no others, and none is given or counted twice.
  claim every path: FilePath {
    result.paths.has(path) == (@deletions.row(path)?.pruning == pruning)
  }

  claim result.paths.all_distinct(path => path)
  claim result.bytes == result.paths.sum(path => @deletions.row(path)?.size else 0)

  rows = @deletions.all_with_key(it => it.pruning, pruning).to_list()
  DeletionList { paths: rows.map(row => row.0), bytes: rows.sum(row => row.1.size) }
}

// Forgets files that have been deleted, so that a new release may use their paths.
pub fn Catalog.drop_deletion_list(edit self, pruning: PruningNumber) {
  claim @follows(old self)
  claim every path: FilePath {
    was = (old @deletions).row(path)
    @deletions.row(path) == if was?.pruning == pruning { none } else { was }
  }

  paths = @deletions.all_with_key(it => it.pruning, pruning).keys()
  for done, path in paths {
    invariant every other: FilePath {
      @deletions.row(other)
        == if paths[..done].has(other) { none } else { (old @deletions).row(other) }
    }

    @deletions.remove(path)
  }
}

// ## Files

pub fn Catalog.paths(self, id: ReleaseId) -> List<FilePath> {
  claim every path: FilePath { result.has(path) == @needs(id, path) }

  @file_lists.paths(id)
}

pub fn Catalog.size(self, path: FilePath) -> FileSize {
  @sizes.get(path) else panic("a file in a release has a size")
}

// Counts a shared file once for each of these releases that has it.
pub fn Catalog.count_files(self, ids: [ReleaseId]) -> Int {
  ids.sum(id => Int(@release(id).file_count))
}

pub fn Catalog.weight(self, id: ReleaseId) -> Int { weights.release + @file_lists.weight(id) }

pub fn Catalog.weigh_all(self, ids: [ReleaseId]) -> Int { ids.sum(id => @weight(id)) }

// Whether the file has so many users that a request should search them just once, and remember the
// answer. Such files are few, and a server may have no room to remember something about every file.
pub fn Catalog.is_widely_shared(self, path: FilePath) -> Bool {
  @file_lists.count_users(path) > few_users
}

pub spec fn Catalog.is_needed_by(self, path: FilePath, ids: Set<ReleaseId>) -> Bool {
  any id: ReleaseId { ids.has(id) and @needs(id, path) }
}

pub fn Catalog.is_used_by(self, path: FilePath, ids: Set<ReleaseId>) -> Bool {
  claim result == @is_needed_by(path, ids)

  @file_lists.has_user(path, id => ids.has(id))
}

fn Catalog.is_used_outside(self, path: FilePath, ids: Set<ReleaseId>) -> Bool {
  claim result == any id: ReleaseId { @needs(id, path) and not ids.has(id) }

  @file_lists.has_user(path, id => not ids.has(id))
}

// Whether the file is used by a listed release that isn't one of `chosen`.
pub fn Catalog.is_listed_outside(self, path: FilePath, chosen: Set<ReleaseId>) -> Bool {
  claim result == any id: ReleaseId { @needs(id, path) and @lists(id) and not chosen.has(id) }

  @file_lists.has_user(path, id => not chosen.has(id) and @is_listed(id))
}

pub fn Catalog.listed_users(self, path: FilePath) -> List<ReleaseId> {
  claim every id: ReleaseId { result.has(id) == (@needs(id, path) and @lists(id)) }

  var users = @file_lists.users(path)
  users.retain(id => @is_listed(id))
  users
}

pub fn Catalog.count_listed_outside(self, path: FilePath, chosen: Set<ReleaseId>) -> Int {
  @file_lists.users(path).count(id => not chosen.has(id) and @is_listed(id))
}
