// What the mirror holds. Other modules can read the catalog's tables, but can't write them.
import time
import server/store
import ./names { FilePath, FileSize, Name, ReleaseId }
import ./refusal { Refusal }
import ./retention { Policy }

const max_projects = 100_000
const max_releases = 100_000
const max_entries = 2_000_000

// A release that isn't in the catalog yet.
pub data NewRelease { id: ReleaseId, date: time.Date, files: Map<FilePath, FileSize> }

pub data Release { date: time.Date }

// A release's files. They're kept apart from its row, since they're many and never change.
pub data Manifest { paths: List<FilePath> }

pub type Catalog {
  // This goes up with every change to the catalog.
  pub readonly revision: Int = 0,
  pub readonly projects: store.Table<Name, Policy> = store.Table(),
  pub readonly releases: store.Table<ReleaseId, Release> = store.Table(),
  pub readonly manifests: store.Table<ReleaseId, Manifest> = store.Table(),

  // A file has one row here, however many releases use it.
  pub readonly sizes: store.Table<FilePath, FileSize> = store.Table(),

  // The number of paths in all the manifests. With `max_file_size`, its limit keeps every total of
  // sizes within an Int.
  pub readonly entries: Int = 0,
}

pub Catalog is store.Tables

pub fn Catalog.new() -> Catalog { Catalog {} }

// ## Projects

pub fn Catalog.policy(self, project: Name) -> Policy {
  @projects.get(project) else fail Refusal.no_project(project)
}

pub fn Catalog.add_project(edit self, name: Name, policy: Policy) {
  if @projects.has(name) { fail Refusal.project_exists(name) }
  if @projects.size() >= max_projects { fail Refusal.over_limit(max_projects, "projects") }
  @projects.insert(name, policy)
  @revision += 1
}

// ## Releases

pub fn Catalog.publish(edit self, release: NewRelease, today: time.Date) {
  NewRelease { id, date, files } = release
  if not @projects.has(id.project) { fail Refusal.no_project(id.project) }
  if @releases.has(id) { fail Refusal.release_exists(id) }

  // A mistyped year would take the place of the project's newest release. It may already be
  // tomorrow where the release was made.
  if time.days_between(today, date) > 1 { fail Refusal.future_date }

  if @releases.size() >= max_releases { fail Refusal.over_limit(max_releases, "releases") }
  if files.size > max_entries - @entries {
    fail Refusal.over_limit(max_entries, "files in all releases")
  }

  for path, size in files {
    match @sizes.get(path) {
      some(known) => if known != size { fail Refusal.other_size(path, known) }
      none => @sizes.insert(path, size)
    }
  }

  @releases.insert(id, Release { date })
  @manifests.insert(id, Manifest { paths: files.keys() })
  @entries += files.size
  @revision += 1
}
