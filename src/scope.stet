// Which releases a proposal may add, as its options only=, except= and before= say.
import time
import ./catalog { Catalog }
import ./names { Name, ReleaseId }
import ./refusal { Refusal }

// An entry in a list of projects: a whole name, or the beginning of one.
pub type Entry = exact(Name) | prefix(Name)

pub Entry is Shown {
  fn text(self) -> Text {
    match self {
      :exact(name) => name
      :prefix(beginning) => "{beginning}*"
    }
  }
}

fn Entry.matches(self, project: Name) -> Bool {
  match self {
    :exact(name) => project == name
    :prefix(beginning) => project.starts_with(beginning)
  }
}

fn Entry.matches_a_project(self, catalog: Catalog) -> Bool {
  match self {
    :exact(name) => catalog.projects.has(name)
    :prefix(beginning) => catalog.projects.count_prefix(beginning) > 0
  }
}

// A list is empty only if its option wasn't given.
pub data Scope { only: List<Entry> = [], except: List<Entry> = [], before: time.Date? = none }

pub fn Scope.is_narrowed(self) -> Bool { self != Scope {} }

// Fails if an entry matches no project, so that a typo can't expose one that was to be spared.
pub fn Scope.check_entries(self, catalog: Catalog) {
  for entry in @only + @except {
    if not entry.matches_a_project(catalog) { fail Refusal.no_match(entry) }
  }
}

spec fn names_project(list: [Entry], project: Name) -> Bool {
  any entry in list {
    entry == :exact(project) or (entry is :prefix(beginning) and project.starts_with(beginning))
  }
}

// Any one option is enough to leave a release out.
pub spec fn Scope.leaves_out(self, project: Name, date: time.Date) -> Bool {
  (@only.size > 0 and not names_project(@only, project))
    or names_project(@except, project)
    or (@before is some(cutoff) and date >= cutoff)
}

pub fn Scope.admits(self, catalog: Catalog, id: ReleaseId) -> Bool {
  claim if catalog.releases.row(id) is some(release) {
    result == not @leaves_out(id.project, release.date)
  }

  if not @only.is_empty() and not @only.any(entry => entry.matches(id.project)) { return false }
  if @except.any(entry => entry.matches(id.project)) { return false }
  cutoff = @before else return true
  catalog.releases.get(id) is some(release) and release.date < cutoff
}
