// Where the mirror's space is, by project and by what holds it.
import time
import ./catalog { Catalog }
import ./names { FilePath, FileSize, Name, ReleaseId }
import ./space { Total }

// What a project's listed releases hold.
pub data Holding {
  releases: Int,
  removable: Int = 0,
  used: Total = Total(),      // all their files
  freeable: Total = Total(),  // those that marking just the removable ones would free
}

// Each file counts in the first of the four parts that fits it.
pub data Survey {
  projects: Map<Name, Holding> = Map(),
  kept: Total = Total(),      // A protected, listed release uses it.
  freeable: Total = Total(),  // A listed release uses it.
  retired: Total = Total(),   // A retired release uses it.
  deleting: Total = Total(),  // It's on a deletion list.
}

pub fn Survey.total(self) -> i128 {
  @kept.bytes + @freeable.bytes + @retired.bytes + @deleting.bytes
}

// Whether the file is counted in just the part that it belongs to. `size` is none for one that
// isn't in a release, or hasn't been reached yet.
spec fn Survey.accounts_for(
  self,
  path: FilePath,
  size: FileSize?,
  catalog: Catalog,
  today: time.Date,
) -> Bool {
  is_listed = any id: ReleaseId { catalog.needs(id, path) and catalog.lists(id) }
  is_kept = any id: ReleaseId {
    catalog.needs(id, path) and catalog.lists(id) and not catalog.may_go(id, today)
  }

  @kept.files.get(path) == (if is_kept { size } else { none })
    and @freeable.files.get(path) == (if is_listed and not is_kept { size } else { none })
    and @retired.files.get(path) == (if is_listed { none } else { size })
    and @deleting.files.get(path) == catalog.deletions.row(path)?.size
}

// The same for a project's row.
spec fn Holding.accounts_for(
  self,
  project: Name,
  path: FilePath,
  size: FileSize?,
  catalog: Catalog,
  today: time.Date,
) -> Bool {
  is_used = any id: ReleaseId {
    catalog.needs(id, path) and catalog.lists(id) and id.project == project
  }

  has_to_stay = any id: ReleaseId {
    catalog.needs(id, path)
      and catalog.lists(id)
      and not (id.project == project and catalog.may_go(id, today))
  }

  @used.files.get(path) == (if is_used { size } else { none })
    and @freeable.files.get(path) == (if is_used and not has_to_stay { size } else { none })
}

// This goes through the files once. Calling `space.measure` for each project would search a shared
// file's users again for every project that has it.
pub fn Survey.of(catalog: Catalog, today: time.Date) -> Survey {
  claim if succeeds {
    every path: FilePath {
      result.accounts_for(path, catalog.sizes.row(path), catalog, today)
    }
  }

  claim if succeeds {
    every project, holding in result.projects {
      every path: FilePath {
        holding.accounts_for(project, path, catalog.sizes.row(path), catalog, today)
      }
    }
  }

  // No file that the server knows is left out or counted twice, and no other is counted.
  claim if succeeds and catalog.is_safe() and catalog.is_whole() {
    every path: FilePath {
      is_known = catalog.deletions.row(path) is not none
        or any id: ReleaseId { catalog.needs(id, path) }
      parts = [result.kept, result.freeable, result.retired, result.deleting]
      parts.count(part => part.files.has(path)) == if is_known { 1 } else { 0 }
    }
  }

  removable = Set.of(catalog.removable_oldest_first(today))
  projects = count_releases(catalog, removable)
  var survey = Survey { projects, deleting: total_deleting(catalog) }
  for row in catalog.sizes.all() {
    invariant every path: FilePath {
      size = if _rest.rows_left().has(path) { none } else { catalog.sizes.row(path) }
      survey.accounts_for(path, size, catalog, today)
    }

    invariant every project, holding in survey.projects {
      every path: FilePath {
        size = if _rest.rows_left().has(path) { none } else { catalog.sizes.row(path) }
        holding.accounts_for(project, path, size, catalog, today)
      }
    }

    (path, size) = (row.key(), row.value())
    users = catalog.listed_users(path)
    is_kept = users.any(id => not removable.has(id))
    if is_kept {
      survey.kept.add(path, size)
    } else if users.is_empty() {
      survey.retired.add(path, size)
    } else {
      survey.freeable.add(path, size)
    }

    add_to_projects(edit survey.projects, path, size, users, is_kept)
  }

  survey
}

// Returns a Holding for each project, with no files in it yet.
fn count_releases(catalog: Catalog, removable: Set<ReleaseId>) -> Map<Name, Holding> {
  claim every _, holding in result { holding.used.count == 0 and holding.freeable.count == 0 }

  var projects = Map<Name, Holding>()
  for row in catalog.projects.all() {
    projects[row.key()] = Holding { releases: catalog.count_listed(row.key()) }
  }

  for id in removable {
    edit holding = projects.get(id.project) else panic("a release's project is in the catalog")
    holding.removable += 1
  }

  projects
}

// Counts a file for the projects of the listed releases that use it.
fn add_to_projects(
  edit projects: Map<Name, Holding>,
  path: FilePath,
  size: FileSize,
  users: [ReleaseId],
  is_kept: Bool,
) {
  proved require every _, holding in projects {
    not holding.used.files.has(path) and not holding.freeable.files.has(path)
  }

  claim every project, holding in projects {
    is_user = users.any(id => id.project == project)
    is_freeable = is_user and not is_kept and users.all(id => id.project == project)
    (old projects).get(project) is some(was)
      and holding.used.gained(was.used, is_user, path, size)
      and holding.freeable.gained(was.freeable, is_freeable, path, size)
  }

  owners = Set.of(users.map(id => id.project))
  for owner in owners {
    invariant every project, holding in projects {
      is_user = owners.has(project) and not _rest.has(project)
      is_freeable = is_user and not is_kept and users.all(id => id.project == project)
      (old projects).get(project) is some(was)
        and holding.used.gained(was.used, is_user, path, size)
        and holding.freeable.gained(was.freeable, is_freeable, path, size)
    }

    edit holding = projects.get(owner) else panic("a release's project is in the catalog")
    holding.used.add(path, size)
    if not is_kept and users.all(id => id.project == owner) { holding.freeable.add(path, size) }
  }
}

fn total_deleting(catalog: Catalog) -> Total {
  claim every path: FilePath { result.files.get(path) == catalog.deletions.row(path)?.size }

  var total = Total()
  for row in catalog.deletions.all() {
    invariant every path: FilePath {
      size = if _rest.rows_left().has(path) { none } else { catalog.deletions.row(path)?.size }
      total.files.get(path) == size
    }

    total.add(row.key(), row.value().size)
  }

  total
}
