// Where the mirror's space is, by project and by what holds it.
import time
import ./catalog { Catalog }
import ./names { FilePath, FileSize, Name, ReleaseId }
import ./space { Total }

// What a project's listed releases hold.
pub data Holding {
  releases: Int,
  removable: Int = 0,
  used: Total = Total(),      // all their files
  freeable: Total = Total(),  // those that marking just the removable ones would free
}

// Each file counts in the first of the four parts that fits it.
pub data Survey {
  projects: Map<Name, Holding> = Map(),
  kept: Total = Total(),      // A protected, listed release uses it.
  freeable: Total = Total(),  // A listed release uses it.
  retired: Total = Total(),   // A retired release uses it.

  // It's on a deletion list. No limit bounds these files, so their bytes may not fit in an Int.
  deleting: i128 = 0,
}

pub fn Survey.total(self) -> i128 { @deleting + @kept.bytes + @freeable.bytes + @retired.bytes }

// This goes through the files once. Calling `space.measure` for each project would search a shared
// file's users again for every project that has it.
pub fn Survey.of(catalog: Catalog, today: time.Date) -> Survey {
  removable = Set.of(catalog.removable_oldest_first(today))

  var survey = Survey {}
  for row in catalog.projects.all() {
    survey.projects[row.key()] = Holding { releases: catalog.count_listed(row.key()) }
  }

  for id in removable { survey.holding(id.project).removable += 1 }

  for row in catalog.sizes.all() {
    path = row.key()
    survey.add(path, row.value(), catalog.listed_users(path), removable)
  }

  for row in catalog.deletions.all() { survey.deleting += row.value().size }
  survey
}

fn Survey.holding(self, project: Name) -> edit Holding {
  @projects.get(project) else panic("a release's project is in the catalog")
}

// Counts a file that's in the catalog, given the listed releases that use it.
fn Survey.add(
  edit self,
  path: FilePath,
  size: FileSize,
  users: [ReleaseId],
  removable: Set<ReleaseId>,
) {
  is_kept = users.any(id => not removable.has(id))
  if is_kept {
    @kept.add(path, size)
  } else if users.is_empty() {
    @retired.add(path, size)
  } else {
    @freeable.add(path, size)
  }

  projects = Set.of(users.map(id => id.project))
  for project in projects {
    edit holding = @holding(project)
    holding.used.add(path, size)
    if not is_kept and projects.size == 1 { holding.freeable.add(path, size) }
  }
}
