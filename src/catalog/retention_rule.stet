// The retention rule, as claims state it. protection.stet has the code that's proved to follow it.
part of catalog

pub spec fn Catalog.is_newer(self, id: ReleaseId, project: Name, date: time.Date) -> Bool {
  id.project == project
    and @lists(id)
    and @releases.row(id) is some(release)
    and release.date > date
}

// The project's listed releases that have a later date, each once.
pub spec fn Catalog.newer(self, project: Name, date: time.Date) -> [ReleaseId] {
  opaque

  claim every id: ReleaseId { result.has(id) == @is_newer(id, project, date) }
  claim result.all_distinct(id => id)

  @releases.contents().keys().filter(id => @is_newer(id, project, date))
}

// The rule itself, as README.md and NOTES.md give it.
pub spec fn Catalog.may_go(self, id: ReleaseId, today: time.Date) -> Bool {
  @releases.row(id) is some(release)
    and release.retirement is none
    and @projects.row(id.project) is some(policy)
    and not release.is_pinned
    and time.days_between(release.date, today) >= policy.days
    and @newer(id.project, release.date).size >= policy.newest
}

// Whether the project lists as many releases that are newer than this one as its policy keeps.
pub spec fn Catalog.has_enough_newer(self, id: ReleaseId) -> Bool {
  @releases.row(id) is some(release)
    and @projects.row(id.project) is some(policy)
    and @newer(id.project, release.date).size >= policy.newest
}

// What `newer` would be if this pruning alone were restored.
pub spec fn Catalog.newer_if_restored(
  self,
  pruning: PruningNumber,
  project: Name,
  date: time.Date,
) -> [ReleaseId] {
  opaque

  claim every id: ReleaseId {
    result.has(id) == @would_be_newer(id, pruning, project, date)
  }

  claim result.all_distinct(id => id)

  @releases.contents().keys().filter(id => @would_be_newer(id, pruning, project, date))
}

pub spec fn Catalog.would_be_newer(
  self,
  id: ReleaseId,
  pruning: PruningNumber,
  project: Name,
  date: time.Date,
) -> Bool {
  id.project == project
    and (@lists(id) or @is_retired_by(id, pruning))
    and @releases.row(id) is some(release)
    and release.date > date
}

// Whether the release is retired, and no policy would protect it if its pruning were restored.
pub spec fn Catalog.may_go_if_restored(self, id: ReleaseId, today: time.Date) -> Bool {
  @releases.row(id) is some(release)
    and release.retirement is some(retirement)
    and @projects.row(id.project) is some(policy)
    and not release.is_pinned
    and time.days_between(release.date, today) >= policy.days
    and @newer_if_restored(retirement.pruning, id.project, release.date).size >= policy.newest
}

// The latest of a project's releases to go had enough newer ones, and they all stay.
proof fn keeps_enough_newer(
  was: Catalog,
  now: Catalog,
  ids: [ReleaseId],
  id: ReleaseId,
  today: time.Date,
) {
  require ids.has(id), identical(now.projects, was.projects)
  require every each in ids { was.may_go(each, today) }
  require every each: ReleaseId { now.releases.row(each)?.date == was.releases.row(each)?.date }
  require every each: ReleaseId {
    if was.lists(each) and not ids.has(each) { now.lists(each) }
  }

  claim now.has_enough_newer(id)
  decreases if was.releases.row(id) is some(release) {
    time.days_between(release.date, today)
  } else {
    0
  }

  if was.releases.row(id) is some(release) {
    newer = now.newer(id.project, release.date)
    if ids.first_where(each => was.is_newer(each, id.project, release.date)) is some(later)
        and was.releases.row(later) is some(next) {
      keeps_enough_newer(was, now, ids, later, today)
      pigeonhole(now.newer(id.project, next.date), each => each, newer)
    } else {
      pigeonhole(was.newer(id.project, release.date), each => each, newer)
    }
  }
}
