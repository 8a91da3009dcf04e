// The terms that claims use about the catalog, and what every change to it has to keep.
part of catalog

// Whether the release is in the catalog, listed or retired, and has this file.
pub spec fn Catalog.needs(self, id: ReleaseId, path: FilePath) -> Bool {
  @file_lists.holds(id, path)
}

pub spec fn Catalog.lists(self, id: ReleaseId) -> Bool {
  @releases.row(id) is some(release) and release.retirement is none
}

pub spec fn Catalog.retirement(self, id: ReleaseId) -> Retirement? { @releases.row(id)?.retirement }

pub spec fn Catalog.is_retired_by(self, id: ReleaseId, pruning: PruningNumber) -> Bool {
  @retirement(id)?.pruning == pruning
}

// The harm that must never happen: a release has a file that's on a deletion list.
pub spec fn Catalog.is_safe(self) -> Bool {
  every id: ReleaseId {
    every path: FilePath {
      if @needs(id, path) { @deletions.row(path) is none }
    }
  }
}

// Every release has its list of files, so that `needs` overlooks none. Just their files have a
// size.
pub spec fn Catalog.is_whole(self) -> Bool {
  has_lists = every id: ReleaseId { (@releases.row(id) is not none) == @file_lists.knows(id) }

  has_sizes = every id: ReleaseId {
    every path: FilePath {
      if @needs(id, path) {
        @releases.row(id) is not none and @sizes.row(path) is not none
      }
    }
  }

  has_no_strays = every path: FilePath {
    if @sizes.row(path) is not none {
      any id: ReleaseId { @needs(id, path) }
    }
  }

  has_lists and has_sizes and has_no_strays
}

// What every change to the catalog does. It keeps the catalog safe and whole, a release that's
// still there keeps its date and loses no file, and a file keeps its size. If the revision is the
// same, so is all that a preview was worked out from.
pub spec fn Catalog.follows(self, was: Catalog) -> Bool {
  opaque

  claim if identical(self, was) { result }

  keeps_files = every id: ReleaseId {
    if was.releases.row(id) is not none and @releases.row(id) is not none {
      @releases.row(id)?.date == was.releases.row(id)?.date and every path: FilePath {
        if was.needs(id, path) { @needs(id, path) }
      }
    }
  }

  keeps_sizes = every path: FilePath {
    if was.sizes.row(path) is some(size) and @sizes.row(path) is some(now) { now == size }
  }

  is_unchanged = identical(self, Catalog { ..was, deletions: @deletions })
  keeps_files
    and keeps_sizes
    and @file_lists.rewrites_nothing(was.file_lists)
    and (@revision > was.revision or is_unchanged)
    and (if was.is_safe() { @is_safe() })
    and (if was.is_whole() { @is_whole() })
}

// Whether no release has been retired, restored or removed, and no deletion list has changed.
pub spec fn Catalog.has_same_prunings(self, was: Catalog) -> Bool {
  identical(@deletions, was.deletions) and every id: ReleaseId {
    @retirement(id) == was.retirement(id) and if was.lists(id) { @lists(id) }
  }
}

// Whether the projects, the deletion lists and the releases are the same, but for this one's files.
pub spec fn Catalog.differs_only_in_files(self, was: Catalog, id: ReleaseId) -> Bool {
  identical(@projects, was.projects)
    and identical(@deletions, was.deletions)
    and @releases.row(id) is some(release)
    and was.releases.row(id) is some(earlier)
    and release == Release { ..earlier, file_count: release.file_count }
    and every other: ReleaseId {
      if other != id {
        @releases.row(other) == was.releases.row(other) and @has_same_files(was, other)
      }
    }
}

pub spec fn Catalog.has_same_files(self, was: Catalog, id: ReleaseId) -> Bool {
  every path: FilePath { @needs(id, path) == was.needs(id, path) }
}
