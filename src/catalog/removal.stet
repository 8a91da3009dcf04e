// Retires releases, and then restores them, or removes them and lists their files for deletion.
part of catalog

pub fn Catalog.retire(edit self, ids: [ReleaseId], retirement: Retirement, today: time.Date) {
  claim if succeeds { @follows(old self) }

  // No pinned, recent or newest release is retired, and nothing else stands in the way.
  claim succeeds == every id in ids { (old self).may_go(id, today) }

  // However many go at once, a project is left with all the newer ones that it wants to keep.
  claim if succeeds {
    every id in ids { @has_enough_newer(id) }
  }

  // These releases stop being listed, and no others do.
  claim if succeeds {
    every id: ReleaseId { @lists(id) == ((old self).lists(id) and not ids.has(id)) }
  }

  claim if succeeds {
    every id: ReleaseId {
      was = (old @releases).row(id)
      @releases.row(id) == if ids.has(id) { with_retirement(was, retirement) } else { was }
    }
  }

  claim identical(self, Catalog { ..old self, releases: @releases, revision: @revision })

  @check_removable(ids, today)
  for id in ids { @releases.put(id, Release { ..@release(id), retirement }) }
  @revision += 1
  prove every id in ids { @has_enough_newer(id) } by {
    keeps_enough_newer(old self, self, ids, id, today)
  }
}

pub spec fn with_retirement(row: Release?, retirement: Retirement?) -> Release? {
  Release { ..(try row), retirement }
}

// Lists retired releases again.
pub fn Catalog.restore(edit self, ids: [ReleaseId]) {
  claim succeeds == every id in ids { (old @releases).row(id) is not none }
  claim if succeeds { @follows(old self) }
  claim if succeeds {
    every id: ReleaseId {
      was = (old @releases).row(id)
      @releases.row(id) == if ids.has(id) { with_retirement(was, none) } else { was }
    }
  }

  for id in ids {
    @releases.put(id, Release { ..@release(id), retirement: none })
  }

  @revision += 1
}

// Removes retired releases for good. Each file that no other release uses, whether listed or
// retired, goes on the pruning's deletion list.
pub fn Catalog.remove(edit self, ids: [ReleaseId], pruning: PruningNumber) {
  claim if (old self).has_each_once(ids) { succeeds }
  claim if succeeds { @follows(old self) }
  claim if succeeds {
    every id in ids { not @file_lists.knows(id) }
  }

  claim if succeeds {
    every id: ReleaseId {
      @releases.row(id) == if ids.has(id) { none } else { (old @releases).row(id) }
    }
  }

  // Only their files go on the list, each with the size that it had.
  claim if succeeds {
    every path: FilePath {
      @has_stayed(old self, path)
        or (@has_moved(old self, path, pruning) and any id in ids { (old self).needs(id, path) })
    }
  }

  // No space is left behind: a file of theirs is either on the list, or still needed.
  claim if succeeds {
    every path: FilePath {
      if any id in ids { (old self).needs(id, path) } {
        @deletions.row(path)?.pruning == pruning or any other: ReleaseId { @needs(other, path) }
      }
    }
  }

  // This comes first, since a lookup in an index is slow once the change has many edits to it.
  paths = @used_only_by(ids)
  @take_out(ids)
  @put_on_list(paths, pruning)
  @revision += 1
}

pub spec fn Catalog.has_each_once(self, ids: [ReleaseId]) -> Bool {
  ids.all_distinct(id => id) and every id in ids { @releases.row(id) is not none }
}

// Returns the files of these releases that no other release uses. They're sorted, since the store
// finds and edits rows much faster in order.
fn Catalog.used_only_by(self, ids: [ReleaseId]) -> List<FilePath> {
  claim every path: FilePath {
    is_theirs = any id in ids { @needs(id, path) }
    is_shared = any id: ReleaseId { @needs(id, path) and not ids.has(id) }
    result.has(path) == (is_theirs and not is_shared)
  }

  going = Set.of(ids)
  var paths = each_once(@paths_of_all(ids))
  paths.retain(path => not @is_used_outside(path, going))
  paths
}

fn Catalog.paths_of_all(self, ids: [ReleaseId]) -> List<FilePath> {
  claim every path: FilePath {
    result.has(path) == any id in ids { @needs(id, path) }
  }

  var paths = List<FilePath>()
  for id in ids { paths.append(@paths(id)) }

  paths
}

// Takes these releases out of the catalog.
fn Catalog.take_out(edit self, ids: [ReleaseId]) {
  claim if (old self).has_each_once(ids) { succeeds }
  claim identical(self, Catalog {
    ..old self,
    releases: @releases,
    file_lists: @file_lists,
    entries: @entries,
  })

  claim if succeeds {
    every id: ReleaseId {
      @releases.row(id) == (if ids.has(id) { none } else { (old @releases).row(id) })
        and @file_lists.knows(id) == ((old @file_lists).knows(id) and not ids.has(id))
    }
  }

  claim @file_lists.rewrites_nothing(old @file_lists)
  claim if succeeds {
    every id: ReleaseId {
      every path: FilePath {
        @needs(id, path) == ((old self).needs(id, path) and not ids.has(id))
      }
    }
  }

  for id in ids {
    @entries -= @release(id).file_count
    @releases.remove(id)
  }

  @file_lists.remove(ids)
}

// Moves these files to the pruning's deletion list.
fn Catalog.put_on_list(edit self, paths: [FilePath], pruning: PruningNumber) {
  claim identical(self, Catalog { ..old self, sizes: @sizes, deletions: @deletions })
  claim every path: FilePath {
    if paths.has(path) { @has_moved(old self, path, pruning) } else { @has_stayed(old self, path) }
  }

  for done, path in paths {
    invariant every other: FilePath {
      if paths[..done].has(other) {
        @has_moved(old self, other, pruning)
      } else {
        @has_stayed(old self, other)
      }
    }

    @deletions.insert(path, Deletion { pruning, size: @size(path) })
    @sizes.remove(path)
  }
}

// Whether the file was on no deletion list, and is now on this pruning's with the size that it had.
pub spec fn Catalog.has_moved(self, was: Catalog, path: FilePath, pruning: PruningNumber) -> Bool {
  was.deletions.row(path) is none
    and was.sizes.row(path) is some(size)
    and @deletions.row(path) == Deletion { pruning, size }
    and @sizes.row(path) is none
}

pub spec fn Catalog.has_stayed(self, was: Catalog, path: FilePath) -> Bool {
  @deletions.row(path) == was.deletions.row(path) and @sizes.row(path) == was.sizes.row(path)
}

// ## Deletion lists

// The files to delete, in the order of their paths, and the space that they take.
pub data DeletionList { paths: List<FilePath>, bytes: Int }

pub fn Catalog.deletion_list(self, pruning: PruningNumber) -> DeletionList {
  // It has all of the pruning's files and no others, and none is given or counted twice.
  claim every path: FilePath {
    result.paths.has(path) == (@deletions.row(path)?.pruning == pruning)
  }

  claim result.paths.all_distinct(path => path)
  claim result.bytes == result.paths.sum(path => @deletions.row(path)?.size else 0)

  rows = @deletions.all_with_key(it => it.pruning, pruning).to_list()
  DeletionList { paths: rows.map(row => row.0), bytes: rows.sum(row => row.1.size) }
}

// Forgets files that have been deleted, so that a new release may use their paths.
pub fn Catalog.drop_deletion_list(edit self, pruning: PruningNumber) {
  claim @follows(old self)
  claim every path: FilePath {
    was = (old @deletions).row(path)
    @deletions.row(path) == if was?.pruning == pruning { none } else { was }
  }

  paths = @deletions.all_with_key(it => it.pruning, pruning).keys()
  for done, path in paths {
    invariant every other: FilePath {
      @deletions.row(other)
        == if paths[..done].has(other) { none } else { (old @deletions).row(other) }
    }

    @deletions.remove(path)
  }
}
