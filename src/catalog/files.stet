// Looks up a release's files, and the releases that use a file.
part of catalog

pub fn Catalog.paths(self, id: ReleaseId) -> List<FilePath> {
  claim every path: FilePath { result.has(path) == @needs(id, path) }

  @file_lists.paths(id)
}

pub fn Catalog.size(self, path: FilePath) -> FileSize {
  @sizes.get(path) else panic("a file in a release has a size")
}

pub fn Catalog.weight(self, id: ReleaseId) -> Int { weights.release + @file_lists.weight(id) }

pub fn Catalog.weigh_all(self, ids: [ReleaseId]) -> Int { ids.sum(id => @weight(id)) }

pub fn Catalog.bulk(self, ids: [ReleaseId]) -> Bulk {
  files = ids.sum(id => Int(@release(id).file_count))
  Bulk { releases: ids.size, files, weight: @weigh_all(ids) }
}

// Counts the releases that use the file, whether they're listed or retired.
pub fn Catalog.count_users(self, path: FilePath) -> Int { @file_lists.count_users(path) }

pub spec fn Catalog.is_needed_by(self, path: FilePath, ids: Set<ReleaseId>) -> Bool {
  any id: ReleaseId { ids.has(id) and @needs(id, path) }
}

pub fn Catalog.is_used_by(self, path: FilePath, ids: Set<ReleaseId>) -> Bool {
  claim result == @is_needed_by(path, ids)

  @file_lists.has_user(path, id => ids.has(id))
}

fn Catalog.is_used_outside(self, path: FilePath, ids: Set<ReleaseId>) -> Bool {
  claim result == any id: ReleaseId { @needs(id, path) and not ids.has(id) }

  @file_lists.has_user(path, id => not ids.has(id))
}

// Whether the file is used by a listed release that isn't one of `chosen`.
pub fn Catalog.is_listed_outside(self, path: FilePath, chosen: Set<ReleaseId>) -> Bool {
  claim result == any id: ReleaseId { @needs(id, path) and @lists(id) and not chosen.has(id) }

  @file_lists.has_user(path, id => not chosen.has(id) and @is_listed(id))
}

pub fn Catalog.listed_users(self, path: FilePath) -> List<ReleaseId> {
  claim every id: ReleaseId { result.has(id) == (@needs(id, path) and @lists(id)) }

  var users = @file_lists.users(path)
  users.retain(id => @is_listed(id))
  users
}

pub fn Catalog.count_listed_outside(self, path: FilePath, chosen: Set<ReleaseId>) -> Int {
  @file_lists.users(path).count(id => not chosen.has(id) and @is_listed(id))
}
