// Adds releases to the catalog, and files to its releases.
part of catalog

pub fn Catalog.publish(edit self, release: NewRelease, today: time.Date) {
  claim if succeeds { @follows(old self) }
  claim if succeeds { @has_same_prunings(old self) }
  claim if succeeds and (old self).is_whole() {
    every path: FilePath { @needs(release.id, path) == release.files.has(path) }
  }

  NewRelease { id, date, files } = release
  if not @projects.has(id.project) { fail Refusal.no_project(id.project) }
  if @releases.has(id) { fail Refusal.release_exists(id) }

  // A mistyped year would take the place of the project's newest release. It may already be
  // tomorrow where the release was made.
  if time.days_between(today, date) > 1 { fail Refusal.future_date }

  limits.check_release_count(@releases.size() + 1)

  @enter_files(files)
  @releases.insert(id, Release { date, file_count: files.size })
  @file_lists.publish(id, files.keys())
  @revision += 1
  prove every path: FilePath {
    @needs(id, path) == (files.has(path) or (old self).needs(id, path))
  }
}

// Adds to a listed release those of these files that it doesn't have yet, and returns how many.
pub fn Catalog.attach(
  edit self,
  id: ReleaseId,
  files: Map<FilePath, FileSize>,
  limits: Limits,
) -> Size {
  claim if succeeds { @follows(old self) }
  claim if succeeds {
    (old self).lists(id) and @differs_only_in_files(old self, id)
  }

  claim if succeeds {
    every path: FilePath {
      @needs(id, path) == ((old self).needs(id, path) or files.has(path))
        and @sizes.row(path) == (files.get(path) else (old @sizes).row(path))
    }
  }

  claim if succeeds and result == 0 { identical(self, old self) }

  release = @listed_release(id)
  added = without(files, @paths(id))
  if not added.is_empty() {
    limits.check_one_release(@bulk([id]).plus(Bulk.of_files(added.keys(), id)))
  }

  @enter_files(added)
  for path, size in files {
    if @size(path) != size { fail Refusal.other_size(path, @size(path)) }
  }

  if added.is_empty() { return 0 }
  @releases.put(id, Release { ..release, file_count: release.file_count + added.size })
  @file_lists.attach(id, release.file_count, added.keys())
  @revision += 1
  added.size
}

fn without(files: Map<FilePath, FileSize>, paths: [FilePath]) -> Map<FilePath, FileSize> {
  claim every path: FilePath {
    result.get(path) == if paths.has(path) { none } else { files.get(path) }
  }

  var rest = copy files
  for path in paths { rest.swap_remove(path) }
  rest
}

// Records the sizes of files that a release is about to gain, and counts them toward the limit.
fn Catalog.enter_files(edit self, files: Map<FilePath, FileSize>) {
  claim identical(self, Catalog { ..old self, sizes: @sizes, entries: @entries })
  claim if succeeds {
    every path: FilePath {
      if files.has(path) {
        @sizes.row(path) is not none and @deletions.row(path) is none
      } else {
        @sizes.row(path) == (old @sizes).row(path)
      }
    }
  }

  claim every path: FilePath {
    if (old @sizes).row(path) is some(size) { @sizes.row(path) == size }
  }

  limits.check_entry_count(@entries + files.size)
  for path, size in files {
    invariant every other: FilePath {
      if files.has(other) and not _rest.has(other) {
        @sizes.row(other) is not none and @deletions.row(other) is none
      }
    }

    invariant every other: FilePath {
      files.has(other) or @sizes.row(other) == (old @sizes).row(other)
    }

    if @deletions.get(path) is some(deletion) { fail Refusal.being_deleted(path, deletion.pruning) }
    match @sizes.get(path) {
      some(known) => if known != size { fail Refusal.other_size(path, known) }
      none => {
        @check_not_nested(path)
        @sizes.insert(path, size)
      }
    }
  }

  @entries += files.size
}

// Deleting a folder, or a link to one, would take away the files that are inside it. So no path in
// a release or on a deletion list may lead through another.
fn Catalog.check_not_nested(self, path: FilePath) {
  inside = "{path}/"
  if @sizes.count_prefix(inside) > 0 or @deletions.count_prefix(inside) > 0 {
    fail Refusal.file_and_folder(path)
  }

  for folder in names.folders_of(path) {
    if @sizes.has(folder) or @deletions.has(folder) { fail Refusal.file_and_folder(folder) }
  }
}
