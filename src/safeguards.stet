// What no change to the catalog may do, whichever command makes it. Each function compares the
// catalog before and after a change, and reads only the rows that the change touched.
import time
import ./catalog { Catalog }
import ./file_lists { FileList, FileLists }
import ./names { FilePath }

// A file that's put on a deletion list is in no release, and a release that's added, or that
// gains files, has no file that's on one.
pub fn spares_needed_files(before: Catalog, after: Catalog) -> Bool {
  FileLists { manifests, attachments } = after.file_lists
  after.deletions.all_changes(before.deletions, (path, _, deletion) => {
    deletion is none or has_lost_its_users(path, before.file_lists, after.file_lists)
  })
    and manifests.all_changes(before.file_lists.manifests, (_, _, list) => is_spared(list, after))
    and attachments.all_changes(
      before.file_lists.attachments,
      (_, _, list) => is_spared(list, after),
    )
}

// This searches the indexes of `before`, since those of `after` are slow in a large change.
fn has_lost_its_users(path: FilePath, before: FileLists, after: FileLists) -> Bool {
  manifests = before.manifests.all_with_key(it => it.path, path).keys()
  attachments = before.attachments.all_with_key(it => it.path, path).keys()
  not manifests.any(id => after.manifests.has(id))
    and not attachments.any(id => after.attachments.has(id))
}

fn is_spared(list: FileList?, catalog: Catalog) -> Bool {
  if list is some(added) { added.paths.all(path => not catalog.deletions.has(path)) } else { true }
}

// A release has one manifest, from when it's published until it's removed. It gains attachments
// only while it's listed, and keeps them as long. None of these is ever edited.
pub fn keeps_file_lists(before: Catalog, after: Catalog) -> Bool {
  FileLists { manifests, attachments } = after.file_lists
  manifests.all_changes(before.file_lists.manifests, (id, was, manifest) => {
    was is none or (manifest is none and not after.releases.has(id))
  })
    and attachments.all_changes(before.file_lists.attachments, ((id, _), was, attachment) => {
      if was is none {
        before.is_listed(id)
      } else {
        attachment is none and not after.releases.has(id)
      }
    })
    and after.releases.all_changes(
      before.releases,
      (id, was, _) => was is not none or manifests.has(id),
    )
}

// A release is removed only if it was already retired, and its grace period has ended.
pub fn waits_out_grace(before: Catalog, after: Catalog, now: Moment) -> Bool {
  after.releases.all_changes(before.releases, (_, was, release) => {
    release is not none or (was?.retirement is some(retirement) and retirement.due <= now)
  })
}

// Previews rely on this to tell that they're stale.
pub fn counts_every_change(before: Catalog, after: Catalog) -> Bool {
  is_unchanged = after.projects.all_changes(before.projects, (_, _, _) => false)
    and after.releases.all_changes(before.releases, (_, _, _) => false)
    and after.file_lists.manifests.all_changes(before.file_lists.manifests, (_, _, _) => false)
    and after.file_lists.attachments.all_changes(before.file_lists.attachments, (_, _, _) => false)
    and after.sizes.all_changes(before.sizes, (_, _, _) => false)
  after.revision > before.revision or (after.revision == before.revision and is_unchanged)
}

// A release that's retired or removed isn't pinned or recent, and the project is left with as many
// newer ones as it wants to keep.
pub fn honors_policies(before: Catalog, after: Catalog, today: time.Date) -> Bool {
  after.releases.all_changes(before.releases, (id, was, release) => {
    earlier = was else return true
    is_newly_retired = earlier.retirement is none and release?.retirement is not none
    if release is not none and not is_newly_retired { return true }

    policy = after.projects.get(id.project) else return false
    newer =
      after.releases.all_by(it => it.listed).under(id.project).after((id.project, earlier.date))
    not earlier.is_pinned
      and time.days_between(earlier.date, today) >= policy.days
      and newer.count() >= policy.newest
  })
}
