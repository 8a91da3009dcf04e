// Which files each release has, and which releases use each file.
//
// The store writes the whole of a row that changes, and a release may have very many files. So each
// request's files get a row of their own, which is never edited: a PUBLISH saves a manifest, and
// each ATTACH an attachment. Only this module tells the two apart, besides safeguards.stet, which
// checks it.
import server/store
import ./names { FilePath, ReleaseId }
import ./weights

// The files that one request gave a release.
pub data FileList { paths: List<FilePath> }

pub data FileListIndexes { path: store.Index<FilePath> }

pub FileListIndexes is store.Indexes<any store.SavedKey, FileList> {
  fn add_keys(edit self, _key: K, list: FileList) {
    claim every path: FilePath {
      @path.has(path) == ((old @path).has(path) or list.paths.has(path))
    }

    for path in list.paths { @path.add(path) }
  }
}

// Names the files of one ATTACH, by their release and the number of files that it had until then.
pub type AttachmentId = (ReleaseId, Int)

type Manifests = store.Table<ReleaseId, FileList, store.InMemory, FileListIndexes>
type Attachments = store.Table<AttachmentId, FileList, store.InMemory, FileListIndexes>

pub data FileLists {
  manifests: Manifests = store.Table(),
  attachments: Attachments = store.Table(),
}

pub FileLists is store.Tables

pub fn FileLists.new() -> FileLists { FileLists {} }

// Whether the release has been published, and not yet removed.
pub spec fn FileLists.knows(self, id: ReleaseId) -> Bool { @manifests.row(id) is not none }

pub spec fn FileLists.holds(self, id: ReleaseId, path: FilePath) -> Bool {
  opaque

  (@manifests.row(id) is some(manifest) and manifest.paths.has(path))
    or is_attached(@attachments, id, path)
}

spec fn is_attached(attachments: Attachments, id: ReleaseId, path: FilePath) -> Bool {
  opaque

  any count: Int {
    attachments.row((id, count)) is some(attachment) and attachment.paths.has(path)
  }
}

// A list of paths is saved only once, or else a command would take disk for files that it doesn't
// name.
pub spec fn FileLists.rewrites_nothing(self, was: FileLists) -> Bool {
  keeps_manifests = every id: ReleaseId {
    if was.manifests.row(id) is some(earlier) and @manifests.row(id) is some(now) { now == earlier }
  }

  keeps_attachments = every id: AttachmentId {
    if was.attachments.row(id) is some(earlier) and @attachments.row(id) is some(now) {
      now == earlier
    }
  }

  keeps_manifests and keeps_attachments
}

// ## Changes

// Whether this release has gained just these files, and no other release has gained or lost any.
pub spec fn FileLists.has_gained(self, was: FileLists, id: ReleaseId, paths: [FilePath]) -> Bool {
  every other: ReleaseId {
    every path: FilePath {
      @holds(other, path) == (was.holds(other, path) or (other == id and paths.has(path)))
    }
  }
}

pub fn FileLists.publish(edit self, id: ReleaseId, take paths: List<FilePath>) {
  claim @rewrites_nothing(old self) and @has_gained(old self, id, old paths)
  claim every other: ReleaseId { @knows(other) == (other == id or (old self).knows(other)) }

  @manifests.insert(id, FileList { paths })
}

// `file_count` is how many files the release has without these.
pub fn FileLists.attach(edit self, id: ReleaseId, file_count: Int, take paths: List<FilePath>) {
  claim @rewrites_nothing(old self) and @has_gained(old self, id, old paths)
  claim every other: ReleaseId { @knows(other) == (old self).knows(other) }

  add_attachment(edit @attachments, (id, file_count), paths)
}

fn add_attachment(edit attachments: Attachments, key: AttachmentId, take paths: List<FilePath>) {
  claim every id: ReleaseId {
    every path: FilePath {
      is_attached(attachments, id, path)
        == (is_attached(old attachments, id, path) or (id == key.0 and (old paths).has(path)))
    }
  }

  attachments.insert(key, FileList { paths })
}

pub fn FileLists.remove(edit self, ids: [ReleaseId]) {
  claim every id: ReleaseId {
    identical(@manifests.row(id), if ids.has(id) { none } else { (old @manifests).row(id) })
  }

  claim every key: AttachmentId {
    @attachments.row(key) is none or identical(@attachments.row(key), (old @attachments).row(key))
  }

  claim every id: ReleaseId {
    every path: FilePath {
      @holds(id, path) == ((old self).holds(id, path) and not ids.has(id))
    }
  }

  for id in ids {
    @manifests.remove(id)
    remove_attachments(edit @attachments, id)
  }
}

fn remove_attachments(edit attachments: Attachments, id: ReleaseId) {
  claim every key: AttachmentId {
    identical(attachments.row(key), if key.0 == id { none } else { (old attachments).row(key) })
  }

  claim every other: ReleaseId {
    every path: FilePath {
      is_attached(attachments, other, path)
        == (other != id and is_attached(old attachments, other, path))
    }
  }

  keys = attachments.keys_in(:under(id))
  prove every key: AttachmentId {
    keys.has(key) == (key.0 == id and attachments.row(key) is not none)
  }

  for done, key in keys {
    invariant every other: AttachmentId {
      identical(
        attachments.row(other),
        if keys[..done].has(other) { none } else { (old attachments).row(other) },
      )
    }

    attachments.remove(key)
  }
}

// ## A release's files

pub fn FileLists.paths(self, id: ReleaseId) -> List<FilePath> {
  claim every path: FilePath { result.has(path) == @holds(id, path) }

  manifest = @manifests.get(id) else panic("a release in the catalog has a manifest")
  var paths = take manifest.paths
  paths.append(attached_paths(@attachments, id))
  paths
}

fn attached_paths(attachments: Attachments, id: ReleaseId) -> List<FilePath> {
  claim every path: FilePath { result.has(path) == is_attached(attachments, id, path) }

  var paths = List<FilePath>()
  for row in attachments.all().under(id) {
    invariant every path: FilePath {
      paths.has(path) == any count: Int {
        not _rest.rows_left().has((id, count))
          and attachments.row((id, count)) is some(attachment)
          and attachment.paths.has(path)
      }
    }

    paths.append(row.value().paths)
  }

  paths
}

// This copies no paths, since it has to work in a catalog that has outgrown its memory.
pub fn FileLists.weight(self, id: ReleaseId) -> Int {
  var weight = @manifests.read(id, it => weights.of_files(it.paths, id))
    else panic("a release in the catalog has a manifest")
  for row in @attachments.all().under(id) {
    weight += row.read(it => weights.of_files(it.paths, id))
  }

  weight
}

// ## A file's users

// Counts the releases that use the file, whether they're listed or retired.
pub fn FileLists.count_users(self, path: FilePath) -> Int {
  claim (result > 0) == any id: ReleaseId { @holds(id, path) }
  claim every id: ReleaseId {
    every other: ReleaseId {
      if @holds(id, path) and @holds(other, path) and id != other { result > 1 }
    }
  }

  @manifests.count_by(it => it.path, path) + count_attached(@attachments, path)
}

fn count_attached(attachments: Attachments, path: FilePath) -> Size {
  claim (result > 0) == any id: ReleaseId { is_attached(attachments, id, path) }
  claim every id: ReleaseId {
    every other: ReleaseId {
      if is_attached(attachments, id, path)
          and is_attached(attachments, other, path)
          and id != other {
        result > 1
      }
    }
  }

  prove every key: AttachmentId {
    if attachments.row(key) is some(attachment) and attachment.paths.has(path) {
      is_attached(attachments, key.0, path)
    }
  }

  attachments.count_by(it => it.path, path)
}

pub fn FileLists.users(self, path: FilePath) -> List<ReleaseId> {
  claim every id: ReleaseId { result.has(id) == @holds(id, path) }

  var users = @manifests.all_with_key(it => it.path, path).keys()
  attached = @attachments.all_with_key(it => it.path, path).keys().map(key => key.0)
  prove every key: AttachmentId {
    if @attachments.row(key) is some(attachment) and attachment.paths.has(path) {
      is_attached(@attachments, key.0, path) and attached.has(key.0)
    }
  }

  prove every id: ReleaseId { attached.has(id) == is_attached(@attachments, id, path) }
  users.append(attached)
  users
}

// This stops at the first that passes, since a file may have very many users.
pub fn FileLists.has_user(self, path: FilePath, test: pure fn(ReleaseId) -> Bool) -> Bool {
  claim result == any id: ReleaseId { @holds(id, path) and test(id) }

  for row in @manifests.all_with_key(it => it.path, path) {
    if test(row.key()) { return true }
  }

  for row in @attachments.all_with_key(it => it.path, path) {
    invariant every key: AttachmentId {
      if @attachments.row(key) is some(attachment)
          and attachment.paths.has(path)
          and not _rest.rows_left().has(key) {
        not test(key.0)
      }
    }

    if test(row.key().0) { return true }
  }

  prove every id: ReleaseId {
    if is_attached(@attachments, id, path) { not test(id) }
  }

  false
}
