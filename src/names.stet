// The names and sizes that requests carry. Each one's form is part of its type, so it's checked
// once, where it's read from a request or from the disk.
import bytes { Bytes }

// The name of a project, or a version.
pub type Name = Text where is_name(it)

// No name sorts before this one.
pub const lowest_name: Name = "+"

expect not is_name_byte(u8(each(0..Int(lowest_name[0]))))

pub data ReleaseId { project: Name, version: Name }

pub ReleaseId is Ordered, Bytes

pub ReleaseId is Shown {
  fn text(self) -> Text { "{@project} {@version}" }
}

pub type PruningNumber = distinct Int

// Where a file is, below the top of the mirror. A file is known by its path, so a path has only one
// spelling. Paths also end up in a script that deletes them, so one can't lead out of the mirror,
// be taken for an option, or hold a space, a quote, a wildcard or a `$`.
pub type FilePath = Text where is_file_path(it)

// Returns the folders that a path leads through, which for "a/b/c" are "a" and "a/b".
pub fn folders_of(path: FilePath) -> List<FilePath> {
  var folders = List<FilePath>()
  for at, byte in path.bytes {
    if byte == '/' { folders.push(FilePath(path[..at])) }
  }

  folders
}

// Sorts the paths, and drops repeats. A Set would take more memory.
pub fn each_once(take paths: List<FilePath>) -> List<FilePath> {
  claim result.all_distinct(path => path)
  claim every path: FilePath { result.has(path) == (old paths).has(path) }

  paths.sort()
  paths.dedup()
  paths
}

pub const max_file_size = 1 << 40

pub type FileSize = Int where 0 <= it <= max_file_size

fn is_name(text: Str) -> Bool {
  1 <= text.size <= 64 and text.bytes.all(c => is_name_byte(c))
}

fn is_file_path(text: Str) -> Bool {
  1 <= text.size <= 255
    and text[0] is not '-' | '~'
    and text.bytes.all(c => is_name_byte(c) or c is '/' | '=' | ',' | '@' | '%' | '^')
    and text.split('/').all(part => part is not "" | "." | "..")
}

fn is_name_byte(c: u8) -> Bool {
  c is 'a'..='z' | 'A'..='Z' | '0'..='9' | '.' | '_' | '-' | '+' | '~' | ':'
}
