// What one request has found out about widely shared files.
//
// Searching a file's users again for each release that has it would be far too slow if it has
// thousands. But a server may have no room to remember something about every file. So a request
// remembers answers only for the files that have many users, which are few.
import ./names { FilePath }

const few_users = 8

pub type Memo<T> { pub readonly answers: Map<FilePath, T> = Map() }

pub fn Memo.new<T>() -> Memo<T> { Memo {} }

pub fn Memo.recall(self, path: FilePath) -> edit T? { @answers.get(path) }

// Remembers what `search` finds, if the file has many `users`. Otherwise it doesn't search.
pub fn Memo.remember(edit self, path: FilePath, users: Int, search: pure fn() -> T) {
  claim every other: FilePath {
    if @answers.has(other) { other == path or (old @answers).has(other) }
  }

  if users > few_users { @answers[path] = search() }
}
