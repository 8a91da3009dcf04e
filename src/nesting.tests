// A path on a deletion list takes with it whatever is inside it. These tests draw releases whose
// paths lead through each other, or only look as if they do.
import ./desk { Desk, grace }

// "a-b" and "a.b" sort between "a" and "a/b".
const paths: List<Text> = ["a", "a-b", "a.b/c", "a/b", "a/b/c", "a/b/c/d", "a/bc", "ab", "b/a"]

type Choice = Int where 0 <= it <= 8
type Fate = listed | retired | collected | done
type Drawn { first: Choice, second: Choice, fate: Fate }

fn is_inside(inner: Str, outer: Str) -> Bool { inner.starts_with("{outer}/") }

test "no deletion takes a needed file with it, and paths that don't nest are accepted" (
  releases: [Drawn; 6],
) {
  var desk = Desk(["PROJECT p 0 0"])
  var needed = List<Text>(), doomed = List<Text>()
  for version, release in releases {
    files = Set.of([paths[release.first], paths[release.second]]).keys()
    on_disk = needed + doomed + files
    can_exist = not on_disk.any(inner => on_disk.any(outer => is_inside(inner, outer)))
    is_allowed = can_exist and not files.any(path => doomed.has(path))

    lines = files.map(path => "1 {path}").join(";")
    is_published = desk.send("PUBLISH p {version} 2020-01-01;{lines}").starts_with("OK")
    if is_published and release.fate is not :listed {
      desk.prune("p {version}")
      desk.now += grace
    }

    if is_published {
      match release.fate {
        :listed | :retired => needed.extend(files)
        :collected => doomed.extend(desk.rows("COLLECT {desk.last_pruning}"))
        :done => desk.finish(desk.last_pruning)
      }
    }

    expect not needed.any(path => doomed.any(gone => path == gone or is_inside(path, gone)))
    expect is_published == is_allowed
  }
}
