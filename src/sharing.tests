// A file that many releases share is counted in another way than the rest, and the model has too
// few releases to have one. Here each of three files is in about nine of twelve.
import ./desk { Desk }

type Version = Int where 0 <= it <= 11
type Common = Int where 0 <= it <= 3

// A release has a byte of its own, and each common file but the one that it lacks, if there is one.
fn bytes_of(versions: [Int], lacks: [Common]) -> Int {
  used = [0, 1, 2].filter(file => versions.any(version => lacks[version] != file))
  versions.size + used.sum(file => 16 << file)
}

fn freed_by(gone: [Int], listed: [Int], lacks: [Common]) -> Int {
  bytes_of(listed, lacks) - bytes_of(listed.filter(version => not gone.has(version)), lacks)
}

test "footprints and proposals are right for files that many releases share" (
  lacks: [Common; 12],
  first_retired: Version,
  retired_count: Version,
  marked: Version,
) {
  set_time_limit(120s)
  var desk = Desk(["PROJECT p 0 0"]), listed = List<Int>()
  retired = List.filled_by(retired_count, at => (first_retired + at) % 12)
  gone = retired.filter(version => version != marked)
  for version in 0..12 {
    common = [0, 1, 2].filter(file => file != lacks[version]).map(file => "{16 << file} c{file}")
    desk.accept("PUBLISH p {version} 2020-01-01; 1 own{version}; {common.join(";")}")
    if gone.has(version) { desk.accept("MARK p {version}") } else { listed.push(version) }
  }

  if not gone.is_empty() { desk.confirm_marks() }

  rows = desk.rows("RELEASES p")
  for version in listed {
    own = freed_by([version], listed, lacks)
    shared = bytes_of([version], lacks) - own
    expect rows.has("{version} 2020-01-01 removable own={own} shared={shared}")
  }

  desk.accept("MARK p {marked}")
  most = bytes_of(listed, lacks)
  expect desk.send("PROPOSE {most + 1}")
    == "ERR unreachable the policies allow at most {most} to be freed"

  for short in 0..most by 7 {
    target = most - short
    var trial = copy desk
    proposed = trial.rows("PROPOSE {target}")
    added = listed.filter(version => proposed.has("p {version} 2020-01-01"))
    chosen = added + [marked]
    freed = freed_by(chosen, listed, lacks)
    expect freed >= target
    expect trial.send("MARKS").ends_with(" freed={freed} shared={bytes_of(chosen, lacks) - freed}")
    for spared in added {
      expect freed_by(chosen.filter(version => version != spared), listed, lacks) < target
    }
  }
}
