import ./desk { Desk, file_lines, grace, small_server }
import ./limits { Limits }
import ./names { FilePath }

const unsaved = "ERR unsaved nothing was changed; see the server's log"

const memory = 240_000

// These are written from README.md's rule, for the paths of `file_lines` and a release like "p 10".
const path_bytes = 7
const name_bytes = 3
const project_weight = 1_500
const deletion_weight = 180 + 6 * path_bytes
const record_weight = 500 + 150 + 2 * name_bytes  // a confirmed pruning of one release
const pruning_limit = memory / 24

fn release_weight(files: Int) -> Int { 4_500 + files * (180 + 6 * (path_bytes + name_bytes)) }

fn room_to_collect(weight: Int) -> Int { 5 * weight }

// Returns how many releases of one file were accepted.
fn fill(edit desk: Desk, first: Int) -> Int {
  var version = first
  loop {
    reply = desk.send("PUBLISH p {version} 2020-01-01; {file_lines(version, 1)}")
    if reply == unsaved { return version - first }
    expect reply == "OK files=1"
    version += 1
  }
}

// How many of those fit in the project, beside this much else.
fn releases_that_fit(other: Int) -> Int { (memory - project_weight - other) / release_weight(1) }

test "the catalog stops growing where a pruning would have no room, and DONE gives room back" {
  var desk = small_server(memory)
  expect fill(edit desk, 10) == releases_that_fit(room_to_collect(pruning_limit))
  expect desk.send("ATTACH p 10; {file_lines(0, 20)}") == unsaved
  expect desk.send("ATTACH p 10; {file_lines(10, 1)}") == "OK added=0 files=1"
  expect desk.send("PUBLISH p 10 2020-01-01; 1 a").starts_with("ERR exists ")

  desk.accept("PROPOSE all")
  desk.confirm_marks()
  desk.finish(1)
  expect fill(edit desk, 50) == 2
  desk.accept("PROJECT q 0 0")
  expect desk.send("PROJECT r 0 0") == unsaved
}

test "a heavy release keeps room for itself until its list is done" {
  var desk = small_server(memory)
  desk.accept("PUBLISH p 99 2020-01-01; {file_lines(0, 100)}")
  heavy = release_weight(100)
  var filled = fill(edit desk, 10)
  expect filled == releases_that_fit(heavy + room_to_collect(heavy))

  desk.prune("p 99")
  expect fill(edit desk, 30) == 0

  desk.now += grace
  desk.accept("COLLECT 1")
  list = 100 * deletion_weight
  filled += fill(edit desk, 30)
  expect filled == releases_that_fit(list + room_to_collect(list) + record_weight)

  desk.accept("DONE 1")
  filled += fill(edit desk, 50)
  expect filled == releases_that_fit(room_to_collect(pruning_limit) + record_weight)
}

test "marks can't take the room for pruning, nor keep one release from being pruned" {
  name = "p".repeat(64)
  var desk = Desk(["PROJECT {name} 0 0"])
  desk.limits = Limits { memory: 10 * memory }
  for version in 10..999 {
    if desk.send("PUBLISH {name} {version} 2020-01-01; 1 a") == unsaved { break }
  }

  var maintainers = 0
  while desk.send("PROPOSE all") != unsaved {
    maintainers += 1
    desk.maintainer = "{maintainers}"
  }

  expect maintainers > 0 and weigh(desk.state).memory_needed() <= 11 * memory
  for version in 100..110 { desk.prune("{name} {version}") }
  for number in 1..=10 { desk.finish(number) }
}

test "a catalog that's too full for its memory takes no new pruning, but finishes what it can" {
  var desk = Desk(["PROJECT p 0 0"])
  for version in 10..60 {
    desk.accept("PUBLISH p {version} 2020-01-01; {file_lines(version, 1)}")
  }

  desk.accept("PROPOSE 30")
  desk.confirm_marks()
  desk.accept_all(["MARK p 49", "PREVIEW"])

  desk.limits = Limits { memory }
  for request in ["MARK p 48", "PREVIEW", "CONFIRM 2"] { expect desk.send(request) == unsaved }
  desk.finish(1)
  desk.accept("CLEAR")
  desk.prune("p 49")
  desk.finish(desk.last_pruning)
}

type Version = Int where 10 <= it <= 17
type Count = Int where 1 <= it <= 130
type Number = Int where 1 <= it <= 4

type Step =
  | publish(Version, Count)
  | attach(Version, Count)
  | fill
  | mark(Version)
  | prune(Version)
  | prune_all
  | restore(Number)
  | collect(Number)
  | done(Number)
  | restart

fn take_step(edit desk: Desk, step: Step, at: Int) {
  requests: List<Text> = match step {
    :publish(version, count) => ["PUBLISH p {version} 2020-01-01; {file_lines(version, count)}"]
    :attach(version, count) => ["ATTACH p {version}; {file_lines(0, count)}"]
    :mark(version) => ["MARK p {version}"]
    :prune(version) => ["MARK p {version}", "PREVIEW"]
    :prune_all => ["PROPOSE all", "PREVIEW"]
    :restore(number) => ["RESTORE {number}"]
    :collect(number) => ["COLLECT {number}"]
    :done(number) => ["DONE {number}"]
    :fill | :restart => []
  }

  for request in requests { _ = desk.send(request) }
  if step is :fill { _ = fill(edit desk, 100 * (at + 1)) }
  if step is :restart { desk.state.budget = Budget() }
  if desk.state.prunings.previews.get("ann") is some(preview) {
    _ = desk.send("CONFIRM {preview.number}")
    desk.now += grace
  }
}

test "whatever has happened, the estimate isn't too low, and every release can be pruned" (
  steps: [Step; 10],
) {
  set_time_limit(120s)
  var desk = small_server(memory)
  for at, step in steps {
    take_step(edit desk, step, at)
    load = weigh(desk.state)
    expect load.memory_needed() <= memory * 11 / 10
    if desk.state.budget.estimate.get(only_row) is some(estimate) {
      expect estimate.catalog >= load.catalog and estimate.records >= load.records
      expect estimate.heaviest >= load.heaviest
    }
  }

  for row in desk.rows("RELEASES p") {
    var trial = copy desk
    trial.accept("CLEAR")
    trial.prune("p {row.cut(' ').0}")
    trial.finish(trial.last_pruning)
  }
}

test "with 8G, the largest catalog that the counts allow has room" {
  file = weights.of_file(FilePath("x".repeat(255)), 128)
  catalog = 100_000 * (weights.project + weights.release) + 2_000_000 * file
  expect Load { catalog, heaviest: 10_000 * weights.release + 200_000 * file }.memory_needed()
    < Limits.for_server(8 << 30).memory
}
