import ./desk { Desk, grace }
import ./limits { Limits }
import ./names { FilePath }

const unsaved = "ERR unsaved nothing was changed; see the server's log"

// A release may weigh 34,285 here, and a pruning 10,000.
const memory = 240_000

fn small_server() -> Desk {
  var desk = Desk(["PROJECT p 0 0"])
  desk.limits = Limits { memory }
  desk
}

// Each weighs 240, in a release whose version has two digits.
fn files(prefix: Int, count: Size) -> Text {
  List.filled_by(count, at => "1 {100 + prefix}/{100 + at}").join(";")
}

// Returns how many releases of one file were accepted.
fn fill(edit desk: Desk, first: Int) -> Int {
  var version = first
  loop {
    reply = desk.send("PUBLISH p {version} 2020-01-01; {files(version, 1)}")
    if reply == unsaved { return version - first }
    expect reply == "OK files=1"
    version += 1
  }
}

// How many of those fit in the project, beside this much else.
fn releases_that_fit(other: Int) -> Int { (memory - 1_500 - other) / 4_740 }

// Returns the pruning's number.
fn confirm(edit desk: Desk, marking: Str) -> Text {
  for request in ["CLEAR", marking, "PREVIEW"] { desk.accept(request) }
  preview = desk.state.prunings.previews.get(desk.maintainer) else panic("it was just made")
  desk.accept("CONFIRM {preview.number}")
  "{preview.number}"
}

fn finish(edit desk: Desk, number: Str) {
  desk.now += grace
  for verb in ["COLLECT", "DONE"] { desk.accept("{verb} {number}") }
}

test "the catalog stops growing where a pruning would have no room, and DONE gives room back" {
  var desk = small_server()
  expect fill(edit desk, 10) == releases_that_fit(5 * 10_000)
  expect desk.send("ATTACH p 10; {files(0, 20)}") == unsaved
  expect desk.send("ATTACH p 10; {files(10, 1)}") == "OK added=0 files=1"
  expect desk.send("PUBLISH p 10 2020-01-01; 1 a").starts_with("ERR exists ")

  finish(edit desk, confirm(edit desk, "PROPOSE all"))
  expect fill(edit desk, 50) == 2
  desk.accept("PROJECT q 0 0")
  expect desk.send("PROJECT r 0 0") == unsaved
}

test "a heavy release keeps room for itself until its list is done" {
  var desk = small_server()
  desk.accept("PUBLISH p 99 2020-01-01; {files(0, 100)}")
  expect fill(edit desk, 10) == releases_that_fit(6 * 28_500)

  number = confirm(edit desk, "MARK p 99")
  expect fill(edit desk, 30) == 0
  desk.now += grace
  desk.accept("COLLECT {number}")
  record = 500 + 156
  expect 14 + fill(edit desk, 30) == releases_that_fit(6 * 100 * 222 + record)
  desk.accept("DONE {number}")
  expect 22 + fill(edit desk, 50) == releases_that_fit(5 * 10_000 + record)
}

test "marks can't take the room for pruning, nor keep one release from being pruned" {
  name = "p".repeat(64)
  var desk = Desk(["PROJECT {name} 0 0"])
  desk.limits = Limits { memory: 10 * memory }
  for version in 10..999 {
    if desk.send("PUBLISH {name} {version} 2020-01-01; 1 a") == unsaved { break }
  }

  var maintainers = 0
  while desk.send("PROPOSE all") != unsaved {
    maintainers += 1
    desk.maintainer = "{maintainers}"
  }

  expect maintainers > 0 and weigh(desk.state).memory_needed() <= 11 * memory
  numbers = List.filled_by(10, at => confirm(edit desk, "MARK {name} {100 + at}"))
  for number in numbers { finish(edit desk, number) }
}

test "a catalog that's too full for its memory takes no new pruning, but finishes what it can" {
  var desk = Desk(["PROJECT p 0 0"])
  for version in 10..60 {
    desk.accept("PUBLISH p {version} 2020-01-01; {files(version, 1)}")
  }

  number = confirm(edit desk, "PROPOSE 30")
  for request in ["MARK p 49", "PREVIEW"] { desk.accept(request) }

  desk.limits = Limits { memory }
  for request in ["MARK p 48", "PREVIEW", "CONFIRM 2"] { expect desk.send(request) == unsaved }
  finish(edit desk, number)
  finish(edit desk, confirm(edit desk, "MARK p 49"))
}

type Version = Int where 10 <= it <= 17
type Count = Int where 1 <= it <= 130
type Number = Int where 1 <= it <= 4

type Step =
  | publish(Version, Count)
  | attach(Version, Count)
  | fill
  | mark(Version)
  | prune(Version)
  | prune_all
  | restore(Number)
  | collect(Number)
  | done(Number)
  | restart

fn take_step(edit desk: Desk, step: Step, at: Int) {
  requests: List<Text> = match step {
    :publish(version, count) => ["PUBLISH p {version} 2020-01-01; {files(version, count)}"]
    :attach(version, count) => ["ATTACH p {version}; {files(0, count)}"]
    :mark(version) => ["MARK p {version}"]
    :prune(version) => ["MARK p {version}", "PREVIEW"]
    :prune_all => ["PROPOSE all", "PREVIEW"]
    :restore(number) => ["RESTORE {number}"]
    :collect(number) => ["COLLECT {number}"]
    :done(number) => ["DONE {number}"]
    :fill | :restart => []
  }

  for request in requests { _ = desk.send(request) }
  if step is :fill { _ = fill(edit desk, 100 * (at + 1)) }
  if step is :restart { desk.state.budget = Budget() }
  if desk.state.prunings.previews.get("ann") is some(preview) {
    _ = desk.send("CONFIRM {preview.number}")
    desk.now += grace
  }
}

test "whatever has happened, the estimate isn't too low, and every release can be pruned" (
  steps: [Step; 10],
) {
  set_time_limit(120s)
  var desk = small_server()
  for at, step in steps {
    take_step(edit desk, step, at)
    load = weigh(desk.state)
    expect load.memory_needed() <= memory * 11 / 10
    if desk.state.budget.estimate.get(only_row) is some(estimate) {
      expect estimate.catalog >= load.catalog and estimate.records >= load.records
      expect estimate.heaviest >= load.heaviest
    }
  }

  for row in desk.rows("RELEASES p") {
    var trial = copy desk
    finish(edit trial, confirm(edit trial, "MARK p {row.cut(' ').0}"))
  }
}

test "with 8G, the largest catalog that the counts allow has room" {
  file = weights.of_file(FilePath("x".repeat(255)), 128)
  catalog = 100_000 * (weights.project + weights.release) + 2_000_000 * file
  expect Load { catalog, heaviest: 10_000 * weights.release + 200_000 * file }.memory_needed()
    < Limits.for_server(8 << 30).memory
}
