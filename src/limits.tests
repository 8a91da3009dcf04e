import ./desk { Desk, grace }
import ./names { FilePath }

// A release may weigh 11,850 here, and a pruning 3,456. Each file below weighs 210.
fn small_server() -> Desk {
  var desk = Desk(["PROJECT p 0 0"])
  desk.limits = Limits { memory: 82_950 }
  desk
}

fn lines(first: Int, count: Size) -> Text {
  List.filled_by(count, at => "1 {100 + first + at}").join(";")
}

const too_heavy = "ERR limit there can be at most 11850 bytes of weight in a release"

test "a release may reach the limit on its weight, but not pass it" {
  var desk = small_server()
  expect desk.send("PUBLISH p 1 2020-01-01; {lines(0, 36)}") == too_heavy
  expect desk.send("PUBLISH q 1 2020-01-01; {lines(0, 36)}; bad") == too_heavy
  expect desk.send("PUBLISH p 1 2020-01-01; {lines(0, 35)}") == "OK files=35"
}

test "ATTACH keeps to that limit, and a file that's passed over weighs nothing more" {
  var desk = small_server()
  desk.accept("PUBLISH p 1 2020-01-01; {lines(0, 30)}")
  expect desk.send("ATTACH p 1; {lines(30, 6)}") == too_heavy
  expect desk.send("ATTACH p 1; {lines(0, 35)}") == "OK added=5 files=35"
  expect desk.send("ATTACH p 1; {lines(0, 35)}") == "OK added=0 files=35"
  expect desk.send("ATTACH p 1; 1 x; 2 100") == too_heavy  // This comes before a conflict.
}

test "a release that's heavier than a pruning may be is pruned by itself" {
  var desk = small_server()
  desk.accept("PUBLISH p 1 2020-01-01; {lines(0, 35)}")
  desk.accept("PUBLISH p 2 2021-01-01; 1 z")
  expect desk.send("MARK p 1 2")
    == "ERR limit there can be at most 3456 bytes of weight in the marked releases"
  expect desk.send("PROPOSE all")
    == "* p 1 2020-01-01\nOK releases=1 files=35 freed=35 shared=0 left=1"

  for request in ["PREVIEW", "CONFIRM 1"] { desk.accept(request) }
  desk.now += grace
  expect desk.rows("COLLECT 1").size == 35
}

test "with 8G, weight refuses nothing that the counts allow" {
  limits = Limits.for_server(8 << 30)
  file = weights.of_file(FilePath("x".repeat(255)), 128)
  limits.check_one_release(Bulk { files: 100_000, weight: weights.release + 100_000 * file })
  weight = 10_000 * weights.release + 200_000 * file
  expect limits.why_not_one_pruning(Bulk { releases: 10_000, files: 200_000, weight }) is none
}
