import ./desk { file_lines, grace, small_server }
import ./names { FilePath }

// By README.md's rule, this lets one of p's releases have just 35 of the files below.
const memory = 7 * (4_500 + 35 * (180 + 6 * ("100/100".size + "p".size + "1".size)))

const too_heavy = "ERR limit there can be at most 12690 bytes of weight in a release"

test "a release may reach the limit on its weight, but not pass it" {
  var desk = small_server(memory)
  expect desk.send("PUBLISH p 1 2020-01-01; {file_lines(0, 36)}") == too_heavy
  expect desk.send("PUBLISH q 1 2020-01-01; {file_lines(0, 36)}; bad") == too_heavy
  expect desk.send("PUBLISH p 1 2020-01-01; {file_lines(0, 35)}") == "OK files=35"
}

test "ATTACH keeps to that limit, and a file that's passed over weighs nothing more" {
  var desk = small_server(memory)
  desk.accept("PUBLISH p 1 2020-01-01; {file_lines(0, 30)}")
  expect desk.send("ATTACH p 1; {file_lines(1, 6)}") == too_heavy
  expect desk.send("ATTACH p 1; {file_lines(0, 35)}") == "OK added=5 files=35"
  expect desk.send("ATTACH p 1; {file_lines(0, 35)}") == "OK added=0 files=35"
  expect desk.send("ATTACH p 1; 1 x; 2 100/100") == too_heavy  // This comes before a conflict.
}

test "a release that's heavier than a pruning may be is pruned by itself" {
  var desk = small_server(memory)
  desk.accept("PUBLISH p 1 2020-01-01; {file_lines(0, 35)}")
  desk.accept("PUBLISH p 2 2021-01-01; 1 z")
  expect desk.send("MARK p 1 2")
    == "ERR limit there can be at most 3701 bytes of weight in the marked releases"
  expect desk.send("PROPOSE all")
    == "* p 1 2020-01-01\nOK releases=1 files=35 freed=35 shared=0 left=1"

  desk.confirm_marks()
  desk.now += grace
  expect desk.rows("COLLECT 1").size == 35
}

test "with 8G, weight refuses nothing that the counts allow" {
  limits = Limits.for_server(8 << 30)
  file = weights.of_file(FilePath("x".repeat(255)), 128)
  limits.check_one_release(Bulk { files: 100_000, weight: weights.release + 100_000 * file })
  weight = 10_000 * weights.release + 200_000 * file
  expect limits.why_not_one_pruning(Bulk { releases: 10_000, files: 200_000, weight }) is none
}
