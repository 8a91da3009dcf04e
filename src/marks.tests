// Tests MARK, UNMARK, CLEAR and MARKS.
import ./mirrors { mirror }

test "a shared file counts once, when the last release that uses it is marked" {
  var desk = mirror()
  expect desk.send("MARK zlib 1") == "OK releases=1 files=1 freed=100 shared=23"
  expect desk.send("MARK zlib 2 1 2") == "OK releases=2 files=3 freed=320 shared=3"
  expect desk.send("MARK curl 1") == "OK releases=3 files=5 freed=373 shared=0"
  expect desk.send("UNMARK zlib 1 1") == "OK releases=2 files=2 freed=250 shared=23"
  expect desk.rows("MARKS") == ["curl 1 2022-06-01 removable", "zlib 2 2022-01-01 removable"]
  expect desk.send("CLEAR") == "OK releases=0 files=0 freed=0 shared=0"
}

test "if one of the releases can't be marked or unmarked, none is" {
  var desk = mirror()
  expect desk.send("MARK zlib 1 3") == "ERR protected zlib 3 is kept as newest"
  expect desk.send("MARK zlib 1 9") == "ERR missing there's no release zlib 9"
  desk.accept("MARK zlib 2")
  expect desk.send("UNMARK zlib 2 1") == "ERR missing you haven't marked zlib 1"
  expect desk.rows("MARKS") == ["zlib 2 2022-01-01 removable"]
}

test "each maintainer has their own marks" {
  var desk = mirror()
  desk.accept("MARK zlib 1")
  desk.maintainer = "bo"
  expect desk.send("MARK zlib 2") == "OK releases=1 files=1 freed=200 shared=23"
  desk.accept("CLEAR")
  desk.accept("PIN zlib 1")
  desk.maintainer = "ann"
  expect desk.rows("MARKS") == ["zlib 1 2021-01-01 pinned"]
}

test "marks may reach their limits but not pass them, and a shared file counts each time" {
  var desk = mirror()
  (limits, passed) = each(
    (Limits { releases: 2 }, "2 marks"),
    (Limits { files: 6 }, "6 files in the marked releases"),
  )
  desk.limits = limits
  desk.accept("MARK zlib 1 2")
  expect desk.send("MARK curl 1") == "ERR limit there can be at most {passed}"
}
