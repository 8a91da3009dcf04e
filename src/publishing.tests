// Tests PROJECT and PUBLISH, and what a malformed request is told.
import ./desk { Desk }

test "a bad request is told what was expected" {
  var desk = Desk(["PROJECT zlib 0 0"])
  for (request, expected) in [
    ("PROJECT a/b 0 0", "expected a name of up to 64 letters, digits and ._-+~:"),
    ("PROJECT curl -1 0", "expected two numbers from 0 to 1000000"),
    ("PROJECT curl 0 99999999999999999999", "expected two numbers from 0 to 1000000"),
    ("CONFIRM -1", "expected a number"),
    ("COLLECT 99999999999999999999", "expected a number"),
    ("PUBLISH", "expected PUBLISH project version date"),
    ("PUBLISH zlib 1 2020-02-30; 1 a", "expected a date such as 2027-01-31"),
    ("PUBLISH zlib 1 2020-01-01", "expected at least one file"),
    ("PUBLISH zlib 1 2020-01-01; 1 a; 2 b c; x", "for file 2, expected size path"),
    ("PUBLISH zlib 1 2020-01-01; -1 a", "for file 1, expected a size from 0 to 1099511627776"),
    ("PUBLISH zlib 1 2020-01-01; 1 a; 1 a", "for file 2, expected each path only once"),
  ] {
    expect desk.send(request) == "ERR bad {expected}"
  }
}

test "a path has one spelling, stays in the mirror, and is safe to give to a shell" {
  var desk = Desk(["PROJECT zlib 0 0"])
  path =
    each("/a", "a/", "a//b", "./a", "a/.", "a/../b", "..", "-rf", "~/a", "a*", "$a", "a\\b", "é")
  expect desk.send("PUBLISH zlib 1 2020-01-01; 1 {path}")
    == "ERR bad for file 1, expected a plain relative path"
  desk.accept("PUBLISH zlib 1 2020-01-01; 1 pool/z/zlib_1%3a1.2+dfsg~rc1-2.deb; 0 a..b/.c")
}

test "a name may have 64 bytes, and a path 255" {
  (name, path) = ("n".repeat(64), "p".repeat(255))
  var desk = Desk(["PROJECT {name} 0 0", "PUBLISH {name} {name} 2020-01-01; 1 {path}"])
  expect desk.send("PROJECT {name}n 0 0").starts_with("ERR bad expected a name ")
  expect desk.send("PUBLISH {name} 2 2020-01-01; 1 {path}p").starts_with("ERR bad for file 1")
}

test "a release has to fit the catalog" {
  var desk = Desk(["PROJECT zlib 0 0", "PUBLISH zlib 1 2020-01-01; 5 a"])
  expect desk.send("PUBLISH curl 1 2020-01-01; 5 a") == "ERR missing there's no project curl"
  expect desk.send("PUBLISH zlib 1 2020-01-01; 5 a")
    == "ERR exists there's already a release zlib 1"
  expect desk.send("PUBLISH zlib 2 2020-01-01; 6 a") == "ERR conflict a is known to have 5 bytes"
  expect desk.send("PUBLISH zlib 2 2027-03-03; 5 a")
    == "ERR future a release can't be dated after tomorrow"
  expect desk.send("PUBLISH zlib 2 2027-03-02; 5 a; 1 b") == "OK files=2"
}
