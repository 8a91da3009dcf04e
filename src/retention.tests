// Tests which releases POLICY and PIN protect.
import ./desk { Desk }

test "a project keeps its newest, its recent and its pinned releases" {
  var desk = Desk([
    "PROJECT zlib 1 30",
    "PUBLISH zlib 10 2027-02-20; 1 a",
    "PUBLISH zlib 7 2020-01-01; 1 a",
    "PUBLISH zlib 9 2027-01-31; 1 a",
    "PUBLISH zlib 8 2027-01-30; 1 a",
    "PIN zlib 7",
  ])
  expect desk.standings("zlib") == "10 newest, 9 recent, 8 removable, 7 pinned"

  desk.now += 12h
  desk.accept("UNPIN zlib 7")
  expect desk.standings("zlib") == "10 newest, 9 removable, 8 removable, 7 removable"

  desk.accept("POLICY zlib 3 0")
  expect desk.standings("zlib") == "10 newest, 9 newest, 8 newest, 7 removable"
}

test "releases of the same day stay together, and another project's don't count" {
  var desk = Desk([
    "PROJECT z 1 0",
    "PROJECT zlib 1 0",
    "PUBLISH z a 2020-01-01; 1 a",
    "PUBLISH z b 2020-01-02; 1 a",
    "PUBLISH z c 2020-01-02; 1 a",
    "PUBLISH zlib 1 2025-01-01; 1 a",
  ])
  expect desk.standings("z") == "c newest, b newest, a removable"
}

test "a policy may keep more releases than there are, and goes by date however early" {
  var desk = Desk([
    "PROJECT z 4 0",
    "PUBLISH z a 1970-01-01; 1 a",
    "PUBLISH z b 0001-01-01; 1 a",
    "PUBLISH z c 1969-12-31; 1 a",
  ])
  (newest, expected) = each(
    (1_000_000, "a newest, c newest, b newest"),
    (3, "a newest, c newest, b newest"),
    (2, "a newest, c newest, b removable"),
    (1, "a newest, c removable, b removable"),
    (0, "a removable, c removable, b removable"),
  )
  desk.accept("POLICY z {newest} 0")
  expect desk.standings("z") == expected
}

test "a mistyped name doesn't set a policy or a pin" {
  var desk = Desk(["PROJECT zlib 1 0"])
  expect desk.send("POLICY zilb 5 0") == "ERR missing there's no project zilb"
  expect desk.send("RELEASES zilb") == "ERR missing there's no project zilb"
  expect desk.send("PIN zlib 1") == "ERR missing there's no release zlib 1"
}
