// Tests ATTACH.
import ./desk { Desk, grace }
import ./limits { Limits }
import ./mirrors { docs_in_the_older, mirror }

fn two_releases() -> Desk {
  Desk([
    "PROJECT zlib 1 0",
    "PUBLISH zlib 1.2 2017-01-15; 600 z12.tgz; 90 manual.pdf",
    "PUBLISH zlib 1.3 2023-08-18; 700 z13.tgz",
  ])
}

test "attached files are the release's own, like any others" {
  var desk = two_releases()
  expect desk.send("ATTACH zlib 1.3; 5 z13.sig; 200 z13-arm.tgz") == "OK added=2 files=3"
  expect desk.send("FILES zlib 1.3").ends_with("OK files=3 bytes=905")
  expect desk.rows("RELEASES zlib")
    == ["1.3 2023-08-18 newest own=905 shared=0", "1.2 2017-01-15 removable own=690 shared=0"]
  expect desk.send("PUBLISH zlib 1.3 2023-08-18; 1 z13.txt").starts_with("ERR exists ")
}

test "a marked release no longer frees a file that's attached to one that stays" {
  var desk = two_releases()
  expect desk.send("MARK zlib 1.2").contains(" freed=690 ")
  expect desk.send("ATTACH zlib 1.3; 90 manual.pdf") == "OK added=1 files=2"
  expect desk.send("MARKS").ends_with("OK releases=1 files=1 freed=600 shared=90")
  expect desk.send("SPACE")
    .ends_with("OK total=1390 (1.4 KiB) kept=790 freeable=600 retired=0 deleting=0")
}

test "a file that the release has already is passed over" {
  var desk = two_releases()
  expect desk.send("ATTACH zlib 1.3; 700 z13.tgz; 5 z13.sig") == "OK added=1 files=2"
  expect desk.send("attach zlib 1.3; 700 z13.tgz; 5 z13.sig") == "OK added=0 files=2"
}

test "a pinned release stays pinned, and its attached files go when it does" {
  var desk = two_releases()
  desk.accept("PIN zlib 1.2")
  expect desk.send("ATTACH zlib 1.2; 5 z12.sig") == "OK added=1 files=3"
  expect desk.rows("RELEASES zlib").has("1.2 2017-01-15 pinned own=695 shared=0")

  desk.accept("UNPIN zlib 1.2")
  desk.prune("zlib 1.2")
  expect desk.send("ATTACH zlib 1.2; {each("1 z12.txt", "5 z12.sig")}")
    == "ERR retired zlib 1.2 was retired by pruning 1"
  desk.now += grace
  expect desk.send("COLLECT 1") == "* manual.pdf\n* z12.sig\n* z12.tgz\nOK files=3 freed=695"
}

test "a file that's published in one release and attached to another outlasts the first" {
  var desk = docs_in_the_older()
  desk.accept("ATTACH z 2; 20 doc")
  desk.prune("z 1")
  expect desk.send("FILES z 1")
    == "* a bytes=100 releases=1\n* doc bytes=20 releases=2\nOK files=2 bytes=120"
  expect desk.rows("RELEASES z") == ["2 2021-01-01 removable own=220 shared=0"]

  desk.now += grace
  expect desk.send("COLLECT 1") == "* a\nOK files=1 freed=100"
  expect desk.rows("FILES z 2").has("doc bytes=20 releases=1")
  expect desk.send("FILES z 1") == "ERR missing there's no release z 1"
}

test "an ATTACH that's refused adds none of its files" {
  var desk = two_releases()
  (request, refusal) = each(
    ("zlib 1.3; 5 z13.sig; 91 manual.pdf", "conflict manual.pdf is known to have 90 bytes"),
    ("zlib 1.3; 5 z13.sig; 701 z13.tgz", "conflict z13.tgz is known to have 700 bytes"),
    ("zlib 1.3; 701 z13.tgz", "conflict z13.tgz is known to have 700 bytes"),
    ("zlib 1.3; 5 z13.sig; 1 z13.tgz/x", "conflict z13.tgz can't be both a file and a folder"),
    ("zlib 1.3; 5 sig/z13; 1 sig", "conflict sig can't be both a file and a folder"),
    ("zlib 1.3; 5 z13.sig; 5 z13.sig", "bad for file 2, expected each path only once"),
    ("zlib 1.3; 700 z13.tgz; 700 z13.tgz", "bad for file 2, expected each path only once"),
    ("zlib 1.3; 5 z13.sig; 1 ../x", "bad for file 2, expected a plain relative path"),
    ("zlib 1.3", "bad expected at least one file"),
    ("zlib 1.4; 5 z13.sig", "missing there's no release zlib 1.4"),
    ("curl 1.3; 5 z13.sig", "missing there's no release curl 1.3"),
    ("zlib; 5 z13.sig", "bad expected ATTACH project version"),
    ("zlib 1.3 2023-08-18; 5 z13.sig", "bad expected ATTACH project version"),
  )
  expect desk.send("ATTACH {request}") == "ERR {refusal}"
  expect desk.send("FILES zlib 1.3").ends_with("OK files=1 bytes=700")
}

test "an ATTACH spoils a preview or a proposal just when it adds a file" {
  var desk = two_releases()
  proposal = desk.propose("1")
  desk.accept("ATTACH zlib 1.3; 5 z13.sig")
  expect desk.write(:adopt(proposal)) fails :proposal_outdated

  desk.accept_all(["MARK zlib 1.2", "PREVIEW"])
  desk.accept(each("ATTACH zlib 1.2; 5 z12.sig", "ATTACH zlib 1.3; 90 manual.pdf"))
  expect desk.send("CONFIRM 1") == "ERR stale the catalog has changed; PREVIEW again"
  desk.accept_all(["PREVIEW", "ATTACH zlib 1.2; 600 z12.tgz", "CONFIRM 2"])
}

test "a file that's attached in the grace period stays, and one on a deletion list is refused" {
  var desk = two_releases()
  desk.prune("zlib 1.2")
  expect desk.send("ATTACH zlib 1.3; 91 manual.pdf").starts_with("ERR conflict ")
  desk.accept("ATTACH zlib 1.3; 90 manual.pdf")
  desk.now += grace
  expect desk.rows("COLLECT 1") == ["z12.tgz"]

  expect desk.send("ATTACH zlib 1.3; 600 z12.tgz")
    == "ERR conflict z12.tgz is on deletion list 1, which isn't DONE"
  expect desk.send("ATTACH zlib 1.3; 1 z12.tgz/x")
    == "ERR conflict z12.tgz can't be both a file and a folder"
  desk.accept("DONE 1")
  expect desk.send("ATTACH zlib 1.3; 999 z12.tgz") == "OK added=1 files=3"
}

// Ann has previewed zlib 1 and 2, with just as many files as a pruning may have. Then Bo attaches
// one more.
fn overgrown_marks() -> Desk {
  var desk = mirror()
  desk.limits = Limits { files: 6 }
  desk.accept_all(["MARK zlib 1 2", "PREVIEW"])
  desk.maintainer = "bo"
  expect desk.send("ATTACH zlib 2; 5 z2.sig") == "OK added=1 files=4"
  desk.maintainer = "ann"
  desk
}

const too_many_files = "ERR limit there can be at most 6 files in the marked releases"

test "marks that an ATTACH takes past the limit stay, but can't become a pruning" {
  var desk = overgrown_marks()
  expect desk.send("MARKS").ends_with("OK releases=2 files=4 freed=325 shared=3")
  expect desk.send("CONFIRM 1") == "ERR stale the catalog has changed; PREVIEW again"
  expect desk.send("PREVIEW") == too_many_files

  desk.accept("PIN zlib 1")
  expect desk.send("PREVIEW") == "ERR protected zlib 1 is kept as pinned"
  desk.accept_all(["UNMARK zlib 1", "PREVIEW", "CONFIRM 2"])
}

test "marks that are past the limit can't be added to, and PROPOSE all still isn't refused" {
  var desk = overgrown_marks()
  totals = "OK releases=2 files=4 freed=325 shared=3"
  for request in ["MARK curl 1", "PROPOSE 326", "PROPOSE 326 order=largest"] {
    expect desk.send(request) == too_many_files
  }

  for request in ["MARK zlib 1", "PROPOSE 325", "PROPOSE 325 order=largest"] {
    expect desk.send(request) == totals
  }

  expect desk.send("PROPOSE all") == "{totals} left=1"
}

test "HELP shows ATTACH" {
  var desk = Desk([])
  expect desk.rows("HELP").any(row => row.starts_with("ATTACH project version "))
}
