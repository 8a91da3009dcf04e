// Tests the steps of a pruning, from PREVIEW to DONE.
import ./desk { Desk, grace }
import ./mirrors { docs_in_the_older, mirror }

// ## Previews and confirmations

test "a confirmation retires what was previewed, and takes it out of everyone's marks" {
  var desk = mirror()
  desk.maintainer = "bo"
  desk.accept("MARK zlib 1")
  desk.accept("MARK curl 1")
  desk.maintainer = "ann"
  desk.accept("MARK zlib 2 1")
  expect desk.send("PREVIEW") == """
    * zlib 1 2021-01-01
    * zlib 2 2022-01-01
    OK preview=1 releases=2 files=3 freed=320 shared=3
    """
  expect desk.send("CONFIRM 1") == "OK pruning=1 retired=2 due=2027-03-03T12:00:00.000Z"
  expect desk.send("CONFIRM 1") == "ERR confirmed pruning 1 was confirmed already"

  expect desk.standings("zlib") == "3 newest"
  expect desk.send("MARK zlib 1") == "ERR retired zlib 1 was retired by pruning 1"
  expect desk.send("PIN zlib 1") == "ERR retired zlib 1 was retired by pruning 1"
  expect desk.send("PREVIEW") == "ERR empty you haven't marked any releases"
  desk.maintainer = "bo"
  expect desk.send("MARKS")
    == "* curl 1 2022-06-01 removable\nOK releases=1 files=2 freed=53 shared=0"
}

test "any change to the catalog calls for a new preview, even if it's undone" {
  var desk = mirror()
  desk.accept_all(["MARK zlib 1", "PREVIEW"])
  changes = each(
    "PROJECT xz 0 0",
    "PUBLISH curl 2 2023-01-01; 100 z1",
    "POLICY curl 1 0",
    "PIN curl 1|UNPIN curl 1",
  )
  for request in changes.split('|') { desk.accept(request) }

  expect desk.send("CONFIRM 1") == "ERR stale the catalog has changed; PREVIEW again"
  desk.accept("PREVIEW")
  expect desk.send("CONFIRM 1") == "ERR stale 1 isn't your latest preview; PREVIEW again"
  desk.accept("CONFIRM 2")
}

test "a request that leaves the catalog as it was doesn't spoil a preview" {
  var desk = mirror()
  desk.accept_all(["MARK zlib 1", "PREVIEW", "POLICY zlib 1 0", "UNPIN curl 1", "CONFIRM 1"])
}

test "a preview is good only for its own maintainer, and for the same marks" {
  var desk = mirror()
  desk.accept_all(["MARK zlib 1 2", "PREVIEW", "UNMARK zlib 2"])
  expect desk.send("CONFIRM 1") == "ERR stale your marks have changed; PREVIEW again"

  desk.maintainer = "bo"
  desk.accept("MARK zlib 1 2")
  expect desk.send("CONFIRM 1") == "ERR stale 1 isn't your latest preview; PREVIEW again"
}

test "a release that becomes protected after it's marked isn't retired" {
  var desk = mirror()
  desk.accept_all(["MARK curl 1", "PIN curl 1"])
  expect desk.send("PREVIEW") == "ERR protected curl 1 is kept as pinned"

  // The release is 1,734 days old, until the clock is set back.
  desk.accept_all(["UNPIN curl 1", "POLICY curl 0 1734", "PREVIEW"])
  desk.now -= 24h
  expect desk.send("CONFIRM 1") == "ERR protected curl 1 is kept as recent"
}

// ## The grace period

test "any maintainer can call a pruning off, once" {
  var desk = mirror()
  listed = desk.rows("RELEASES zlib")
  desk.prune("zlib 1 2")
  expect desk.rows("PRUNINGS")
    == ["pruning=1 stage=pending releases=2 due=2027-03-03T12:00:00.000Z by=ann"]

  desk.maintainer = "bo"
  expect desk.send("RESTORE 2") == "ERR missing there's no confirmed pruning 2"
  expect desk.send("RESTORE 1") == "OK"
  expect desk.rows("RELEASES zlib") == listed
  expect desk.send("PRUNINGS") == "OK prunings=0"
  expect desk.rows("PRUNING 1") == ["zlib 1", "zlib 2"]

  // A repeated RESTORE mustn't undo a later pruning of the same release.
  desk.prune("zlib 1")
  expect desk.send("RESTORE 1") == "ERR stage pruning 1 is restored"
}

test "a restore spoils a preview that counted on the releases being gone" {
  var desk = mirror()
  desk.prune("zlib 1")
  desk.accept("MARK zlib 2")
  expect desk.send("PREVIEW").ends_with("freed=220 shared=3")
  desk.accept("RESTORE 1")
  expect desk.send("CONFIRM 2") == "ERR stale the catalog has changed; PREVIEW again"
  expect desk.send("PREVIEW").ends_with("freed=200 shared=23")
}

// ## Deletion lists

test "the deletion list comes when the grace period ends, and is given until it's done" {
  var desk = mirror()
  desk.prune("zlib 1 2")
  desk.now += grace - 1ms
  expect desk.send("COLLECT 1") == "ERR early the grace period ends at 2027-03-03T12:00:00.000Z"
  expect desk.send("DONE 1") == "ERR stage pruning 1 is pending"

  desk.now += 1ms
  for _ in 0..2 {
    expect desk.send("COLLECT 1") == "* docs\n* z1\n* z2\nOK files=3 freed=320"
  }

  expect desk.send("RESTORE 1") == "ERR stage pruning 1 is collected"
  expect desk.rows("PRUNINGS").size == 1

  expect desk.send("DONE 1") == "OK"
  expect desk.send("COLLECT 1") == "ERR stage pruning 1 is done"
  expect desk.send("PRUNINGS") == "OK prunings=0"
}

test "a second COLLECT and a DONE leave the revision, and so a preview, as they were" {
  var desk = docs_in_the_older()
  desk.prune("z 1")
  desk.now += grace
  desk.accept_all(["COLLECT 1", "MARK z 2", "PREVIEW"])
  expect desk.send("PROJECTS").ends_with("OK projects=1 revision=5")

  desk.maintainer = "bo"
  desk.accept_all(["COLLECT 1", "DONE 1"])
  expect desk.send("PROJECTS").ends_with("OK projects=1 revision=5")
  desk.maintainer = "ann"
  expect desk.send("CONFIRM 2").starts_with("OK pruning=2 retired=1 ")
}

test "a pruning that was called off never gives a list" {
  var desk = mirror()
  desk.prune("zlib 1")
  desk.now += grace
  desk.accept("RESTORE 1")
  expect desk.send("COLLECT 1") == "ERR stage pruning 1 is restored"
}

test "a release that's published in the grace period keeps the files that it uses" {
  var desk = mirror()
  desk.prune("zlib 1 2")
  desk.accept("PUBLISH zlib 4 2024-01-01; 20 docs")
  desk.now += grace
  expect desk.rows("COLLECT 1") == ["z1", "z2"]
}

test "a file that two prunings share stays while either can be called off" {
  var desk = mirror()
  desk.prune("zlib 1")
  desk.prune("zlib 2")
  desk.now += grace
  expect desk.rows("COLLECT 1") == ["z1"]
  if each(true, false) {
    expect desk.rows("COLLECT 2") == ["docs", "z2"]
    expect desk.rows("COLLECT 1") == ["z1"]
  } else {
    desk.accept("RESTORE 2")
    expect desk.send("FILES zlib 2").ends_with("OK files=3 bytes=223")
  }
}

test "a path on a deletion list can't be published until the list is done" {
  var desk = mirror()
  desk.prune("zlib 1")
  desk.now += grace
  desk.accept("COLLECT 1")
  expect desk.send("PUBLISH zlib 1 2021-01-01; 100 z1")
    == "ERR conflict z1 is on deletion list 1, which isn't DONE"

  desk.accept("DONE 1")
  desk.accept("PUBLISH zlib 1 2021-01-01; 999 z1")
}

test "a release's file can't be inside a path that another release could have deleted" {
  var desk = Desk(["PROJECT zlib 1 0", "PUBLISH zlib 1 2020-01-01; 4096 docs"])
  expect desk.send("PUBLISH zlib 2 2021-01-01; 10 docs/index.html")
    == "ERR conflict docs can't be both a file and a folder"
}

// ## Blocked prunings

fn three_releases() -> Desk {
  Desk([
    "PROJECT z 1 0",
    "PUBLISH z 1 2020-01-01; 100 z1",
    "PUBLISH z 2 2021-01-01; 200 z2",
    "PUBLISH z 3 2022-01-01; 300 z3",
  ])
}

test "a policy that's tightened in the grace period stops COLLECT, but not RESTORE" {
  var desk = three_releases()
  desk.prune("z 1 2")
  expect desk.send("POLICY z 2 0") == "* blocked pruning=1\nOK"
  desk.now += grace - 1ms
  expect desk.send("COLLECT 1") == "ERR early the grace period ends at 2027-03-03T12:00:00.000Z"

  desk.now += 1ms
  expect desk.send("COLLECT 1") == "ERR protected z 2 is kept as newest"
  expect desk.standings("z") == "3 newest"
  expect desk.rows("PRUNINGS")
    == ["pruning=1 stage=pending releases=2 due=2027-03-03T12:00:00.000Z by=ann"]

  expect desk.send("RESTORE 1") == "OK"
  expect desk.standings("z") == "3 newest, 2 newest, 1 removable"
}

test "a pruning is blocked only while its policy is tight, and never once it's collected" {
  var desk = three_releases()
  desk.prune("z 1 2")
  desk.now += grace
  expect desk.send("POLICY z 1 10000") == "* blocked pruning=1\nOK"
  expect desk.send("COLLECT 1") == "ERR protected z 1 is kept as recent"

  for policy in ["1 30", "3 0"] {
    expect desk.send("POLICY z {policy}") == "OK"
    expect desk.send("COLLECT 1") == "* z1\n* z2\nOK files=2 freed=300"
  }

  expect desk.send("DONE 1") == "OK"
}

test "a newer release unblocks a pruning, with no new grace period" {
  var desk = three_releases()
  desk.prune("z 1 2")
  desk.now += grace
  desk.accept_all(["POLICY z 2 0", "PUBLISH z 4 2023-01-01; 1 z4"])
  expect desk.send("COLLECT 1") == "* z1\n* z2\nOK files=2 freed=300"
}

test "a pruning is unblocked at the midnight when its last release stops being recent" {
  var desk = three_releases()
  desk.prune("z 1 2")
  desk.accept("POLICY z 1 2253")
  desk.now += grace + 12h - 1ms
  expect desk.send("COLLECT 1") == "ERR protected z 2 is kept as recent"
  desk.now += 1ms
  expect desk.rows("COLLECT 1") == ["z1", "z2"]
}

test "another pruning's releases count as newer ones only once it's restored" {
  var desk = three_releases()
  desk.prune("z 1")
  desk.prune("z 2")
  desk.now += grace
  expect desk.send("POLICY z 2 0") == "* blocked pruning=1\n* blocked pruning=2\nOK"
  expect desk.send("COLLECT 1") == "ERR protected z 1 is kept as newest"
  desk.accept("RESTORE 2")
  expect desk.send("COLLECT 1") == "* z1\nOK files=1 freed=100"
}

test "POLICY warns of just its own project's releases, even if it changes nothing" {
  var desk = three_releases()
  desk.accept_all(["PROJECT zlib 0 0", "PUBLISH zlib + 2020-01-01; 1 a", "MARK zlib +"])

  desk.prune("z 1")
  for _ in 0..2 {
    expect desk.send("POLICY zlib 1 0") == "* blocked pruning=1\nOK"
  }

  expect desk.send("POLICY z 2 0") == "OK"
  desk.now += grace
  expect desk.send("COLLECT 1") == "ERR protected zlib + is kept as newest"
}

test "POLICY's warnings are in the order of their numbers" {
  var desk = three_releases()
  desk.accept("MARK z 2")
  for _ in 1..9 { desk.accept("PREVIEW") }
  desk.prune("z 2")
  desk.prune("z 1")
  expect desk.rows("POLICY z 3 0") == ["blocked pruning=9", "blocked pruning=10"]
}
