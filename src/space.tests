// Tests the sizes in RELEASES, FILES and SPACE.
import ./desk { Desk, grace }
import ./mirrors { mirror, three_projects }

test "browsing shows what a release has to itself, and what it shares" {
  var desk = mirror()
  expect desk.rows("RELEASES zlib") == [
    "3 2023-01-01 newest own=400 shared=0",
    "2 2022-01-01 removable own=200 shared=23",
    "1 2021-01-01 removable own=100 shared=23",
  ]
  expect desk.send("FILES zlib 1") == """
    * docs bytes=20 releases=2
    * license bytes=3 releases=3
    * z1 bytes=100 releases=1
    OK files=3 bytes=123
    """
  expect desk.send("FILES zlib 4") == "ERR missing there's no release zlib 4"
}

test "SPACE shows what each project holds and could free, whatever is marked" {
  var desk = three_projects()
  for request in ["CLEAR", "MARK iso 1"] {
    desk.accept(request)
    expect desk.send("SPACE") == """
      * iso releases=3 bytes=15500 removable=2 freeable=10500
      * libb releases=2 bytes=1150 removable=1 freeable=400
      * liba releases=3 bytes=650 removable=2 freeable=300
      OK total=17250 (16.8 KiB) kept=6000 (5.9 KiB) freeable=11250 (11.0 KiB) retired=0 deleting=0
      """
  }

  desk.accept("PIN iso 1")
  expect desk.rows("SPACE")[0] == "iso releases=3 bytes=15500 removable=1 freeable=6000"
  expect desk.send("SPACE").contains(" kept=10500 (10.3 KiB) freeable=6750 (6.6 KiB) ")
}

test "SPACE follows a pruning's files until they're deleted" {
  var desk = three_projects()
  listed = "kept=6000 (5.9 KiB) freeable=7250 (7.1 KiB)"
  desk.prune("iso 1")
  expect desk.rows("SPACE")[0] == "iso releases=2 bytes=11500 removable=1 freeable=6500"
  expect desk.send("SPACE")
    .ends_with("OK total=17250 (16.8 KiB) {listed} retired=4000 (3.9 KiB) deleting=0")

  desk.now += grace
  desk.accept("COLLECT 1")
  expect desk.send("SPACE")
    .ends_with("OK total=17250 (16.8 KiB) {listed} retired=0 deleting=4000 (3.9 KiB)")
  desk.accept("DONE 1")
  expect desk.send("SPACE").ends_with("OK total=13250 (12.9 KiB) {listed} retired=0 deleting=0")
}

test "SPACE has a row for an empty project, and breaks ties byte by byte" {
  var desk = Desk([])
  expect desk.send("SPACE") == "OK total=0 kept=0 freeable=0 retired=0 deleting=0"
  for name in ["b", "a9", "a10", "Z", "a"] { desk.accept("PROJECT {name} 0 0") }
  expect desk.rows("SPACE")
    == ["Z", "a", "a10", "a9", "b"].map(name => "{name} releases=0 bytes=0 removable=0 freeable=0")
  expect desk.send("SPACE a") == "ERR bad expected SPACE"
}
