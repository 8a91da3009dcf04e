import ./desk { Desk, grace }
import ./limits { Limits }
import ./proposal { Proposal }

// ## Publishing

test "a bad request is told what was expected" {
  var desk = Desk(["PROJECT zlib 0 0"])
  for (request, expected) in [
    ("PROJECT a/b 0 0", "expected a name of up to 64 letters, digits and ._-+~:"),
    ("PROJECT curl -1 0", "expected two numbers from 0 to 1000000"),
    ("PROJECT curl 0 99999999999999999999", "expected two numbers from 0 to 1000000"),
    ("CONFIRM -1", "expected a number"),
    ("COLLECT 99999999999999999999", "expected a number"),
    ("PUBLISH", "expected PUBLISH project version date"),
    ("PUBLISH zlib 1 2020-02-30; 1 a", "expected a date such as 2027-01-31"),
    ("PUBLISH zlib 1 2020-01-01", "expected at least one file"),
    ("PUBLISH zlib 1 2020-01-01; 1 a; 2 b c; x", "for file 2, expected size path"),
    ("PUBLISH zlib 1 2020-01-01; -1 a", "for file 1, expected a size from 0 to 1099511627776"),
    ("PUBLISH zlib 1 2020-01-01; 1 a; 1 a", "for file 2, expected each path only once"),
  ] {
    expect desk.send(request) == "ERR bad {expected}"
  }
}

test "a path has one spelling, stays in the mirror, and is safe to give to a shell" {
  var desk = Desk(["PROJECT zlib 0 0"])
  path =
    each("/a", "a/", "a//b", "./a", "a/.", "a/../b", "..", "-rf", "~/a", "a*", "$a", "a\\b", "é")
  expect desk.send("PUBLISH zlib 1 2020-01-01; 1 {path}")
    == "ERR bad for file 1, expected a plain relative path"
  desk.accept("PUBLISH zlib 1 2020-01-01; 1 pool/z/zlib_1%3a1.2+dfsg~rc1-2.deb; 0 a..b/.c")
}

test "a name may have 64 bytes, and a path 255" {
  (name, path) = ("n".repeat(64), "p".repeat(255))
  var desk = Desk(["PROJECT {name} 0 0", "PUBLISH {name} {name} 2020-01-01; 1 {path}"])
  expect desk.send("PROJECT {name}n 0 0").starts_with("ERR bad expected a name ")
  expect desk.send("PUBLISH {name} 2 2020-01-01; 1 {path}p").starts_with("ERR bad for file 1")
}

test "a release has to fit the catalog" {
  var desk = Desk(["PROJECT zlib 0 0", "PUBLISH zlib 1 2020-01-01; 5 a"])
  expect desk.send("PUBLISH curl 1 2020-01-01; 5 a") == "ERR missing there's no project curl"
  expect desk.send("PUBLISH zlib 1 2020-01-01; 5 a")
    == "ERR exists there's already a release zlib 1"
  expect desk.send("PUBLISH zlib 2 2020-01-01; 6 a") == "ERR conflict a is known to have 5 bytes"
  expect desk.send("PUBLISH zlib 2 2027-03-03; 5 a")
    == "ERR future a release can't be dated after tomorrow"
  expect desk.send("PUBLISH zlib 2 2027-03-02; 5 a; 1 b") == "OK files=2"
}

// ## Retention

// Returns each release's version and standing, newest first.
fn standings(edit desk: Desk, project: Str) -> Text {
  desk.rows("RELEASES {project}")
    .map(row => {
      words = row.words().list()
      "{words[0]} {words[2]}"
    })
    .join(", ")
}

test "a project keeps its newest, its recent and its pinned releases" {
  var desk = Desk([
    "PROJECT zlib 1 30",
    "PUBLISH zlib 10 2027-02-20; 1 a",
    "PUBLISH zlib 7 2020-01-01; 1 a",
    "PUBLISH zlib 9 2027-01-31; 1 a",
    "PUBLISH zlib 8 2027-01-30; 1 a",
    "PIN zlib 7",
  ])
  expect standings(edit desk, "zlib") == "10 newest, 9 recent, 8 removable, 7 pinned"

  desk.now += 12h
  desk.accept("UNPIN zlib 7")
  expect standings(edit desk, "zlib") == "10 newest, 9 removable, 8 removable, 7 removable"

  desk.accept("POLICY zlib 3 0")
  expect standings(edit desk, "zlib") == "10 newest, 9 newest, 8 newest, 7 removable"
}

test "releases of the same day stay together, and another project's don't count" {
  var desk = Desk([
    "PROJECT z 1 0",
    "PROJECT zlib 1 0",
    "PUBLISH z a 2020-01-01; 1 a",
    "PUBLISH z b 2020-01-02; 1 a",
    "PUBLISH z c 2020-01-02; 1 a",
    "PUBLISH zlib 1 2025-01-01; 1 a",
  ])
  expect standings(edit desk, "z") == "c newest, b newest, a removable"
}

test "a policy may keep more releases than there are, and goes by date however early" {
  var desk = Desk([
    "PROJECT z 4 0",
    "PUBLISH z a 1970-01-01; 1 a",
    "PUBLISH z b 0001-01-01; 1 a",
    "PUBLISH z c 1969-12-31; 1 a",
  ])
  (newest, expected) = each(
    (1_000_000, "a newest, c newest, b newest"),
    (3, "a newest, c newest, b newest"),
    (2, "a newest, c newest, b removable"),
    (1, "a newest, c removable, b removable"),
    (0, "a removable, c removable, b removable"),
  )
  desk.accept("POLICY z {newest} 0")
  expect standings(edit desk, "z") == expected
}

test "a mistyped name doesn't set a policy or a pin" {
  var desk = Desk(["PROJECT zlib 1 0"])
  expect desk.send("POLICY zilb 5 0") == "ERR missing there's no project zilb"
  expect desk.send("RELEASES zilb") == "ERR missing there's no project zilb"
  expect desk.send("PIN zlib 1") == "ERR missing there's no release zlib 1"
}

// ## Space

// Two projects share the file "license", and zlib's first two releases share "docs".
fn mirror() -> Desk {
  Desk([
    "PROJECT zlib 1 0",
    "PUBLISH zlib 1 2021-01-01; 100 z1; 20 docs; 3 license",
    "PUBLISH zlib 2 2022-01-01; 200 z2; 20 docs; 3 license",
    "PUBLISH zlib 3 2023-01-01; 400 z3",
    "PROJECT curl 0 0",
    "PUBLISH curl 1 2022-06-01; 50 c1; 3 license",
  ])
}

test "browsing shows what a release has to itself, and what it shares" {
  var desk = mirror()
  expect desk.rows("RELEASES zlib") == [
    "3 2023-01-01 newest own=400 shared=0",
    "2 2022-01-01 removable own=200 shared=23",
    "1 2021-01-01 removable own=100 shared=23",
  ]
  expect desk.send("FILES zlib 1") == """
    * docs bytes=20 releases=2
    * license bytes=3 releases=3
    * z1 bytes=100 releases=1
    OK files=3 bytes=123
    """
  expect desk.send("FILES zlib 4") == "ERR missing there's no release zlib 4"
}

// iso's first two releases share "doc", and liba and libb share "common".
fn three_projects() -> Desk {
  Desk([
    "PROJECT iso 1 0",
    "PUBLISH iso 1 2021-01-01; 4000 iso1; 500 doc",
    "PUBLISH iso 2 2022-01-01; 6000 iso2; 500 doc",
    "PUBLISH iso 3 2023-01-01; 5000 iso3",
    "PROJECT liba 1 0",
    "PUBLISH liba 1 2015-01-01; 100 a1; 50 common",
    "PUBLISH liba 2 2016-01-01; 200 a2",
    "PUBLISH liba 3 2024-01-01; 300 a3",
    "PROJECT libb 1 0",
    "PUBLISH libb 1 2017-01-01; 400 b1; 50 common",
    "PUBLISH libb 2 2024-01-01; 700 b2",
  ])
}

test "SPACE shows what each project holds and could free, whatever is marked" {
  var desk = three_projects()
  for request in ["CLEAR", "MARK iso 1"] {
    desk.accept(request)
    expect desk.send("SPACE") == """
      * iso releases=3 bytes=15500 removable=2 freeable=10500
      * libb releases=2 bytes=1150 removable=1 freeable=400
      * liba releases=3 bytes=650 removable=2 freeable=300
      OK total=17250 (16.8 KiB) kept=6000 (5.9 KiB) freeable=11250 (11.0 KiB) retired=0 deleting=0
      """
  }

  desk.accept("PIN iso 1")
  expect desk.rows("SPACE")[0] == "iso releases=3 bytes=15500 removable=1 freeable=6000"
  expect desk.send("SPACE").contains(" kept=10500 (10.3 KiB) freeable=6750 (6.6 KiB) ")
}

test "SPACE follows a pruning's files until they're deleted" {
  var desk = three_projects()
  listed = "kept=6000 (5.9 KiB) freeable=7250 (7.1 KiB)"
  desk.prune("iso 1")
  expect desk.rows("SPACE")[0] == "iso releases=2 bytes=11500 removable=1 freeable=6500"
  expect desk.send("SPACE")
    .ends_with("OK total=17250 (16.8 KiB) {listed} retired=4000 (3.9 KiB) deleting=0")

  desk.now += grace
  desk.accept("COLLECT 1")
  expect desk.send("SPACE")
    .ends_with("OK total=17250 (16.8 KiB) {listed} retired=0 deleting=4000 (3.9 KiB)")
  desk.accept("DONE 1")
  expect desk.send("SPACE").ends_with("OK total=13250 (12.9 KiB) {listed} retired=0 deleting=0")
}

test "SPACE has a row for an empty project, and breaks ties byte by byte" {
  var desk = Desk([])
  expect desk.send("SPACE") == "OK total=0 kept=0 freeable=0 retired=0 deleting=0"
  for name in ["b", "a9", "a10", "Z", "a"] { desk.accept("PROJECT {name} 0 0") }
  expect desk.rows("SPACE")
    == ["Z", "a", "a10", "a9", "b"].map(name => "{name} releases=0 bytes=0 removable=0 freeable=0")
  expect desk.send("SPACE a") == "ERR bad expected SPACE"
}

// ## Marks

test "a shared file counts once, when the last release that uses it is marked" {
  var desk = mirror()
  expect desk.send("MARK zlib 1") == "OK releases=1 files=1 freed=100 shared=23"
  expect desk.send("MARK zlib 2 1 2") == "OK releases=2 files=3 freed=320 shared=3"
  expect desk.send("MARK curl 1") == "OK releases=3 files=5 freed=373 shared=0"
  expect desk.send("UNMARK zlib 1 1") == "OK releases=2 files=2 freed=250 shared=23"
  expect desk.rows("MARKS") == ["curl 1 2022-06-01 removable", "zlib 2 2022-01-01 removable"]
  expect desk.send("CLEAR") == "OK releases=0 files=0 freed=0 shared=0"
}

test "if one of the releases can't be marked or unmarked, none is" {
  var desk = mirror()
  expect desk.send("MARK zlib 1 3") == "ERR protected zlib 3 is kept as newest"
  expect desk.send("MARK zlib 1 9") == "ERR missing there's no release zlib 9"
  desk.accept("MARK zlib 2")
  expect desk.send("UNMARK zlib 2 1") == "ERR missing you haven't marked zlib 1"
  expect desk.rows("MARKS") == ["zlib 2 2022-01-01 removable"]
}

test "each maintainer has their own marks" {
  var desk = mirror()
  desk.accept("MARK zlib 1")
  desk.maintainer = "bo"
  expect desk.send("MARK zlib 2") == "OK releases=1 files=1 freed=200 shared=23"
  desk.accept("CLEAR")
  desk.accept("PIN zlib 1")
  desk.maintainer = "ann"
  expect desk.rows("MARKS") == ["zlib 1 2021-01-01 pinned"]
}

test "marks may reach their limits but not pass them, and a shared file counts each time" {
  var desk = mirror()
  (limits, passed) = each(
    (Limits { releases: 2 }, "2 marks"),
    (Limits { files: 6 }, "6 files in the marked releases"),
  )
  desk.limits = limits
  desk.accept("MARK zlib 1 2")
  expect desk.send("MARK curl 1") == "ERR limit there can be at most {passed}"
}

// ## Proposals

test "a proposal prefers old releases, and spares those that it can do without" {
  (target, expected) =
    each((100, "zlib 1"), (101, "zlib 2"), (201, "zlib 1, zlib 2"), (321, "curl 1, zlib 1, zlib 2"))
  var desk = mirror()
  proposed = desk.rows("PROPOSE {target}")
  expect proposed.map(row => row.cut_last(' ').0).join(", ") == expected
  expect desk.rows("MARKS").size == proposed.size
}

test "a proposal finds space that no release frees by itself" {
  var desk = Desk([
    "PROJECT iso 0 0",
    "PUBLISH iso 1 2020-01-01; 1 a",
    "PUBLISH iso 2 2021-01-01; 2048 big",
    "PUBLISH iso 3 2022-01-01; 2048 big",
  ])
  expect desk.send("PROPOSE 2k") == """
    * iso 2 2021-01-01
    * iso 3 2022-01-01
    OK releases=2 files=1 freed=2048 (2.0 KiB) shared=0
    """
}

test "a target's units are powers of 1,024" {
  (target, bytes) = each(("1K", 1 << 10), ("1M", 1 << 20), ("1G", 1 << 30), ("1T", 1 << 40))
  var desk = Desk(["PROJECT iso 0 0", "PUBLISH iso 1 2020-01-01; {bytes - 1} a"])
  expect desk.send("PROPOSE {target}").starts_with("ERR unreachable")
  desk.accept("PUBLISH iso 2 2020-01-01; 1 b")
  desk.accept("PROPOSE {target}")
}

test "a proposal builds on the maintainer's marks" {
  var desk = mirror()
  desk.accept("MARK curl 1")
  expect desk.send("PROPOSE 50") == "OK releases=1 files=1 freed=50 shared=3"
  expect desk.send("PROPOSE 150")
    == "* zlib 1 2021-01-01\nOK releases=2 files=2 freed=150 shared=23"
  desk.accept("PIN curl 1")
  expect desk.send("PROPOSE 150") == "ERR protected curl 1 is kept as pinned"
}

test "a target that the policies don't allow is refused, with the most that they do" {
  var desk = mirror()
  expect desk.send("PROPOSE 374") == "ERR unreachable the policies allow at most 373 to be freed"
  expect desk.rows("MARKS").is_empty()
  for target in ["0", "0G", "G", "-1", "1.5G", "1GK", "9999999T"] {
    expect desk.send("PROPOSE {target}")
      == "ERR bad expected a size above 0, such as 1500, 20M or 3T"
  }
}

test "a marked release that's been pinned isn't counted as space that the policies allow" {
  var desk = mirror()
  desk.accept_all(["MARK curl 1", "PIN curl 1"])
  expect desk.send("PROPOSE 374") == "ERR protected curl 1 is kept as pinned"
  desk.accept("UNMARK curl 1")
  expect desk.send("PROPOSE 374") == "ERR unreachable the policies allow at most 320 to be freed"
}

test "a proposal that's one byte short isn't marked" {
  var desk = mirror()
  proposal = desk.propose("100")
  expect desk.write(:adopt(Proposal { ..proposal, finding: :enough(101) })) fails :proposal_outdated
}

test "a proposal is checked again if the catalog changes while it's worked out" {
  var desk = mirror()
  proposal = desk.propose("100")
  desk.accept("PUBLISH curl 2 2024-01-01; 100 z1")
  expect desk.write(:adopt(proposal)) fails :proposal_outdated
  desk.accept("PIN zlib 1")
  expect desk.write(:adopt(proposal)) fails :proposal_outdated

  // The policies are checked even if it claims to be current.
  current = Proposal { ..proposal, revision: desk.state.catalog.revision }
  expect desk.write(:adopt(current)) fails :protected(_, :pinned)
}

test "a proposal that's overtaken by a MARK adds nothing that it could do without" {
  var desk = mirror()
  proposal = desk.propose("100")
  expect desk.send("MARK zlib 2").contains("freed=200")
  expect desk.write(:adopt(proposal)) fails :proposal_outdated
}

// ## PROPOSE's options

// Returns the releases that PROPOSE adds, without their dates.
fn proposed(edit desk: Desk, arguments: Str) -> Text {
  desk.rows("PROPOSE {arguments}").map(row => row.cut_last(' ').0).join(", ")
}

test "options narrow what a proposal adds, and the marks so far still count" {
  var desk = three_projects()
  expect desk.send("PROPOSE 301 only=lib* except=libb")
    == "ERR unreachable the policies and options allow at most 300 to be freed"
  expect desk.send("PROPOSE 300 only=liba")
    == "* liba 1 2015-01-01\n* liba 2 2016-01-01\nOK releases=2 files=2 freed=300 shared=50"
  expect desk.send("PROPOSE 751 only=libb")
    == "ERR unreachable the policies and options allow at most 750 to be freed"
  expect desk.send("PROPOSE 750 only=libb")
    == "* libb 1 2017-01-01\nOK releases=3 files=4 freed=750 shared=0"
}

test "a candidate passes every option, in any order and any case" {
  var desk = three_projects()
  (arguments, expected) = each(
    ("1 only=iso", "iso 1"),
    ("1 ORDER=Largest only=lib*", "libb 1"),
    ("1 only=iso*", "iso 1"),
    ("1 only=iso,libb,iso", "libb 1"),
    ("1 except=l*", "iso 1"),
    ("1 EXCEPT=liba Only=liba,libb", "libb 1"),
    ("4000 Before=2021-01-02 except=liba,libb", "iso 1"),
  )
  expect proposed(edit desk, arguments) == expected
}

test "a release that's left out keeps its files, and counts among its project's newest" {
  var desk = three_projects()
  (options, most) = each(
    ("before=2015-01-01", "0"),
    ("before=2015-01-02", "100"),
    ("only=iso before=2022-01-01", "4000 (3.9 KiB)"),
    ("only=iso before=2023-01-01", "10500 (10.3 KiB)"),
    ("only=iso except=iso", "0"),
    ("before=9999-12-31", "11250 (11.0 KiB)"),
  )
  expect desk.send("PROPOSE 1M {options}")
    == "ERR unreachable the policies and options allow at most {most} to be freed"
}

test "order=largest takes the largest releases from the start" {
  var desk = three_projects()
  (arguments, expected, freed) = each(
    ("700", "liba 1, liba 2, libb 1", 750),
    ("700 order=oldest", "liba 1, liba 2, libb 1", 750),
    ("700 order=largest", "iso 2", 6000),
    ("700 before=2022-01-01 order=largest", "iso 1", 4000),
    ("10100 order=largest", "iso 1, iso 2", 10500),
  )
  expect proposed(edit desk, arguments) == expected
  expect desk.send("MARKS").contains(" freed={freed} ")
}

test "a whole name isn't taken for the beginning of another" {
  var desk = three_projects()
  desk.accept("PROJECT lib 0 0")
  expect desk.send("PROPOSE 1 only=lib").starts_with("ERR unreachable")
  expect proposed(edit desk, "1 except=lib") == "liba 1"
}

test "an entry that matches no project is named" {
  var desk = three_projects()
  (option, entry) = each(
    ("except=isos", "isos"),
    ("only=ISO", "ISO"),
    ("only=iso,x*", "x*"),
    ("only=lib", "lib"),
    ("only=iso except=liba,Lib*", "Lib*"),
    ("except=isos*", "isos*"),
  )
  expect desk.send("PROPOSE 1 {option}") == "ERR missing there's no project {entry}"
  expect desk.rows("MARKS").is_empty()
}

test "a malformed, unknown or repeated option is refused" {
  var desk = three_projects()
  for list in ["", "*", "iso,*", "iso,", ",iso", "i*o", "i**", "*so", "a=b", "{"n".repeat(65)}*"] {
    expect desk.send("PROPOSE 1 {each("only", "except")}={list}")
      == "ERR bad expected a list of projects, such as iso,lib*"
  }

  for (options, expected) in [
    ("only=iso only=liba", "only= only once"),
    ("except=iso only=liba EXCEPT=iso", "except= only once"),
    ("before=2021-02-30", "a date such as 2027-01-31"),
    ("order=best", "order=oldest or order=largest"),
    ("order=oldest order=oldest", "order= only once"),
    ("only", "one of the options "),
    ("after=2021-01-01", "one of the options "),
    ("only=iso liba", "one of the options "),
  ] {
    expect desk.send("PROPOSE 1 {options}").starts_with("ERR bad expected {expected}")
  }

  expect desk.rows("MARKS").is_empty()
}

test "PROPOSE's refusals come in order" {
  var desk = three_projects()
  desk.accept_all(["MARK iso 1", "PIN iso 1"])
  desk.limits = Limits { releases: 1 }
  expect desk.send("PROPOSE 1M only=x before=never").starts_with("ERR bad ")
  expect desk.send("PROPOSE 1M only=x").starts_with("ERR missing ")
  expect desk.send("PROPOSE 1M only=liba").starts_with("ERR protected ")
  desk.accept("UNPIN iso 1")
  expect desk.send("PROPOSE 1M only=liba").starts_with("ERR unreachable ")
  expect desk.send("PROPOSE 4001 only=liba").starts_with("ERR limit ")
}

test "HELP shows SPACE, and every form of PROPOSE" {
  var desk = Desk([])
  usage = each(
    "SPACE",
    "PROPOSE size|all [option...]",
    "all",
    "only=LIST",
    "except=LIST",
    "before=DATE",
    "order=oldest|largest",
  )
  expect desk.rows("HELP").any(row => row.trim().starts_with("{usage} "))
}

// ## Proposals at the limits on marks

// Seven old snapshots share their files, and only six can be marked. To keep this quick, each file
// stands for 1,000 of 100 bytes. test/largest.py has the real numbers.
fn snapshots() -> Desk {
  var desk = Desk(["PROJECT snap 0 0", "PROJECT iso 0 0"])
  desk.limits = Limits { files: 200 }
  files = List.filled_by(30, number => "100000 old/{number}").join(";")
  for day in 1..=7 { desk.accept("PUBLISH snap {day} 2020-01-0{day};{files}") }
  desk
}

test "a small target isn't refused where a large one is met" {
  var desk = snapshots()
  desk.accept("PUBLISH iso 1 2021-01-01; {4 << 30} os.iso")
  expect desk.send(each("PROPOSE 1G", "PROPOSE 1M"))
    == "* iso 1 2021-01-01\nOK releases=1 files=1 freed=4294967296 (4.0 GiB) shared=0"
}

fn snapshots_and_isos() -> Desk {
  var desk = snapshots()
  desk.accept("PUBLISH iso 1 2021-01-01; 307200 1.iso")
  desk.accept("PUBLISH iso 2 2022-01-01; 512000 2.iso")
  desk.accept("PUBLISH iso 3 2023-01-01; 512000 3.iso")
  desk
}

test "the second choice takes the largest releases, and the older of two that tie" {
  var desk = snapshots_and_isos()
  expect desk.send("PROPOSE 200K")
    == "* iso 2 2022-01-01\nOK releases=1 files=1 freed=512000 (500.0 KiB) shared=0"
  desk.accept("CLEAR")
  expect desk.rows("PROPOSE 700K") == ["iso 2 2022-01-01", "iso 3 2023-01-01"]
  expect desk.send("MARKS").contains(" freed=1024000 ")
}

test "the second choice takes no protected release" {
  var desk = snapshots_and_isos()
  desk.accept("PIN iso 2")
  expect desk.rows("PROPOSE 700K") == ["iso 1 2021-01-01", "iso 3 2023-01-01"]
  expect desk.send("MARKS").contains(" freed=819200 ")
}

test "the second choice takes no release that the options leave out" {
  var desk = snapshots_and_isos()
  expect desk.send("PROPOSE 200K only=snap").starts_with("ERR limit ")
  expect desk.rows("PROPOSE 200K before=2022-01-01") == ["iso 1 2021-01-01"]
}

test "the second choice passes over a release that the marks have no room for" {
  var desk = snapshots_and_isos()
  desk.accept("MARK snap 1 2 3 4 5 6")
  expect desk.send("PROPOSE 200K") == """
    * iso 2 2022-01-01
    OK releases=7 files=1 freed=512000 (500.0 KiB) shared=3000000 (2.9 MiB)
    """
}

test "a release is ranked by what it adds to the marks, however many of them share its file" {
  var desk = Desk([
    "PROJECT p 0 0",
    "PUBLISH p a 2020-01-01; 6 a",
    "PUBLISH p b 2020-01-01; 6 b",
    "PUBLISH p c 2021-01-01; 10 c",
    "PUBLISH p last 2022-01-01; 20 common",
  ])
  marked = each(1, 12)
  for version in 0..marked {
    desk.accept("PUBLISH p {version} 2022-01-01; 20 common")
    desk.accept("MARK p {version}")
  }

  desk.limits = Limits { releases: marked + 1 }
  expect desk.rows("PROPOSE 10") == ["p last 2022-01-01"]
}

test "if the second choice falls short, nothing is marked" {
  var desk = snapshots_and_isos()
  expect desk.send("PROPOSE 2M")
    == "ERR limit there can be at most 200 files in the marked releases"
  expect desk.send("PROPOSE 5M")
    == "ERR unreachable the policies allow at most 4331200 (4.1 MiB) to be freed"
  expect desk.rows("MARKS").is_empty()
}

test "order=largest tells a target that's past the limits from one that's out of reach" {
  var desk = snapshots_and_isos()
  expect desk.send("PROPOSE 4331200 order=largest")
    == "ERR limit there can be at most 200 files in the marked releases"
  expect desk.send("PROPOSE 4331201 order=largest")
    == "ERR unreachable the policies allow at most 4331200 (4.1 MiB) to be freed"
  expect desk.rows("MARKS").is_empty()
}

test "order=largest doesn't fall back on the oldest" {
  var desk = Desk([
    "PROJECT p 0 0",
    "PUBLISH p 1 2020-01-01; 100 common",
    "PUBLISH p 2 2021-01-01; 100 common",
    "PUBLISH p 3 2022-01-01; 1 own",
  ])
  desk.limits = Limits { releases: 2 }
  expect desk.send("PROPOSE 100 order=largest") == "ERR limit there can be at most 2 marks"
  expect proposed(edit desk, "100") == "p 1, p 2"
}

test "a second choice that's overtaken is stale, whether or not it fell short" {
  var desk = snapshots_and_isos()
  proposal = desk.propose(each("200K", "2M", "200K order=largest", "2M order=largest"))
  desk.accept("PUBLISH iso 4 2024-01-01; 9000000 4.iso")
  expect desk.write(:adopt(proposal)) fails :proposal_outdated
}

// ## PROPOSE all

test "PROPOSE all marks every candidate, and may find none" {
  var desk = three_projects()
  totals = "OK releases=3 files=4 freed=750 shared=0 left=0"
  expect desk.send("PROPOSE all except=iso")
    == "* liba 1 2015-01-01\n* liba 2 2016-01-01\n* libb 1 2017-01-01\n{totals}"
  expect desk.send("propose ALL except=iso") == totals
  expect desk.send("PROPOSE all") == """
    * iso 1 2021-01-01
    * iso 2 2022-01-01
    OK releases=5 files=7 freed=11250 (11.0 KiB) shared=0 left=0
    """
  desk.accept("PIN iso 1")
  expect desk.send("PROPOSE all only=liba") == "ERR protected iso 1 is kept as pinned"
  expect desk.send("PROPOSE all only=x") == "ERR missing there's no project x"

  var empty = Desk([])
  expect empty.send("PROPOSE all") == "OK releases=0 files=0 freed=0 shared=0 left=0"
}

fn snapshots_and_small_iso() -> Desk {
  var desk = snapshots()
  desk.accept("PUBLISH iso 1 2021-01-01; 900 1.iso")
  desk
}

const six_snapshots = "* snap 1 2020-01-01\n* snap 2 2020-01-02\n* snap 3 2020-01-03\n"
  + "* snap 4 2020-01-04\n* snap 5 2020-01-05\n* snap 6 2020-01-06\n"

test "PROPOSE all frees in rounds what no one pruning could" {
  var desk = snapshots_and_small_iso()
  expect desk.send("SPACE")
    .ends_with("OK total=3000900 (2.9 MiB) kept=0 freeable=3000900 (2.9 MiB) retired=0 deleting=0")
  expect desk.send("PROPOSE 1M order=largest").starts_with("ERR limit ")

  totals = "OK releases=7 files=1 freed=900 shared=3000000 (2.9 MiB) left=1"
  expect desk.send("PROPOSE all") == "* iso 1 2021-01-01\n{six_snapshots}{totals}"
  desk.confirm_marks()
  expect desk.send("PROPOSE all")
    == "* snap 7 2020-01-07\nOK releases=1 files=30 freed=3000000 (2.9 MiB) shared=0 left=0"
}

test "PROPOSE all spares no release, even one that frees nothing" {
  var desk = snapshots_and_small_iso()
  expect desk.send("PROPOSE all order=largest only=snap")
    == "{six_snapshots}OK releases=6 files=0 freed=0 shared=3000000 (2.9 MiB) left=1"
  expect desk.send("PROPOSE 1 only=snap").starts_with("ERR limit ")
  expect desk.send("PROPOSE 1 only=iso")
    == "* iso 1 2021-01-01\nOK releases=7 files=1 freed=900 shared=3000000 (2.9 MiB)"
}

test "a release of no bytes is spared by a target, but PROPOSE all takes it" {
  var desk = docs_in_the_older()
  desk.accept("PUBLISH z 0 2019-01-01; 0 empty")
  expect desk.send("PROPOSE 1") == "* z 1 2020-01-01\nOK releases=1 files=2 freed=120 shared=0"
  desk.accept("CLEAR")
  expect desk.send("PROPOSE all before=2020-01-01")
    == "* z 0 2019-01-01\nOK releases=1 files=1 freed=0 shared=0 left=0"

  desk.confirm_marks()
  desk.now += grace
  expect desk.send("COLLECT 1") == "* empty\nOK files=1 freed=0"
}

test "where only some fit, the order says which PROPOSE all takes" {
  var desk = three_projects()
  desk.limits = Limits { releases: 2 }
  (order, expected) = each(("oldest", "liba 1, liba 2"), ("largest", "iso 1, iso 2"))
  expect proposed(edit desk, "all order={order}") == expected
  expect desk.send("PROPOSE all").ends_with(" left=3")
}

test "a PROPOSE all that's overtaken is stale" {
  var desk = three_projects()
  proposal = desk.propose("all")
  desk.accept(each("PIN iso 1", "MARK iso 1"))
  expect desk.write(:adopt(proposal)) fails :proposal_outdated
}

// ## Previews and confirmations

test "a confirmation retires what was previewed, and takes it out of everyone's marks" {
  var desk = mirror()
  desk.maintainer = "bo"
  desk.accept("MARK zlib 1")
  desk.accept("MARK curl 1")
  desk.maintainer = "ann"
  desk.accept("MARK zlib 2 1")
  expect desk.send("PREVIEW") == """
    * zlib 1 2021-01-01
    * zlib 2 2022-01-01
    OK preview=1 releases=2 files=3 freed=320 shared=3
    """
  expect desk.send("CONFIRM 1") == "OK pruning=1 retired=2 due=2027-03-03T12:00:00.000Z"
  expect desk.send("CONFIRM 1") == "ERR confirmed pruning 1 was confirmed already"

  expect standings(edit desk, "zlib") == "3 newest"
  expect desk.send("MARK zlib 1") == "ERR retired zlib 1 was retired by pruning 1"
  expect desk.send("PIN zlib 1") == "ERR retired zlib 1 was retired by pruning 1"
  expect desk.send("PREVIEW") == "ERR empty you haven't marked any releases"
  desk.maintainer = "bo"
  expect desk.send("MARKS")
    == "* curl 1 2022-06-01 removable\nOK releases=1 files=2 freed=53 shared=0"
}

test "any change to the catalog calls for a new preview, even if it's undone" {
  var desk = mirror()
  desk.accept_all(["MARK zlib 1", "PREVIEW"])
  changes = each(
    "PROJECT xz 0 0",
    "PUBLISH curl 2 2023-01-01; 100 z1",
    "POLICY curl 1 0",
    "PIN curl 1|UNPIN curl 1",
  )
  for request in changes.split('|') { desk.accept(request) }

  expect desk.send("CONFIRM 1") == "ERR stale the catalog has changed; PREVIEW again"
  desk.accept("PREVIEW")
  expect desk.send("CONFIRM 1") == "ERR stale 1 isn't your latest preview; PREVIEW again"
  desk.accept("CONFIRM 2")
}

test "a request that leaves the catalog as it was doesn't spoil a preview" {
  var desk = mirror()
  desk.accept_all(["MARK zlib 1", "PREVIEW", "POLICY zlib 1 0", "UNPIN curl 1", "CONFIRM 1"])
}

test "a preview is good only for its own maintainer, and for the same marks" {
  var desk = mirror()
  desk.accept_all(["MARK zlib 1 2", "PREVIEW", "UNMARK zlib 2"])
  expect desk.send("CONFIRM 1") == "ERR stale your marks have changed; PREVIEW again"

  desk.maintainer = "bo"
  desk.accept("MARK zlib 1 2")
  expect desk.send("CONFIRM 1") == "ERR stale 1 isn't your latest preview; PREVIEW again"
}

test "a release that becomes protected after it's marked isn't retired" {
  var desk = mirror()
  desk.accept_all(["MARK curl 1", "PIN curl 1"])
  expect desk.send("PREVIEW") == "ERR protected curl 1 is kept as pinned"

  // The release is 1,734 days old, until the clock is set back.
  desk.accept_all(["UNPIN curl 1", "POLICY curl 0 1734", "PREVIEW"])
  desk.now -= 24h
  expect desk.send("CONFIRM 1") == "ERR protected curl 1 is kept as recent"
}

// ## The grace period

test "any maintainer can call a pruning off, once" {
  var desk = mirror()
  listed = desk.rows("RELEASES zlib")
  desk.prune("zlib 1 2")
  expect desk.rows("PRUNINGS")
    == ["pruning=1 stage=pending releases=2 due=2027-03-03T12:00:00.000Z by=ann"]

  desk.maintainer = "bo"
  expect desk.send("RESTORE 2") == "ERR missing there's no confirmed pruning 2"
  expect desk.send("RESTORE 1") == "OK"
  expect desk.rows("RELEASES zlib") == listed
  expect desk.send("PRUNINGS") == "OK prunings=0"
  expect desk.rows("PRUNING 1") == ["zlib 1", "zlib 2"]

  // A repeated RESTORE mustn't undo a later pruning of the same release.
  desk.prune("zlib 1")
  expect desk.send("RESTORE 1") == "ERR stage pruning 1 is restored"
}

test "a restore spoils a preview that counted on the releases being gone" {
  var desk = mirror()
  desk.prune("zlib 1")
  desk.accept("MARK zlib 2")
  expect desk.send("PREVIEW").ends_with("freed=220 shared=3")
  desk.accept("RESTORE 1")
  expect desk.send("CONFIRM 2") == "ERR stale the catalog has changed; PREVIEW again"
  expect desk.send("PREVIEW").ends_with("freed=200 shared=23")
}

// ## Deletion lists

test "the deletion list comes when the grace period ends, and is given until it's done" {
  var desk = mirror()
  desk.prune("zlib 1 2")
  desk.now += grace - 1ms
  expect desk.send("COLLECT 1") == "ERR early the grace period ends at 2027-03-03T12:00:00.000Z"
  expect desk.send("DONE 1") == "ERR stage pruning 1 is pending"

  desk.now += 1ms
  for _ in 0..2 {
    expect desk.send("COLLECT 1") == "* docs\n* z1\n* z2\nOK files=3 freed=320"
  }

  expect desk.send("RESTORE 1") == "ERR stage pruning 1 is collected"
  expect desk.rows("PRUNINGS").size == 1

  expect desk.send("DONE 1") == "OK"
  expect desk.send("COLLECT 1") == "ERR stage pruning 1 is done"
  expect desk.send("PRUNINGS") == "OK prunings=0"
}

fn docs_in_the_older() -> Desk {
  Desk(["PROJECT z 0 0", "PUBLISH z 1 2020-01-01; 100 a; 20 doc", "PUBLISH z 2 2021-01-01; 200 b"])
}

test "a second COLLECT and a DONE leave the revision, and so a preview, as they were" {
  var desk = docs_in_the_older()
  desk.prune("z 1")
  desk.now += grace
  desk.accept_all(["COLLECT 1", "MARK z 2", "PREVIEW"])
  expect desk.send("PROJECTS").ends_with("OK projects=1 revision=5")

  desk.maintainer = "bo"
  desk.accept_all(["COLLECT 1", "DONE 1"])
  expect desk.send("PROJECTS").ends_with("OK projects=1 revision=5")
  desk.maintainer = "ann"
  expect desk.send("CONFIRM 2").starts_with("OK pruning=2 retired=1 ")
}

test "a pruning that was called off never gives a list" {
  var desk = mirror()
  desk.prune("zlib 1")
  desk.now += grace
  desk.accept("RESTORE 1")
  expect desk.send("COLLECT 1") == "ERR stage pruning 1 is restored"
}

test "a release that's published in the grace period keeps the files that it uses" {
  var desk = mirror()
  desk.prune("zlib 1 2")
  desk.accept("PUBLISH zlib 4 2024-01-01; 20 docs")
  desk.now += grace
  expect desk.rows("COLLECT 1") == ["z1", "z2"]
}

test "a file that two prunings share stays while either can be called off" {
  var desk = mirror()
  desk.prune("zlib 1")
  desk.prune("zlib 2")
  desk.now += grace
  expect desk.rows("COLLECT 1") == ["z1"]
  if each(true, false) {
    expect desk.rows("COLLECT 2") == ["docs", "z2"]
    expect desk.rows("COLLECT 1") == ["z1"]
  } else {
    desk.accept("RESTORE 2")
    expect desk.send("FILES zlib 2").ends_with("OK files=3 bytes=223")
  }
}

test "a path on a deletion list can't be published until the list is done" {
  var desk = mirror()
  desk.prune("zlib 1")
  desk.now += grace
  desk.accept("COLLECT 1")
  expect desk.send("PUBLISH zlib 1 2021-01-01; 100 z1")
    == "ERR conflict z1 is on deletion list 1, which isn't DONE"

  desk.accept("DONE 1")
  desk.accept("PUBLISH zlib 1 2021-01-01; 999 z1")
}

test "a release's file can't be inside a path that another release could have deleted" {
  var desk = Desk(["PROJECT zlib 1 0", "PUBLISH zlib 1 2020-01-01; 4096 docs"])
  expect desk.send("PUBLISH zlib 2 2021-01-01; 10 docs/index.html")
    == "ERR conflict docs can't be both a file and a folder"
}

// ## Blocked prunings

fn three_releases() -> Desk {
  Desk([
    "PROJECT z 1 0",
    "PUBLISH z 1 2020-01-01; 100 z1",
    "PUBLISH z 2 2021-01-01; 200 z2",
    "PUBLISH z 3 2022-01-01; 300 z3",
  ])
}

test "a policy that's tightened in the grace period stops COLLECT, but not RESTORE" {
  var desk = three_releases()
  desk.prune("z 1 2")
  expect desk.send("POLICY z 2 0") == "* blocked pruning=1\nOK"
  desk.now += grace - 1ms
  expect desk.send("COLLECT 1") == "ERR early the grace period ends at 2027-03-03T12:00:00.000Z"

  desk.now += 1ms
  expect desk.send("COLLECT 1") == "ERR protected z 2 is kept as newest"
  expect standings(edit desk, "z") == "3 newest"
  expect desk.rows("PRUNINGS")
    == ["pruning=1 stage=pending releases=2 due=2027-03-03T12:00:00.000Z by=ann"]

  expect desk.send("RESTORE 1") == "OK"
  expect standings(edit desk, "z") == "3 newest, 2 newest, 1 removable"
}

test "a pruning is blocked only while its policy is tight, and never once it's collected" {
  var desk = three_releases()
  desk.prune("z 1 2")
  desk.now += grace
  expect desk.send("POLICY z 1 10000") == "* blocked pruning=1\nOK"
  expect desk.send("COLLECT 1") == "ERR protected z 1 is kept as recent"

  for policy in ["1 30", "3 0"] {
    expect desk.send("POLICY z {policy}") == "OK"
    expect desk.send("COLLECT 1") == "* z1\n* z2\nOK files=2 freed=300"
  }

  expect desk.send("DONE 1") == "OK"
}

test "a newer release unblocks a pruning, with no new grace period" {
  var desk = three_releases()
  desk.prune("z 1 2")
  desk.now += grace
  desk.accept_all(["POLICY z 2 0", "PUBLISH z 4 2023-01-01; 1 z4"])
  expect desk.send("COLLECT 1") == "* z1\n* z2\nOK files=2 freed=300"
}

test "a pruning is unblocked at the midnight when its last release stops being recent" {
  var desk = three_releases()
  desk.prune("z 1 2")
  desk.accept("POLICY z 1 2253")
  desk.now += grace + 12h - 1ms
  expect desk.send("COLLECT 1") == "ERR protected z 2 is kept as recent"
  desk.now += 1ms
  expect desk.rows("COLLECT 1") == ["z1", "z2"]
}

test "another pruning's releases count as newer ones only once it's restored" {
  var desk = three_releases()
  desk.prune("z 1")
  desk.prune("z 2")
  desk.now += grace
  expect desk.send("POLICY z 2 0") == "* blocked pruning=1\n* blocked pruning=2\nOK"
  expect desk.send("COLLECT 1") == "ERR protected z 1 is kept as newest"
  desk.accept("RESTORE 2")
  expect desk.send("COLLECT 1") == "* z1\nOK files=1 freed=100"
}

test "POLICY warns of just its own project's releases, even if it changes nothing" {
  var desk = three_releases()
  desk.accept_all(["PROJECT zlib 0 0", "PUBLISH zlib + 2020-01-01; 1 a", "MARK zlib +"])

  desk.prune("z 1")
  for _ in 0..2 {
    expect desk.send("POLICY zlib 1 0") == "* blocked pruning=1\nOK"
  }

  expect desk.send("POLICY z 2 0") == "OK"
  desk.now += grace
  expect desk.send("COLLECT 1") == "ERR protected zlib + is kept as newest"
}

test "POLICY's warnings are in the order of their numbers" {
  var desk = three_releases()
  desk.accept("MARK z 2")
  for _ in 1..9 { desk.accept("PREVIEW") }
  desk.prune("z 2")
  desk.prune("z 1")
  expect desk.rows("POLICY z 3 0") == ["blocked pruning=9", "blocked pruning=10"]
}

// ## Attaching files

fn two_releases() -> Desk {
  Desk([
    "PROJECT zlib 1 0",
    "PUBLISH zlib 1.2 2017-01-15; 600 z12.tgz; 90 manual.pdf",
    "PUBLISH zlib 1.3 2023-08-18; 700 z13.tgz",
  ])
}

test "attached files are the release's own, like any others" {
  var desk = two_releases()
  expect desk.send("ATTACH zlib 1.3; 5 z13.sig; 200 z13-arm.tgz") == "OK added=2 files=3"
  expect desk.send("FILES zlib 1.3").ends_with("OK files=3 bytes=905")
  expect desk.rows("RELEASES zlib")
    == ["1.3 2023-08-18 newest own=905 shared=0", "1.2 2017-01-15 removable own=690 shared=0"]
  expect desk.send("PUBLISH zlib 1.3 2023-08-18; 1 z13.txt").starts_with("ERR exists ")
}

test "a marked release no longer frees a file that's attached to one that stays" {
  var desk = two_releases()
  expect desk.send("MARK zlib 1.2").contains(" freed=690 ")
  expect desk.send("ATTACH zlib 1.3; 90 manual.pdf") == "OK added=1 files=2"
  expect desk.send("MARKS").ends_with("OK releases=1 files=1 freed=600 shared=90")
  expect desk.send("SPACE")
    .ends_with("OK total=1390 (1.4 KiB) kept=790 freeable=600 retired=0 deleting=0")
}

test "a file that the release has already is passed over" {
  var desk = two_releases()
  expect desk.send("ATTACH zlib 1.3; 700 z13.tgz; 5 z13.sig") == "OK added=1 files=2"
  expect desk.send("attach zlib 1.3; 700 z13.tgz; 5 z13.sig") == "OK added=0 files=2"
}

test "a pinned release stays pinned, and its attached files go when it does" {
  var desk = two_releases()
  desk.accept("PIN zlib 1.2")
  expect desk.send("ATTACH zlib 1.2; 5 z12.sig") == "OK added=1 files=3"
  expect desk.rows("RELEASES zlib").has("1.2 2017-01-15 pinned own=695 shared=0")

  desk.accept("UNPIN zlib 1.2")
  desk.prune("zlib 1.2")
  expect desk.send("ATTACH zlib 1.2; {each("1 z12.txt", "5 z12.sig")}")
    == "ERR retired zlib 1.2 was retired by pruning 1"
  desk.now += grace
  expect desk.send("COLLECT 1") == "* manual.pdf\n* z12.sig\n* z12.tgz\nOK files=3 freed=695"
}

test "a file that's published in one release and attached to another outlasts the first" {
  var desk = docs_in_the_older()
  desk.accept("ATTACH z 2; 20 doc")
  desk.prune("z 1")
  expect desk.send("FILES z 1")
    == "* a bytes=100 releases=1\n* doc bytes=20 releases=2\nOK files=2 bytes=120"
  expect desk.rows("RELEASES z") == ["2 2021-01-01 removable own=220 shared=0"]

  desk.now += grace
  expect desk.send("COLLECT 1") == "* a\nOK files=1 freed=100"
  expect desk.rows("FILES z 2").has("doc bytes=20 releases=1")
  expect desk.send("FILES z 1") == "ERR missing there's no release z 1"
}

test "an ATTACH that's refused adds none of its files" {
  var desk = two_releases()
  (request, refusal) = each(
    ("zlib 1.3; 5 z13.sig; 91 manual.pdf", "conflict manual.pdf is known to have 90 bytes"),
    ("zlib 1.3; 5 z13.sig; 701 z13.tgz", "conflict z13.tgz is known to have 700 bytes"),
    ("zlib 1.3; 701 z13.tgz", "conflict z13.tgz is known to have 700 bytes"),
    ("zlib 1.3; 5 z13.sig; 1 z13.tgz/x", "conflict z13.tgz can't be both a file and a folder"),
    ("zlib 1.3; 5 sig/z13; 1 sig", "conflict sig can't be both a file and a folder"),
    ("zlib 1.3; 5 z13.sig; 5 z13.sig", "bad for file 2, expected each path only once"),
    ("zlib 1.3; 700 z13.tgz; 700 z13.tgz", "bad for file 2, expected each path only once"),
    ("zlib 1.3; 5 z13.sig; 1 ../x", "bad for file 2, expected a plain relative path"),
    ("zlib 1.3", "bad expected at least one file"),
    ("zlib 1.4; 5 z13.sig", "missing there's no release zlib 1.4"),
    ("curl 1.3; 5 z13.sig", "missing there's no release curl 1.3"),
    ("zlib; 5 z13.sig", "bad expected ATTACH project version"),
    ("zlib 1.3 2023-08-18; 5 z13.sig", "bad expected ATTACH project version"),
  )
  expect desk.send("ATTACH {request}") == "ERR {refusal}"
  expect desk.send("FILES zlib 1.3").ends_with("OK files=1 bytes=700")
}

test "an ATTACH spoils a preview or a proposal just when it adds a file" {
  var desk = two_releases()
  proposal = desk.propose("1")
  desk.accept("ATTACH zlib 1.3; 5 z13.sig")
  expect desk.write(:adopt(proposal)) fails :proposal_outdated

  desk.accept_all(["MARK zlib 1.2", "PREVIEW"])
  desk.accept(each("ATTACH zlib 1.2; 5 z12.sig", "ATTACH zlib 1.3; 90 manual.pdf"))
  expect desk.send("CONFIRM 1") == "ERR stale the catalog has changed; PREVIEW again"
  desk.accept_all(["PREVIEW", "ATTACH zlib 1.2; 600 z12.tgz", "CONFIRM 2"])
}

test "a file that's attached in the grace period stays, and one on a deletion list is refused" {
  var desk = two_releases()
  desk.prune("zlib 1.2")
  expect desk.send("ATTACH zlib 1.3; 91 manual.pdf").starts_with("ERR conflict ")
  desk.accept("ATTACH zlib 1.3; 90 manual.pdf")
  desk.now += grace
  expect desk.rows("COLLECT 1") == ["z12.tgz"]

  expect desk.send("ATTACH zlib 1.3; 600 z12.tgz")
    == "ERR conflict z12.tgz is on deletion list 1, which isn't DONE"
  expect desk.send("ATTACH zlib 1.3; 1 z12.tgz/x")
    == "ERR conflict z12.tgz can't be both a file and a folder"
  desk.accept("DONE 1")
  expect desk.send("ATTACH zlib 1.3; 999 z12.tgz") == "OK added=1 files=3"
}

// Ann has previewed zlib 1 and 2, with just as many files as a pruning may have. Then Bo attaches
// one more.
fn overgrown_marks() -> Desk {
  var desk = mirror()
  desk.limits = Limits { files: 6 }
  desk.accept_all(["MARK zlib 1 2", "PREVIEW"])
  desk.maintainer = "bo"
  expect desk.send("ATTACH zlib 2; 5 z2.sig") == "OK added=1 files=4"
  desk.maintainer = "ann"
  desk
}

const too_many_files = "ERR limit there can be at most 6 files in the marked releases"

test "marks that an ATTACH takes past the limit stay, but can't become a pruning" {
  var desk = overgrown_marks()
  expect desk.send("MARKS").ends_with("OK releases=2 files=4 freed=325 shared=3")
  expect desk.send("CONFIRM 1") == "ERR stale the catalog has changed; PREVIEW again"
  expect desk.send("PREVIEW") == too_many_files

  desk.accept("PIN zlib 1")
  expect desk.send("PREVIEW") == "ERR protected zlib 1 is kept as pinned"
  desk.accept_all(["UNMARK zlib 1", "PREVIEW", "CONFIRM 2"])
}

test "marks that are past the limit can't be added to, and PROPOSE all still isn't refused" {
  var desk = overgrown_marks()
  totals = "OK releases=2 files=4 freed=325 shared=3"
  for request in ["MARK curl 1", "PROPOSE 326", "PROPOSE 326 order=largest"] {
    expect desk.send(request) == too_many_files
  }

  for request in ["MARK zlib 1", "PROPOSE 325", "PROPOSE 325 order=largest"] {
    expect desk.send(request) == totals
  }

  expect desk.send("PROPOSE all") == "{totals} left=1"
}

test "HELP shows ATTACH" {
  var desk = Desk([])
  expect desk.rows("HELP").any(row => row.starts_with("ATTACH project version "))
}
