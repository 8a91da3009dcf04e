// Tests PROPOSE.
import ./desk { Desk, grace }
import ./mirrors { docs_in_the_older, mirror, three_projects }

// ## Proposals

test "a proposal prefers old releases, and spares those that it can do without" {
  (target, expected) =
    each((100, "zlib 1"), (101, "zlib 2"), (201, "zlib 1, zlib 2"), (321, "curl 1, zlib 1, zlib 2"))
  var desk = mirror()
  proposed = desk.rows("PROPOSE {target}")
  expect proposed.map(row => row.cut_last(' ').0).join(", ") == expected
  expect desk.rows("MARKS").size == proposed.size
}

test "a proposal finds space that no release frees by itself" {
  var desk = Desk([
    "PROJECT iso 0 0",
    "PUBLISH iso 1 2020-01-01; 1 a",
    "PUBLISH iso 2 2021-01-01; 2048 big",
    "PUBLISH iso 3 2022-01-01; 2048 big",
  ])
  expect desk.send("PROPOSE 2k") == """
    * iso 2 2021-01-01
    * iso 3 2022-01-01
    OK releases=2 files=1 freed=2048 (2.0 KiB) shared=0
    """
}

test "a target's units are powers of 1,024" {
  (target, bytes) = each(("1K", 1 << 10), ("1M", 1 << 20), ("1G", 1 << 30), ("1T", 1 << 40))
  var desk = Desk(["PROJECT iso 0 0", "PUBLISH iso 1 2020-01-01; {bytes - 1} a"])
  expect desk.send("PROPOSE {target}").starts_with("ERR unreachable")
  desk.accept("PUBLISH iso 2 2020-01-01; 1 b")
  desk.accept("PROPOSE {target}")
}

test "a proposal builds on the maintainer's marks" {
  var desk = mirror()
  desk.accept("MARK curl 1")
  expect desk.send("PROPOSE 50") == "OK releases=1 files=1 freed=50 shared=3"
  expect desk.send("PROPOSE 150")
    == "* zlib 1 2021-01-01\nOK releases=2 files=2 freed=150 shared=23"
  desk.accept("PIN curl 1")
  expect desk.send("PROPOSE 150") == "ERR protected curl 1 is kept as pinned"
}

test "a target that the policies don't allow is refused, with the most that they do" {
  var desk = mirror()
  expect desk.send("PROPOSE 374") == "ERR unreachable the policies allow at most 373 to be freed"
  expect desk.rows("MARKS").is_empty()
  for target in ["0", "0G", "G", "-1", "1.5G", "1GK", "9999999T"] {
    expect desk.send("PROPOSE {target}")
      == "ERR bad expected a size above 0, such as 1500, 20M or 3T"
  }
}

test "a marked release that's been pinned isn't counted as space that the policies allow" {
  var desk = mirror()
  desk.accept_all(["MARK curl 1", "PIN curl 1"])
  expect desk.send("PROPOSE 374") == "ERR protected curl 1 is kept as pinned"
  desk.accept("UNMARK curl 1")
  expect desk.send("PROPOSE 374") == "ERR unreachable the policies allow at most 320 to be freed"
}

test "a proposal that's one byte short isn't marked" {
  var desk = mirror()
  proposal = desk.propose("100")
  expect desk.write(:adopt(Proposal { ..proposal, finding: :enough(101) })) fails :proposal_outdated
}

test "a proposal is checked again if the catalog changes while it's worked out" {
  var desk = mirror()
  proposal = desk.propose("100")
  desk.accept("PUBLISH curl 2 2024-01-01; 100 z1")
  expect desk.write(:adopt(proposal)) fails :proposal_outdated
  desk.accept("PIN zlib 1")
  expect desk.write(:adopt(proposal)) fails :proposal_outdated

  // The policies are checked even if it claims to be current.
  current = Proposal { ..proposal, revision: desk.state.catalog.revision }
  expect desk.write(:adopt(current)) fails :protected(_, :pinned)
}

test "a proposal that's overtaken by a MARK adds nothing that it could do without" {
  var desk = mirror()
  proposal = desk.propose("100")
  expect desk.send("MARK zlib 2").contains("freed=200")
  expect desk.write(:adopt(proposal)) fails :proposal_outdated
}

// ## PROPOSE's options

// Returns the releases that PROPOSE adds, without their dates.
fn proposed(edit desk: Desk, arguments: Str) -> Text {
  desk.rows("PROPOSE {arguments}").map(row => row.cut_last(' ').0).join(", ")
}

test "options narrow what a proposal adds, and the marks so far still count" {
  var desk = three_projects()
  expect desk.send("PROPOSE 301 only=lib* except=libb")
    == "ERR unreachable the policies and options allow at most 300 to be freed"
  expect desk.send("PROPOSE 300 only=liba")
    == "* liba 1 2015-01-01\n* liba 2 2016-01-01\nOK releases=2 files=2 freed=300 shared=50"
  expect desk.send("PROPOSE 751 only=libb")
    == "ERR unreachable the policies and options allow at most 750 to be freed"
  expect desk.send("PROPOSE 750 only=libb")
    == "* libb 1 2017-01-01\nOK releases=3 files=4 freed=750 shared=0"
}

test "a candidate passes every option, in any order and any case" {
  var desk = three_projects()
  (arguments, expected) = each(
    ("1 only=iso", "iso 1"),
    ("1 ORDER=Largest only=lib*", "libb 1"),
    ("1 only=iso*", "iso 1"),
    ("1 only=iso,libb,iso", "libb 1"),
    ("1 except=l*", "iso 1"),
    ("1 EXCEPT=liba Only=liba,libb", "libb 1"),
    ("4000 Before=2021-01-02 except=liba,libb", "iso 1"),
  )
  expect proposed(edit desk, arguments) == expected
}

test "a release that's left out keeps its files, and counts among its project's newest" {
  var desk = three_projects()
  (options, most) = each(
    ("before=2015-01-01", "0"),
    ("before=2015-01-02", "100"),
    ("only=iso before=2022-01-01", "4000 (3.9 KiB)"),
    ("only=iso before=2023-01-01", "10500 (10.3 KiB)"),
    ("only=iso except=iso", "0"),
    ("before=9999-12-31", "11250 (11.0 KiB)"),
  )
  expect desk.send("PROPOSE 1M {options}")
    == "ERR unreachable the policies and options allow at most {most} to be freed"
}

test "order=largest takes the largest releases from the start" {
  var desk = three_projects()
  (arguments, expected, freed) = each(
    ("700", "liba 1, liba 2, libb 1", 750),
    ("700 order=oldest", "liba 1, liba 2, libb 1", 750),
    ("700 order=largest", "iso 2", 6000),
    ("700 before=2022-01-01 order=largest", "iso 1", 4000),
    ("10100 order=largest", "iso 1, iso 2", 10500),
  )
  expect proposed(edit desk, arguments) == expected
  expect desk.send("MARKS").contains(" freed={freed} ")
}

test "a whole name isn't taken for the beginning of another" {
  var desk = three_projects()
  desk.accept("PROJECT lib 0 0")
  expect desk.send("PROPOSE 1 only=lib").starts_with("ERR unreachable")
  expect proposed(edit desk, "1 except=lib") == "liba 1"
}

test "an entry that matches no project is named" {
  var desk = three_projects()
  (option, entry) = each(
    ("except=isos", "isos"),
    ("only=ISO", "ISO"),
    ("only=iso,x*", "x*"),
    ("only=lib", "lib"),
    ("only=iso except=liba,Lib*", "Lib*"),
    ("except=isos*", "isos*"),
  )
  expect desk.send("PROPOSE 1 {option}") == "ERR missing there's no project {entry}"
  expect desk.rows("MARKS").is_empty()
}

test "a malformed, unknown or repeated option is refused" {
  var desk = three_projects()
  for list in ["", "*", "iso,*", "iso,", ",iso", "i*o", "i**", "*so", "a=b", "{"n".repeat(65)}*"] {
    expect desk.send("PROPOSE 1 {each("only", "except")}={list}")
      == "ERR bad expected a list of projects, such as iso,lib*"
  }

  for (options, expected) in [
    ("only=iso only=liba", "only= only once"),
    ("except=iso only=liba EXCEPT=iso", "except= only once"),
    ("before=2021-02-30", "a date such as 2027-01-31"),
    ("order=best", "order=oldest or order=largest"),
    ("order=oldest order=oldest", "order= only once"),
    ("only", "one of the options "),
    ("after=2021-01-01", "one of the options "),
    ("only=iso liba", "one of the options "),
  ] {
    expect desk.send("PROPOSE 1 {options}").starts_with("ERR bad expected {expected}")
  }

  expect desk.rows("MARKS").is_empty()
}

test "PROPOSE's refusals come in order" {
  var desk = three_projects()
  desk.accept_all(["MARK iso 1", "PIN iso 1"])
  desk.limits = Limits { releases: 1 }
  expect desk.send("PROPOSE 1M only=x before=never").starts_with("ERR bad ")
  expect desk.send("PROPOSE 1M only=x").starts_with("ERR missing ")
  expect desk.send("PROPOSE 1M only=liba").starts_with("ERR protected ")
  desk.accept("UNPIN iso 1")
  expect desk.send("PROPOSE 1M only=liba").starts_with("ERR unreachable ")
  expect desk.send("PROPOSE 4001 only=liba").starts_with("ERR limit ")
}

test "HELP shows SPACE, and every form of PROPOSE" {
  var desk = Desk([])
  usage = each(
    "SPACE",
    "PROPOSE size|all [option...]",
    "all",
    "only=LIST",
    "except=LIST",
    "before=DATE",
    "order=oldest|largest",
  )
  expect desk.rows("HELP").any(row => row.trim().starts_with("{usage} "))
}

// ## Proposals at the limits on marks

// Seven old snapshots share their files, and only six can be marked. To keep this quick, each file
// stands for 1,000 of 100 bytes. test/proposals.py has the real numbers.
fn snapshots() -> Desk {
  var desk = Desk(["PROJECT snap 0 0", "PROJECT iso 0 0"])
  desk.limits = Limits { files: 200 }
  files = List.filled_by(30, number => "100000 old/{number}").join(";")
  for day in 1..=7 { desk.accept("PUBLISH snap {day} 2020-01-0{day};{files}") }
  desk
}

test "a small target isn't refused where a large one is met" {
  var desk = snapshots()
  desk.accept("PUBLISH iso 1 2021-01-01; {4 << 30} os.iso")
  expect desk.send(each("PROPOSE 1G", "PROPOSE 1M"))
    == "* iso 1 2021-01-01\nOK releases=1 files=1 freed=4294967296 (4.0 GiB) shared=0"
}

fn snapshots_and_isos() -> Desk {
  var desk = snapshots()
  desk.accept("PUBLISH iso 1 2021-01-01; 307200 1.iso")
  desk.accept("PUBLISH iso 2 2022-01-01; 512000 2.iso")
  desk.accept("PUBLISH iso 3 2023-01-01; 512000 3.iso")
  desk
}

test "the second choice takes the largest releases, and the older of two that tie" {
  var desk = snapshots_and_isos()
  expect desk.send("PROPOSE 200K")
    == "* iso 2 2022-01-01\nOK releases=1 files=1 freed=512000 (500.0 KiB) shared=0"
  desk.accept("CLEAR")
  expect desk.rows("PROPOSE 700K") == ["iso 2 2022-01-01", "iso 3 2023-01-01"]
  expect desk.send("MARKS").contains(" freed=1024000 ")
}

test "the second choice takes no protected release" {
  var desk = snapshots_and_isos()
  desk.accept("PIN iso 2")
  expect desk.rows("PROPOSE 700K") == ["iso 1 2021-01-01", "iso 3 2023-01-01"]
  expect desk.send("MARKS").contains(" freed=819200 ")
}

test "the second choice takes no release that the options leave out" {
  var desk = snapshots_and_isos()
  expect desk.send("PROPOSE 200K only=snap").starts_with("ERR limit ")
  expect desk.rows("PROPOSE 200K before=2022-01-01") == ["iso 1 2021-01-01"]
}

test "the second choice passes over a release that the marks have no room for" {
  var desk = snapshots_and_isos()
  desk.accept("MARK snap 1 2 3 4 5 6")
  expect desk.send("PROPOSE 200K") == """
    * iso 2 2022-01-01
    OK releases=7 files=1 freed=512000 (500.0 KiB) shared=3000000 (2.9 MiB)
    """
}

test "a release is ranked by what it adds to the marks, however many of them share its file" {
  var desk = Desk([
    "PROJECT p 0 0",
    "PUBLISH p a 2020-01-01; 6 a",
    "PUBLISH p b 2020-01-01; 6 b",
    "PUBLISH p c 2021-01-01; 10 c",
    "PUBLISH p last 2022-01-01; 20 common",
  ])
  marked = each(1, 12)
  for version in 0..marked {
    desk.accept("PUBLISH p {version} 2022-01-01; 20 common")
    desk.accept("MARK p {version}")
  }

  desk.limits = Limits { releases: marked + 1 }
  expect desk.rows("PROPOSE 10") == ["p last 2022-01-01"]
}

test "if the second choice falls short, nothing is marked" {
  var desk = snapshots_and_isos()
  expect desk.send("PROPOSE 2M")
    == "ERR limit there can be at most 200 files in the marked releases"
  expect desk.send("PROPOSE 5M")
    == "ERR unreachable the policies allow at most 4331200 (4.1 MiB) to be freed"
  expect desk.rows("MARKS").is_empty()
}

test "order=largest tells a target that's past the limits from one that's out of reach" {
  var desk = snapshots_and_isos()
  expect desk.send("PROPOSE 4331200 order=largest")
    == "ERR limit there can be at most 200 files in the marked releases"
  expect desk.send("PROPOSE 4331201 order=largest")
    == "ERR unreachable the policies allow at most 4331200 (4.1 MiB) to be freed"
  expect desk.rows("MARKS").is_empty()
}

test "order=largest doesn't fall back on the oldest" {
  var desk = Desk([
    "PROJECT p 0 0",
    "PUBLISH p 1 2020-01-01; 100 common",
    "PUBLISH p 2 2021-01-01; 100 common",
    "PUBLISH p 3 2022-01-01; 1 own",
  ])
  desk.limits = Limits { releases: 2 }
  expect desk.send("PROPOSE 100 order=largest") == "ERR limit there can be at most 2 marks"
  expect proposed(edit desk, "100") == "p 1, p 2"
}

test "a second choice that's overtaken is stale, whether or not it fell short" {
  var desk = snapshots_and_isos()
  proposal = desk.propose(each("200K", "2M", "200K order=largest", "2M order=largest"))
  desk.accept("PUBLISH iso 4 2024-01-01; 9000000 4.iso")
  expect desk.write(:adopt(proposal)) fails :proposal_outdated
}

// ## PROPOSE all

test "PROPOSE all marks every candidate, and may find none" {
  var desk = three_projects()
  totals = "OK releases=3 files=4 freed=750 shared=0 left=0"
  expect desk.send("PROPOSE all except=iso")
    == "* liba 1 2015-01-01\n* liba 2 2016-01-01\n* libb 1 2017-01-01\n{totals}"
  expect desk.send("propose ALL except=iso") == totals
  expect desk.send("PROPOSE all") == """
    * iso 1 2021-01-01
    * iso 2 2022-01-01
    OK releases=5 files=7 freed=11250 (11.0 KiB) shared=0 left=0
    """
  desk.accept("PIN iso 1")
  expect desk.send("PROPOSE all only=liba") == "ERR protected iso 1 is kept as pinned"
  expect desk.send("PROPOSE all only=x") == "ERR missing there's no project x"

  var empty = Desk([])
  expect empty.send("PROPOSE all") == "OK releases=0 files=0 freed=0 shared=0 left=0"
}

fn snapshots_and_small_iso() -> Desk {
  var desk = snapshots()
  desk.accept("PUBLISH iso 1 2021-01-01; 900 1.iso")
  desk
}

const six_snapshots = "* snap 1 2020-01-01\n* snap 2 2020-01-02\n* snap 3 2020-01-03\n"
  + "* snap 4 2020-01-04\n* snap 5 2020-01-05\n* snap 6 2020-01-06\n"

test "PROPOSE all frees in rounds what no one pruning could" {
  var desk = snapshots_and_small_iso()
  expect desk.send("SPACE")
    .ends_with("OK total=3000900 (2.9 MiB) kept=0 freeable=3000900 (2.9 MiB) retired=0 deleting=0")
  expect desk.send("PROPOSE 1M order=largest").starts_with("ERR limit ")

  totals = "OK releases=7 files=1 freed=900 shared=3000000 (2.9 MiB) left=1"
  expect desk.send("PROPOSE all") == "* iso 1 2021-01-01\n{six_snapshots}{totals}"
  desk.confirm_marks()
  expect desk.send("PROPOSE all")
    == "* snap 7 2020-01-07\nOK releases=1 files=30 freed=3000000 (2.9 MiB) shared=0 left=0"
}

test "PROPOSE all spares no release, even one that frees nothing" {
  var desk = snapshots_and_small_iso()
  expect desk.send("PROPOSE all order=largest only=snap")
    == "{six_snapshots}OK releases=6 files=0 freed=0 shared=3000000 (2.9 MiB) left=1"
  expect desk.send("PROPOSE 1 only=snap").starts_with("ERR limit ")
  expect desk.send("PROPOSE 1 only=iso")
    == "* iso 1 2021-01-01\nOK releases=7 files=1 freed=900 shared=3000000 (2.9 MiB)"
}

test "a release of no bytes is spared by a target, but PROPOSE all takes it" {
  var desk = docs_in_the_older()
  desk.accept("PUBLISH z 0 2019-01-01; 0 empty")
  expect desk.send("PROPOSE 1") == "* z 1 2020-01-01\nOK releases=1 files=2 freed=120 shared=0"
  desk.accept("CLEAR")
  expect desk.send("PROPOSE all before=2020-01-01")
    == "* z 0 2019-01-01\nOK releases=1 files=1 freed=0 shared=0 left=0"

  desk.confirm_marks()
  desk.now += grace
  expect desk.send("COLLECT 1") == "* empty\nOK files=1 freed=0"
}

test "where only some fit, the order says which PROPOSE all takes" {
  var desk = three_projects()
  desk.limits = Limits { releases: 2 }
  (order, expected) = each(("oldest", "liba 1, liba 2"), ("largest", "iso 1, iso 2"))
  expect proposed(edit desk, "all order={order}") == expected
  expect desk.send("PROPOSE all").ends_with(" left=3")
}

test "a PROPOSE all that's overtaken is stale" {
  var desk = three_projects()
  proposal = desk.propose("all")
  desk.accept(each("PIN iso 1", "MARK iso 1"))
  expect desk.write(:adopt(proposal)) fails :proposal_outdated
}
