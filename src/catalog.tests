// These tests break each of the store's rules on purpose, which the commands never do. They're here
// because only this module can write the catalog's tables.
import ./desk { Desk, grace }
import ./file_lists { FileList }

fn zlib(version: Name) -> ReleaseId { ReleaseId { project: "zlib", version } }

// zlib 1 has just been retired, and its file "docs" is in no other release. The file "gone" is on a
// deletion list.
fn mirror() -> Desk {
  var desk = Desk([
    "PROJECT zlib 1 30",
    "PUBLISH zlib 0 2020-01-01; 1 gone",
    "PUBLISH zlib 1 2021-01-01; 1 docs; 1 z1",
    "PUBLISH zlib 2 2022-01-01; 1 z2",
    "PUBLISH zlib 3 2023-01-01; 1 z3",
    "PUBLISH zlib 4 2027-02-20; 1 z4",
    "PUBLISH zlib 5 2027-02-21; 1 z5",
    "ATTACH zlib 4; 1 z4.sig",
    "PIN zlib 3",
  ])
  desk.prune("zlib 0")
  desk.now += grace
  desk.accept("COLLECT 1")
  desk.prune("zlib 1")
  desk
}

// Returns the name of the rule that the edit breaks, or "".
fn rule_broken_by(desk: Desk, make_edit: fn(edit Catalog)) -> Text {
  var draft = copy desk.state
  draft.catalog.revision += 1
  make_edit(edit draft.catalog)
  desk.broken_rule(draft) else ""
}

fn force_manifest(edit catalog: Catalog, version: Name, take paths: List<FilePath>) {
  catalog.file_lists.manifests.put(zlib(version), FileList { paths })
}

fn force_attachment(edit catalog: Catalog, version: Name, path: FilePath) {
  catalog.file_lists.attachments.put((zlib(version), 1), FileList { paths: [path] })
}

test "a needed file can't get onto a deletion list, from either side" {
  desk = mirror()
  rule = "no file that a release needs is on a deletion list"
  deletion = Deletion { pruning: PruningNumber(1), size: 1 }
  expect rule_broken_by(desk, it => it.deletions.put(each("z2", "docs", "z4.sig"), deletion))
    == rule
  expect rule_broken_by(desk, it => force_manifest(edit it, "6", ["gone"])) == rule
  expect rule_broken_by(desk, it => force_manifest(edit it, "2", ["z2", "gone"])) == rule
  expect rule_broken_by(desk, it => force_attachment(edit it, "2", "gone")) == rule
}

test "a release can't lose its files" {
  desk = mirror()
  rule = "a release keeps its files"
  expect rule_broken_by(desk, it => it.file_lists.manifests.remove(zlib("2"))) == rule
  expect rule_broken_by(desk, it => force_manifest(edit it, "2", [])) == rule
  expect rule_broken_by(desk, it => it.file_lists.attachments.remove((zlib("4"), 1))) == rule
}

test "a release can gain a file only while it's listed, and never in place of another" {
  rule = "a release keeps its files"
  (version, broken): (Name, Str) = each(("2", ""), ("1", rule), ("4", rule))
  expect rule_broken_by(mirror(), it => force_attachment(edit it, version, "z5")) == broken

  paths: List<FilePath> = each(["z2", "z3"], ["z3", "z4"], ["docs", "z1", "z3"])
  expect rule_broken_by(mirror(), it => force_manifest(edit it, version, paths)) == rule
}

test "a release can't be removed while it's listed, or in its grace period" {
  var desk = mirror()
  rule = "a release is removed only after its grace period"
  expect rule_broken_by(desk, it => it.releases.remove(zlib("1"))) == rule
  desk.now += grace
  expect rule_broken_by(desk, it => it.releases.remove(zlib("1"))) == ""
  expect rule_broken_by(desk, it => it.releases.remove(zlib("2"))) == rule
}

test "the catalog can't change under the same revision" {
  broken = rule_broken_by(mirror(), it => {
    it.revision -= 1
    if each(true, false) { it.sizes.put("z2", 7) } else { force_attachment(edit it, "2", "z4") }
  })

  expect broken == "every change to the catalog raises its revision"
}

fn force_retirement(edit catalog: Catalog, version: Name) {
  retirement = Retirement { pruning: PruningNumber(3), due: Moment.epoch() }
  _ = catalog.releases.update(zlib(version), release => { release.retirement = retirement })
}

test "a pinned, recent or newest release can't be retired" {
  var desk = mirror()
  rule = "no protected release is retired or removed"
  expect rule_broken_by(desk, it => force_retirement(edit it, "2")) == ""
  expect rule_broken_by(desk, it => force_retirement(edit it, "3")) == rule
  expect rule_broken_by(desk, it => force_retirement(edit it, "4")) == rule
  desk.now += 24h * 30
  expect rule_broken_by(desk, it => force_retirement(edit it, "4")) == ""
  expect rule_broken_by(desk, it => force_retirement(edit it, "5")) == rule
}

test "a retired release can't be removed once its policy keeps it" {
  var desk = mirror()
  desk.now += grace
  rule = "no protected release is retired or removed"
  (policy, broken) = each(("4 0", ""), ("5 0", rule), ("0 2254", ""), ("0 2255", rule))
  desk.accept("POLICY zlib {policy}")
  expect rule_broken_by(desk, it => it.releases.remove(zlib("1"))) == broken
}

// A catalog that's really this full is left to slow/full.sh.
test "a full catalog has room again for just the files of the releases that were collected" {
  var desk = mirror()
  desk.state.catalog.entries = limits.max_entries
  refusal = "ERR limit there can be at most 2000000 files in all releases"
  expect desk.send("PUBLISH zlib 6 2027-02-22; 1 z5") == refusal

  desk.now += grace
  desk.accept("COLLECT 2")
  expect desk.send("PUBLISH zlib 6 2027-02-22; 1 z5; 1 z6; 1 z7") == refusal
  desk.accept("PUBLISH zlib 6 2027-02-22; 1 z5; 1 z6")
  expect desk.send("PUBLISH zlib 7 2027-02-23; 1 z5") == refusal
}

test "attached files count toward a full catalog, but not those that are passed over" {
  var desk = mirror()
  desk.state.catalog.entries = limits.max_entries - 1
  refusal = "ERR limit there can be at most 2000000 files in all releases"
  expect desk.send("ATTACH zlib 2; 1 z3; 1 z4") == refusal
  expect desk.send("ATTACH zlib 2; 1 z2; 1 z3") == "OK added=1 files=2"
  expect desk.send("ATTACH zlib 2; 1 z2; 1 z3") == "OK added=0 files=2"
  expect desk.send("ATTACH zlib 2; 1 z4") == refusal

  // Collecting the release gives back the room for both of its files.
  desk.prune("zlib 2")
  desk.now += grace
  desk.accept("COLLECT 3")
  expect desk.send("ATTACH zlib 3; 1 a; 1 b; 1 c") == refusal
  expect desk.send("ATTACH zlib 3; 1 a; 1 b") == "OK added=2 files=3"
}
