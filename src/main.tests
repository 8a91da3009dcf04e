// These tests run the real main on a simulated network, disk and clock.
import tasks
import server/scenarios {
  checkpoint, close, move_clock, power_loss, send_sigterm, set_disk_fault, start, wait, write_bytes,
}
import ./protocol { Verb }

with scenarios

fn token_of(maintainer: Str) -> Text { "the-secret-token-of-{maintainer}" }

// Starts the server, and signs Ann in on the connection "ann".
fn with_server(scenario: fn()) {
  tokens = "TOKENS=ann:{token_of("ann")},bo:{token_of("bo")}"
  scenarios.run(main, settings: [tokens, "--listen", "127.0.0.1:8090"], () => {
    sign_in("ann")
    scenario()
  })
}

// The connection is named after the maintainer.
fn sign_in(maintainer: Str) {
  expect send(maintainer, "LOGIN {token_of(maintainer)}") == "OK hello {maintainer}"
}

// Starts the server again after it has ended, and reconnects Ann.
fn restart(settings: [Text] = []) {
  start(settings)
  close("ann")
  sign_in("ann")
}

// Sends a request on the named connection, which stays open. Returns the reply, which is empty if
// there wasn't one.
fn send(connection: Str, request: Str) -> Text {
  write_bytes(connection, "{request}\n", 10s).bytes().utf8_lossy().trim_end()
}

test "a project survives a power failure" {
  with_server(() => {
    expect send("ann", "PROJECT zlib 2 30") == "OK"
    power_loss()
    restart()
    expect send("ann", "PROJECTS") == "* zlib releases=0 newest=2 days=30\nOK projects=1 revision=1"
    expect send("ann", "PROJECT zlib 0 0") == "ERR exists there's already a project zlib"
  })
}

test "nothing runs for a client that hasn't signed in" {
  with_server(() => {
    for (line, explanation) in [
      ("PROJECTS", "begin with LOGIN token"),
      ("LOGIN", "begin with LOGIN token"),
      ("LOGIN ann", "that isn't a maintainer's token"),
      ("LOGIN {token_of("eve")}", "that isn't a maintainer's token"),
    ] {
      reply = write_bytes(line, "{line}\nPROJECT zlib 0 0\n", 1s)
      expect reply.bytes() == "ERR denied {explanation}\n"
      expect reply.is_closed()
    }

    expect send("ann", "PROJECTS") == "OK projects=0 revision=0"
  })
}

test "a stranger learns nothing of a catalog or a token, whatever they send" {
  with_server(() => {
    preview_old_release()
    for verb in Verb.all {
      reply = write_bytes(verb.name, "{verb.name} 1\nPROJECTS\n", 1s)
      expect reply.bytes() == "ERR denied begin with LOGIN token\n"
      expect reply.is_closed()
    }

    token = token_of("ann")
    for guess in [
      token.first_bytes(token.size - 1),
      "{token}n",
      token.upper_ascii(),
      "ann:{token}",
    ] {
      expect send(guess, "LOGIN {guess}\nPROJECTS") == "ERR denied that isn't a maintainer's token"
    }

    expect send("ann", "CONFIRM 1").starts_with("OK")
  })
}

test "a token that's taken out of TOKENS no longer signs in" {
  with_server(() => {
    send_sigterm()
    restart(["TOKENS=ann:{token_of("ann")}"])
    expect send("bo", "LOGIN {token_of("bo")}") == "ERR denied that isn't a maintainer's token"
  })
}

test "a maintainer may pause for longer than a stranger" {
  with_server(() => {
    _ = write_bytes("stranger", "", 1s)
    wait(2m)
    expect write_bytes("stranger", "", 1s).is_closed()
    expect send("ann", "PROJECTS") == "OK projects=0 revision=0"
  })
}

test "a maintainer who's idle for half an hour is signed out" {
  with_server(() => {
    wait(29m, jumps: 3)
    expect not write_bytes("ann", "", 1s).is_closed()
    wait(2m, jumps: 3)
    expect write_bytes("ann", "", 1s).is_closed()
  })
}

test "a typing mistake is explained, and the connection stays open until QUIT" {
  with_server(() => {
    expect send("ann", "PORJECTS") == "ERR unknown there's no such command; try HELP"
    expect send("ann", "project zlib") == "ERR bad expected PROJECT project newest days"
    expect send("ann", "  help\r").starts_with("* PROJECTS ")

    reply = write_bytes("ann", "QUIT\nPROJECTS\n", 1s)
    expect reply.bytes() == "OK\n"
    expect reply.is_closed()
  })
}

test "a PUBLISH gets one reply, and none of its lines is run as a command" {
  with_server(() => {
    expect send("ann", "PROJECT zlib 0 0") == "OK"
    expect send("ann", "PUBLISH zlib 1.0\nPROJECT curl 0 0\nEND")
      == "ERR bad expected PUBLISH project version date"
    expect send("ann", "publish zlib 1.0 2020-01-01\r\n5 a\r\n7 b\r\nend\r") == "OK files=2"
    expect send("ann", "PROJECTS").ends_with("OK projects=1 revision=2")
  })
}

test "a PUBLISH that's cut off or refused partway adds nothing" {
  with_server(() => {
    sign_in("bo")
    expect send("ann", "PROJECT zlib 0 0") == "OK"
    expect send("bo", "PUBLISH zlib 1.0 2020-01-01\n5 a") == ""
    close("bo")
    expect send("ann", "PUBLISH zlib 1.0 2020-01-01\n6 a\nEND") == "OK files=1"

    expect send("ann", "PUBLISH zlib 1.1 2020-01-01\n1 b\n5 a\nEND").starts_with("ERR conflict")
    expect send("ann", "PUBLISH zlib 1.1 2020-01-01\n2 b\nEND") == "OK files=1"
  })
}

test "a long PUBLISH keeps all of its files, and names its first mistake" {
  with_server(() => {
    expect send("ann", "PROJECT zlib 0 0") == "OK"
    count = each(99, 100, 101, 250)
    request = "PUBLISH zlib 1 2020-01-01\n{List.filled_by(count, at => "1 {at}").join("\n")}"
    expect send("ann", "{request}\n1 0\nbad\nEND")
      == "ERR bad for file {count + 1}, expected each path only once"
    expect send("ann", "{request}\nbad\n1 0\nEND")
      == "ERR bad for file {count + 1}, expected size path"
    expect send("ann", "{request}\nEND") == "OK files={count}"
    expect send("ann", "FILES zlib 1").ends_with("OK files={count} bytes={count}")
  })
}

test "an ATTACH gets one reply, after its END, and one that's cut off adds nothing" {
  with_server(() => {
    preview_old_release()
    for first_line in ["ATTACH", "ATTACH zlib"] {
      expect send("ann", "{first_line}\n5 sig\nCLEAR") == ""
      expect send("ann", "END") == "ERR bad expected ATTACH project version"
    }

    sign_in("bo")
    expect send("bo", "ATTACH zlib 2\n5 sig") == ""
    close("bo")
    expect send("ann", "CONFIRM 1").starts_with("OK")
    expect send("ann", "attach zlib 2\r\n6 sig\r\nend\r") == "OK added=1 files=3"
  })
}

test "attached files survive a power failure, and refused ones leave no trace" {
  with_server(() => {
    expect send("ann", "PROJECT zlib 1 0") == "OK"
    expect send("ann", "PUBLISH zlib 1.3 2023-08-18\n700 z13.tgz\nEND") == "OK files=1"
    expect send("ann", "ATTACH zlib 1.3\n6 z13.sig\n701 z13.tgz\nEND").starts_with("ERR conflict")
    expect send("ann", "ATTACH zlib 1.3\n5 z13.sig\n200 z13-arm.tgz\nEND") == "OK added=2 files=3"
    power_loss()
    restart()
    expect send("ann", "FILES zlib 1.3").ends_with("OK files=3 bytes=905")
    expect send("ann", "RELEASES zlib").starts_with("* 1.3 2023-08-18 newest own=905 shared=0\n")
  })
}

fn publish_two_releases() {
  expect send("ann", "PROJECT z 0 0") == "OK"
  expect send("ann", "PUBLISH z 1 2020-01-01\n100 a\n20 doc\nEND") == "OK files=2"
  expect send("ann", "PUBLISH z 2 2021-01-01\n200 b\nEND") == "OK files=1"
}

test "a release that's pruned and published again has none of its old attachments" {
  with_server(() => {
    publish_two_releases()
    expect send("ann", "ATTACH z 2\n5 b.sig\nEND") == "OK added=1 files=2"
    expect send("ann", "MARK z 2\nPREVIEW\nCONFIRM 1").contains("OK pruning=1 ")
    move_clock(week)
    expect send("ann", "COLLECT 1\nDONE 1") == "* b\n* b.sig\nOK files=2 freed=205\nOK"
    expect send("ann", "PUBLISH z 2 2021-01-01\n7 c\nEND") == "OK files=1"

    send_sigterm()
    restart()
    expect send("ann", "FILES z 2") == "* c bytes=7 releases=1\nOK files=1 bytes=7"
    expect send("ann", "ATTACH z 2\n6 b.sig\nEND") == "OK added=1 files=2"
  })
}

test "an empty line is refused wherever it is, a file may have 1 TiB, and END may have spaces" {
  with_server(() => {
    publish_two_releases()
    for (request, reply) in [
      ("", "ERR unknown there's no such command; try HELP"),
      ("ATTACH z 2\n1 x\n\nEND", "ERR bad for file 2, expected size path"),
      (
        "ATTACH z 2\n1099511627777 x\nEND",
        "ERR bad for file 1, expected a size from 0 to 1099511627776",
      ),
      ("ATTACH z 2\n1099511627776 x\n end ", "OK added=1 files=2"),
    ] {
      expect send("ann", request) == reply
    }
  })
}

test "a line that's too long closes the connection" {
  with_server(() => {
    reply = write_bytes("ann", "{"x".repeat(5_000)}\n", 1s)
    expect reply.bytes() == "ERR limit a line can have at most 4096 bytes\n"
    expect reply.is_closed()
  })
}

test "a shutdown doesn't wait for an idle client" {
  with_server(() => {
    expect send("ann", "PROJECT zlib 2 30") == "OK"
    since = checkpoint()
    send_sigterm()
    expect since.exit_codes() == [0]
    expect checkpoint().at - since.at < 1000
  })
}

// ## Races and failures

const week = 168h

// Leaves Ann with preview 1, which would free the file "old" and keep "docs".
fn preview_old_release() {
  expect send("ann", "PROJECT zlib 1 0") == "OK"
  expect send("ann", "PUBLISH zlib 1 2020-01-01\n100 old\n20 docs\nEND") == "OK files=2"
  expect send("ann", "PUBLISH zlib 2 2021-01-01\n200 new\n20 docs\nEND") == "OK files=2"
  expect send("ann", "PROPOSE 100").ends_with("OK releases=1 files=1 freed=100 shared=20")
  expect send("ann", "PREVIEW").contains("OK preview=1 ")
}

// Leaves pruning 1 ready to collect.
fn wait_out_grace() {
  preview_old_release()
  expect send("ann", "CONFIRM 1").starts_with("OK pruning=1 ")
  move_clock(week)
}

const old_list = "* old\nOK files=1 freed=100"
const publish_old_again = "PUBLISH zlib 3 2022-01-01\n100 old\nEND"

// Ann and Bo send their requests at the same time.
fn race(from_ann: Str, from_bo: Str) -> (Text, Text) {
  sign_in("bo")
  simulate(only: [], () => tasks.all(() => send("ann", from_ann), () => send("bo", from_bo)))
}

test "of two maintainers who confirm at once, one is told to preview again" {
  with_server(() => {
    preview_old_release()
    sign_in("bo")
    expect send("bo", "MARK zlib 1").starts_with("OK")
    expect send("bo", "PREVIEW").contains("OK preview=2 ")
    close("bo")

    (ann, bo) = race("CONFIRM 1", "CONFIRM 2")
    expect min(ann, bo) == "ERR stale the catalog has changed; PREVIEW again"
    expect max(ann, bo).starts_with("OK pruning=")
  })
}

test "one maintainer's proposal doesn't count on another's marks" {
  with_server(() => {
    preview_old_release()
    sign_in("bo")
    expect send("bo", "PROPOSE 100").starts_with("* zlib 1 2020-01-01\nOK releases=1 ")
  })
}

test "a release that's pinned as PROPOSE all runs is marked first, or else not at all" {
  with_server(() => {
    preview_old_release()
    expect send("ann", "CLEAR").starts_with("OK")
    (proposed, pinned) = race("PROPOSE all only=z*", "PIN zlib 1")
    expect pinned == "OK"
    if proposed == "* zlib 1 2020-01-01\nOK releases=1 files=1 freed=100 shared=20 left=0" {
      expect send("ann", "PREVIEW") == "ERR protected zlib 1 is kept as pinned"
    } else {
      expect proposed == "OK releases=0 files=0 freed=0 shared=0 left=0"
        or proposed == "ERR stale the catalog or your marks changed meanwhile; PROPOSE again"
      expect send("ann", "MARKS").starts_with("OK releases=0 ")
    }
  })
}

test "SPACE counts a file once while it's being collected" {
  with_server(() => {
    wait_out_grace()
    (list, space) = race("COLLECT 1", "SPACE")
    expect list == old_list
    expect ["retired=100 deleting=0", "retired=0 deleting=100"].any(
      ending => space.ends_with("OK total=320 kept=220 freeable=0 {ending}")
    )
  })
}

test "a pin and a confirmation at once never both succeed" {
  with_server(() => {
    preview_old_release()
    (confirmed, pinned) = race("CONFIRM 1", "PIN zlib 1")
    expect (confirmed.starts_with("OK") and pinned.starts_with("ERR retired"))
      or (confirmed.starts_with("ERR stale") and pinned == "OK")
  })
}

test "a file that's published as it's collected is either kept or refused" {
  with_server(() => {
    wait_out_grace()
    (list, published) = race("COLLECT 1", publish_old_again)
    expect (list == "OK files=0 freed=0" and published == "OK files=1")
      or (list == old_list and published.starts_with("ERR conflict"))
  })
}

test "a file that's attached as it's collected is either kept or refused" {
  with_server(() => {
    wait_out_grace()
    (list, attached) = race("COLLECT 1", "ATTACH zlib 2\n100 old\nEND")
    expect (list == "OK files=0 freed=0" and attached == "OK added=1 files=3")
      or (list == old_list and attached.starts_with("ERR conflict"))
  })
}

test "an ATTACH and a confirmation of its release at once never both succeed" {
  with_server(() => {
    preview_old_release()
    (confirmed, attached) = race("CONFIRM 1", "ATTACH zlib 1\n5 sig\nEND")
    expect (confirmed.starts_with("OK") and attached.starts_with("ERR retired"))
      or (confirmed.starts_with("ERR stale") and attached == "OK added=1 files=3")
  })
}

test "two maintainers who attach at once lose no file, and add a common one once" {
  with_server(() => {
    preview_old_release()
    (ann, bo) = race("ATTACH zlib 2\n1 a\n4 sig\nEND", "ATTACH zlib 2\n2 b\n4 sig\nEND")
    expect (max(ann, bo), min(ann, bo)) == ("OK added=2 files=4", "OK added=1 files=5")
    expect send("ann", "FILES zlib 2").ends_with("OK files=5 bytes=227")
  })
}

test "a pruning isn't both restored and collected" {
  with_server(() => {
    wait_out_grace()
    (list, restored) = race("COLLECT 1", "RESTORE 1")
    expect (list == "ERR stage pruning 1 is restored" and restored == "OK")
      or (list == old_list and restored == "ERR stage pruning 1 is collected")
  })
}

test "a policy that's tightened as a pruning is collected warns only if it has stopped it" {
  with_server(() => {
    wait_out_grace()
    (list, warning) = race("COLLECT 1", "POLICY zlib 2 0")
    expect (list == "ERR protected zlib 1 is kept as newest"
        and warning == "* blocked pruning=1\nOK")
      or (list == old_list and warning == "OK")
  })
}

test "a pruning stays blocked after a restart, and a refused COLLECT lists nothing again" {
  with_server(() => {
    wait_out_grace()
    expect send("ann", "POLICY zlib 2 0") == "* blocked pruning=1\nOK"
    before = look()
    for _ in 0..2 {
      expect send("ann", "COLLECT 1") == "ERR protected zlib 1 is kept as newest"
      expect look() == before
      power_loss()
      restart()
    }

    expect send("ann", "POLICY zlib 1 0") == "OK"
    expect send("ann", "COLLECT 1") == old_list
  })
}

// These run many times, each with a different fault inside `simulate`: a crash, a power loss, a
// full disk or a failed sync, at each write and sync in turn.
test "whatever fails, a confirmation is saved whole or not at all, and can be sent again" {
  with_server(() => {
    preview_old_release()
    reply = simulate(() => send("ann", "CONFIRM 1"))

    if reply.is_empty() { wait(30s) }  // A slow disk may still be saving it.
    sign_in("bo")
    was_saved = send("bo", "PRUNINGS").ends_with("OK prunings=1")
    expect send("bo", "RELEASES zlib").contains("OK releases={if was_saved { 1 } else { 2 }} ")
    expect was_saved or not reply.starts_with("OK")
    expect not was_saved or not reply.starts_with("ERR unsaved")

    close("ann")
    sign_in("ann")
    expect send("ann", "CONFIRM 1").starts_with(if was_saved { "ERR confirmed" } else { "OK" })
  })
}

test "a confirmation that's still being saved when its connection drops happens just once" {
  with_server(() => {
    preview_old_release()
    sign_in("bo")
    set_disk_fault(:slow(5s))
    expect write_bytes("ann", "CONFIRM 1\n", 1s).bytes().is_empty()
    close("ann")
    expect send("bo", "PRUNINGS") == "OK prunings=0"

    sign_in("ann")
    expect send("ann", "CONFIRM 1") == "ERR confirmed pruning 1 was confirmed already"
    expect send("bo", "PRUNINGS").ends_with("OK prunings=1")
  })
}

// What Ann can see of the mirror that `preview_old_release` makes.
fn look() -> Text {
  close("ann")
  sign_in("ann")
  send("ann", "PROJECTS\nRELEASES zlib\nMARKS\nPRUNINGS")
}

test "whatever fails, a change that got OK is kept, and one that was refused isn't" {
  set_time_limit(120s)
  (earlier, request) = each(
    ("RESTORE 1", "PIN zlib 1"),
    ("RESTORE 1", "MARK zlib 1"),
    ("PROJECTS", "POLICY zlib 2 0"),
    ("PROJECTS", publish_old_again),
    ("PROJECTS", "RESTORE 1"),
    ("COLLECT 1", "DONE 1"),
  )
  with_server(() => {
    wait_out_grace()
    expect not send("ann", earlier).starts_with("ERR")
    before = look()
    reply = simulate(() => send("ann", request))

    power_loss()
    restart()
    is_kept = look() != before
    if reply.starts_with("OK") { expect is_kept }
    if reply.starts_with("ERR") and not reply.starts_with("ERR unsure") { expect not is_kept }
  })
}

test "whatever fails, an ATTACH adds all of its files or none, and can be sent again" {
  with_server(() => {
    preview_old_release()
    request = "ATTACH zlib 2\n5 sig\n100 old\nEND"
    reply = simulate(() => send("ann", request))

    power_loss()
    restart()
    again = send("ann", request)
    was_saved = again == "OK added=0 files=4"
    expect was_saved or again == "OK added=2 files=4"
    if reply.starts_with("OK") { expect was_saved }
    if reply.starts_with("ERR") and not reply.starts_with("ERR unsure") { expect not was_saved }
    expect send("ann", "FILES zlib 2").ends_with("OK files=4 bytes=325")
  })
}

test "whatever fails, a file on a list that was sent out can't be published again" {
  with_server(() => {
    wait_out_grace()
    list = simulate(() => send("ann", "COLLECT 1"))

    sign_in("bo")
    is_kept = send("bo", publish_old_again) == "OK files=1"
    expect not (is_kept and list.contains("* old"))
    expect send("bo", "COLLECT 1") == if is_kept { "OK files=0 freed=0" } else { old_list }
  })
}

// Bo's COLLECT has nothing of its own to save, but it mustn't get ahead of Ann's.
test "a list that's still being saved isn't given to a second maintainer" {
  with_server(() => {
    wait_out_grace()
    sign_in("bo")
    set_disk_fault(:slow(5s))
    expect write_bytes("ann", "COLLECT 1\n", 1s).bytes().is_empty()
    expect write_bytes("bo", "COLLECT 1\n", 1s).bytes().is_empty()

    for name in ["ann", "bo"] { expect write_bytes(name, "", 20s).bytes() == "{old_list}\n" }
  })
}

test "a write that can't be saved says so, and reads go on" {
  with_server(() => {
    preview_old_release()
    set_disk_fault(:full)
    expect send("ann", "CONFIRM 1") == "ERR unsaved nothing was changed; see the server's log"
    expect send("ann", "PRUNINGS") == "OK prunings=0"

    set_disk_fault(:ok)
    expect send("ann", "CONFIRM 1").starts_with("OK")
  })
}

test "a request that has nothing to save still works on a full disk" {
  with_server(() => {
    wait_out_grace()
    expect send("ann", "COLLECT 1") == old_list
    set_disk_fault(:full)
    expect send("ann", "PROJECT curl 0 0").starts_with("ERR unsaved ")
    expect send("ann", "COLLECT 1") == old_list
    expect send("ann", "ATTACH zlib 2\n200 new\nEND") == "OK added=0 files=2"
  })
}

test "the grace period is the whole of --grace, from the confirmation and not the preview" {
  with_server(() => {
    send_sigterm()
    restart(["--listen", "127.0.0.1:8090", "--grace", "2h"])
    preview_old_release()
    move_clock(1h)
    expect send("ann", "CONFIRM 1").starts_with("OK")

    move_clock(2h - 2s)
    expect send("ann", "COLLECT 1").starts_with("ERR early")
    move_clock(2s)
    expect send("ann", "COLLECT 1") == old_list
  })
}

test "the server won't start without a grace period" {
  with_server(() => {
    send_sigterm()
    since = checkpoint()
    start(["--listen", "127.0.0.1:8090", "--grace", each("0s", "999ms")])
    expect since.exit_codes() == [2]
  })
}

test "a restart keeps previews, and a shorter --grace doesn't hurry a pruning" {
  with_server(() => {
    preview_old_release()
    power_loss()
    restart()
    expect send("ann", "CONFIRM 1").starts_with("OK pruning=1 retired=1 due=2027-03-08T09:0")

    power_loss()
    restart(["--listen", "127.0.0.1:8090", "--grace", "1s"])
    move_clock(week - 10m)
    expect send("ann", "COLLECT 1").starts_with("ERR early")
    move_clock(10m)
    expect send("ann", "COLLECT 1") == old_list
  })
}
