// These tests run the real main on a simulated network, disk and clock.
import server/scenarios { checkpoint, close, power_loss, send_sigterm, start, wait, write_bytes }

with scenarios

fn token_of(maintainer: Str) -> Text { "the-secret-token-of-{maintainer}" }

// Starts the server, and signs Ann in on the connection "ann".
fn with_server(scenario: fn()) {
  tokens = "TOKENS=ann:{token_of("ann")},bo:{token_of("bo")}"
  scenarios.run(main, settings: [tokens, "--listen", "127.0.0.1:8090"], () => {
    sign_in("ann")
    scenario()
  })
}

// The connection is named after the maintainer.
fn sign_in(maintainer: Str) {
  expect send(maintainer, "LOGIN {token_of(maintainer)}") == "OK hello {maintainer}"
}

// Starts the server again after it has ended, and reconnects Ann.
fn restart() {
  start([])
  close("ann")
  sign_in("ann")
}

// Sends a request on the named connection, which stays open. Returns the reply, which is empty if
// there wasn't one.
fn send(connection: Str, request: Str) -> Text {
  write_bytes(connection, "{request}\n", 10s).bytes().utf8_lossy().trim_end()
}

test "a project survives a power failure" {
  with_server(() => {
    expect send("ann", "PROJECT zlib 2 30") == "OK"
    power_loss()
    restart()
    expect send("ann", "PROJECTS") == "* zlib releases=0 newest=2 days=30\nOK projects=1 revision=1"
    expect send("ann", "PROJECT zlib 0 0") == "ERR exists there's already a project zlib"
  })
}

test "nothing runs for a client that hasn't signed in" {
  with_server(() => {
    for (line, explanation) in [
      ("PROJECTS", "begin with LOGIN token"),
      ("LOGIN", "begin with LOGIN token"),
      ("LOGIN ann", "that isn't a maintainer's token"),
      ("LOGIN {token_of("eve")}", "that isn't a maintainer's token"),
    ] {
      reply = write_bytes(line, "{line}\nPROJECT zlib 0 0\n", 1s)
      expect reply.bytes() == "ERR denied {explanation}\n"
      expect reply.is_closed()
    }

    expect send("ann", "PROJECTS") == "OK projects=0 revision=0"
  })
}

test "a maintainer may pause for longer than a stranger" {
  with_server(() => {
    _ = write_bytes("stranger", "", 1s)
    wait(2m)
    expect write_bytes("stranger", "", 1s).is_closed()
    expect send("ann", "PROJECTS") == "OK projects=0 revision=0"
  })
}

test "a typing mistake is explained, and the connection stays open until QUIT" {
  with_server(() => {
    expect send("ann", "PORJECTS") == "ERR unknown there's no such command; try HELP"
    expect send("ann", "project zlib") == "ERR bad expected PROJECT project newest days"
    expect send("ann", "  help\r").starts_with("* PROJECTS ")

    reply = write_bytes("ann", "QUIT\nPROJECTS\n", 1s)
    expect reply.bytes() == "OK\n"
    expect reply.is_closed()
  })
}

test "a PUBLISH gets one reply, and none of its lines is run as a command" {
  with_server(() => {
    expect send("ann", "PROJECT zlib 0 0") == "OK"
    expect send("ann", "PUBLISH zlib 1.0\nPROJECT curl 0 0\nEND")
      == "ERR bad expected PUBLISH project version date"
    expect send("ann", "publish zlib 1.0 2020-01-01\r\n5 a\r\n7 b\r\nend\r") == "OK files=2"
    expect send("ann", "PROJECTS").ends_with("OK projects=1 revision=2")
  })
}

test "a PUBLISH that's cut off or refused partway adds nothing" {
  with_server(() => {
    sign_in("bo")
    expect send("ann", "PROJECT zlib 0 0") == "OK"
    expect send("bo", "PUBLISH zlib 1.0 2020-01-01\n5 a") == ""
    close("bo")
    expect send("ann", "PUBLISH zlib 1.0 2020-01-01\n6 a\nEND") == "OK files=1"

    expect send("ann", "PUBLISH zlib 1.1 2020-01-01\n1 b\n5 a\nEND").starts_with("ERR conflict")
    expect send("ann", "PUBLISH zlib 1.1 2020-01-01\n2 b\nEND") == "OK files=1"
  })
}

test "a line that's too long closes the connection" {
  with_server(() => {
    reply = write_bytes("ann", "{"x".repeat(5_000)}\n", 1s)
    expect reply.bytes() == "ERR limit a line can have at most 4096 bytes\n"
    expect reply.is_closed()
  })
}

test "a shutdown doesn't wait for an idle client" {
  with_server(() => {
    expect send("ann", "PROJECT zlib 2 30") == "OK"
    since = checkpoint()
    send_sigterm()
    expect since.exit_codes() == [0]
    expect checkpoint().at - since.at < 1000
  })
}
