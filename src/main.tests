// These tests run the real main on a simulated network, disk and clock.
import server/scenarios { checkpoint, power_loss, send_sigterm, start, write_bytes }

with scenarios

fn with_server(scenario: fn()) {
  scenarios.run(main, settings: ["--listen", "127.0.0.1:8090"], scenario)
}

// Sends a request on the named connection, which stays open. Returns the reply, which is empty if
// there wasn't one.
fn send(connection: Str, request: Str) -> Text {
  write_bytes(connection, "{request}\n", 10s).bytes().utf8_lossy().trim_end()
}

test "a project survives a power failure" {
  with_server(() => {
    expect send("before", "PROJECT zlib 2 30") == "OK"
    power_loss()
    start([])
    expect send("after", "PROJECTS") == "* zlib newest=2 days=30\nOK projects=1 revision=1"
    expect send("after", "PROJECT zlib 0 0") == "ERR exists there's already a project zlib"
  })
}

test "a typing mistake is explained, and the connection stays open until QUIT" {
  with_server(() => {
    expect send("ann", "PORJECTS") == "ERR unknown there's no such command; try HELP"
    expect send("ann", "project zlib") == "ERR bad expected PROJECT project newest days"
    expect send("ann", "  help\r").starts_with("* PROJECTS ")

    reply = write_bytes("ann", "QUIT\nPROJECTS\n", 1s)
    expect reply.bytes() == "OK\n"
    expect reply.is_closed()
  })
}

test "a line that's too long closes the connection" {
  with_server(() => {
    reply = write_bytes("ann", "{"x".repeat(5_000)}\n", 1s)
    expect reply.bytes() == "ERR limit a line can have at most 4096 bytes\n"
    expect reply.is_closed()
  })
}

test "a shutdown doesn't wait for an idle client" {
  with_server(() => {
    expect send("ann", "PROJECT zlib 2 30") == "OK"
    since = checkpoint()
    send_sigterm()
    expect since.exit_codes() == [0]
    expect checkpoint().at - since.at < 1000
  })
}
