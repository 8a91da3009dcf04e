// Handles one connection. A write gets its reply only once it's safely on disk, and a read sees
// only what's on disk.
import cores
import error
import net
import server/auth_throttle
import server/config
import server/listener
import server/rules
import ./commands
import ./protocol { Command, Query, Request }
import ./queries
import ./refusal { Refusal }
import ./replies
import ./state { database }

const max_line_size = 4_096
const busy = "ERR busy try again later\n"

pub const options: listener.Options = listener.Options {
  request_read_timeout: 5m,
  shutdown_timeout: 10s,
  files_per_connection: 0,
}

pub fn handle_connection(
  edit connection: listener.Connection,
  tokens: config.Tokens,
  grace: Duration,
) {
  maintainer = sign_in(edit connection, tokens) else return
  connection.idle_timeout = 30m  // A person may think for a while between two commands.
  connection.send(replies.ok("hello {maintainer}"))
  serve_maintainer(edit connection, maintainer, grace)
}

// Reads the first line, and returns the name of the maintainer whose token it has. Anything else
// ends the connection, since the client may be guessing, or speaking some other protocol.
fn sign_in(edit connection: listener.Connection, tokens: config.Tokens) -> Text? {
  connection.mark_idle()
  token = protocol.parse_login(connection.read_line(max_line_size)) else {
    connection.send("ERR denied begin with LOGIN token\n")
    return none
  }

  match auth_throttle.verify_token_text(connection.socket, token, tokens) {
    :valid(maintainer) => return maintainer
    :invalid => connection.send("ERR denied that isn't a maintainer's token\n")
    :try_later => connection.send(busy)
  }

  none
}

fn serve_maintainer(edit connection: listener.Connection, maintainer: Str, grace: Duration) {
  loop {
    connection.mark_idle()  // A shutdown doesn't wait for a connection that is between requests.
    request = read_request(edit connection) catch Refusal(refusal) {
      connection.send(replies.refused(refusal))
      continue
    }

    match request {
      :quit => return connection.send(replies.ok())
      :query(query) => connection.send(answer_query(maintainer, query))
      :command(command) => connection.send(answer_command(maintainer, command, grace))
    }
  }
}

fn read_request(edit connection: listener.Connection) -> Request {
  first_line = connection.read_line(max_line_size)
  var upload = protocol.begin_upload(first_line) else return protocol.parse(first_line)
  loop {
    line = connection.read_line(max_line_size)
    if protocol.ends_upload(line) { return upload.finish() }
    upload.add_line(line)
  }
}

// A query may read much of the catalog, so other connections get their turns while it runs.
fn answer_query(maintainer: Str, query: Query) -> Text {
  state = database.state()
  now = Clock.now()
  reply = cores.compute(() => queries.run(state, maintainer, query, now)) catch refusal {
    return replies.refused(refusal)
  }

  reply else busy
}

fn answer_command(maintainer: Str, command: Command, grace: Duration) -> Text {
  database.change(
    rules.no_caller(),
    (state, tx) => commands.run(edit state, maintainer, command, tx.now, grace),
  ) catch e {
    match e {
      Refusal(refusal) => replies.refused(refusal)
      error.Error(failure) => explain_failed_save(failure)
    }
  }
}

fn explain_failed_save(failure: error.Error) -> Text {
  Log.line("can't save a change: {failure}")
  if failure.had_no_effect() {
    return "ERR unsaved nothing was changed; see the server's log\n"
  }

  "ERR unsure the change may have been saved; look before you send it again\n"
}

pub fn send_goodbye(socket: net.Conn, reason: listener.EndReason) {
  match reason {
    :full => _ = Net.write(socket, busy)
    :too_long => _ = Net.write(socket, "ERR limit a line can have at most {max_line_size} bytes\n")
    :draining | :idle | :stopped(_) | :closed | :aborted => {}
  }
}
