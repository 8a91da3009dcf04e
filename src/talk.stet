// Handles one connection. A write gets its reply only once it's safely on disk, and a read sees
// only what's on disk.
//
// `read_request` reads a request. `answer_query` then takes a query to queries.stet, and
// `answer_write` makes a write into a command, which `save` takes to change.stet.
import cores
import error
import net
import tasks
import time
import server/auth_throttle
import server/config
import server/listener
import server/rules
import server/saved_state
import ./change
import ./commands
import ./limits { Limits }
import ./proposal { Aim, Proposal }
import ./protocol { Command, Query, Request, Write }
import ./queries
import ./receipts { Ticket }
import ./refusal { Refusal }
import ./replies
import ./state { State, database }
import ./upload { Upload }

const max_line_size = 4_096
const max_tries = 3

// A reply passes from task to task without being copied. There may be no room for a copy once its
// change has been saved.
type Reply = Frozen<Text>

pub const options: listener.Options = listener.Options {
  request_read_timeout: 5m,
  shutdown_timeout: 10s,
  files_per_connection: 0,
  // The largest COLLECT takes seconds, and has to be able to finish on a slow machine.
  limits: tasks.Limits { cpu: :per_slice(60s) },
}

pub fn handle_connection(
  edit connection: listener.Connection,
  tokens: config.Tokens,
  grace: Duration,
  limits: Limits,
) {
  claim before commands.run(_, _, _, _, given, _) { given == grace }

  // Nothing is read or changed until a token has been accepted, and then only in its owner's name.
  claim never uses saved_state.Store except [serve_maintainer]
  claim before serve_maintainer(_, name, _, _) { has_signed_in(name) }
  claim before commands.run(_, name, _, _, _, _) { has_signed_in(name) }
  claim before queries.run(_, name, _, _) { has_signed_in(name) }
  claim before propose(name, _, _) { has_signed_in(name) }

  maintainer = sign_in(edit connection, tokens) else return
  connection.idle_timeout = 30m  // A person may think for a while between two commands.
  connection.send(replies.ok("hello {maintainer}"))
  serve_maintainer(edit connection, maintainer, grace, limits)
}

spec fn has_signed_in(maintainer: Str) -> Bool {
  any auth_throttle.verify_token_text(_, _, _) returned :valid(owner) { owner == maintainer }
}

// Reads the first line, and returns the name of the maintainer whose token it has. Anything else
// ends the connection, since the client may be guessing, or speaking some other protocol.
fn sign_in(edit connection: listener.Connection, tokens: config.Tokens) -> Text? {
  connection.mark_idle()
  token = protocol.parse_login(connection.read_line(max_line_size)) else {
    connection.send("ERR denied begin with LOGIN token\n")
    return none
  }

  match auth_throttle.verify_token_text(connection.socket, token, tokens) {
    :valid(maintainer) => return maintainer
    :invalid => connection.send("ERR denied that isn't a maintainer's token\n")
    :try_later => connection.send(replies.refused(:busy))
  }

  none
}

fn serve_maintainer(
  edit connection: listener.Connection,
  maintainer: Str,
  grace: Duration,
  limits: Limits,
) {
  claim before commands.run(_, name, _, _, given, _) { name == maintainer and given == grace }

  loop {
    connection.mark_idle()  // A shutdown doesn't wait for a connection that is between requests.
    reply = match read_request(edit connection, limits) {
      :quit => return connection.send(replies.ok())
      :query(query) => answer_query(maintainer, query)
      :write(write) => answer_write(maintainer, write, grace, limits)
    } catch Refusal(refusal) {
      Frozen.of(replies.refused(refusal))
    }

    // The request has been dropped, so an upload keeps no room while its reply waits to be read.
    connection.send(reply.value)
  }
}

fn read_request(edit connection: listener.Connection, limits: Limits) -> Request {
  first_line = connection.read_line(max_line_size)
  if not protocol.begins_upload(first_line) { return protocol.parse(first_line) }

  var upload = Upload(first_line, limits)
  loop {
    line = connection.read_line(max_line_size)
    if protocol.ends_upload(line) { return :write(:upload(upload)) }
    upload.add_line(line)
  }
}

pub fn send_goodbye(socket: net.Conn, reason: listener.EndReason) {
  match reason {
    :full => _ = Net.write(socket, replies.refused(:busy))
    :too_long => _ = Net.write(socket, "ERR limit a line can have at most {max_line_size} bytes\n")
    :draining | :idle | :stopped(_) | :closed | :aborted => {}
  }
}

// ## Reads

fn answer_query(maintainer: Str, query: Query) -> Reply {
  in_own_task(:read, () => {
    read((state, now) => Frozen.of(queries.run(state, maintainer, query, now)))
  })
}

// A read may cover much of the catalog, so other connections get their turns while it runs.
fn read<T: Copy + Owned>(look: pure fn(State, Moment) -> T fails Refusal) -> T {
  state = database.state()
  now = Clock.now()
  cores.compute(() => look(state, now)) else fail Refusal.busy
}

// ## Writes

fn answer_write(maintainer: Str, write: Write, grace: Duration, limits: Limits) -> Reply {
  ticket = receipts.new_ticket()
  in_own_task(:write(ticket), () => {
    command: Command = match write {
      :command(given) => given
      :propose(aim) => :adopt(propose(maintainer, aim, limits))
      :upload(upload) => upload.to_command()
    }

    save(maintainer, command, ticket, grace, limits)
  })
}

fn propose(maintainer: Str, aim: Aim, limits: Limits) -> Proposal {
  read((state, now) => {
    proposal.propose(state.catalog, state.marks.of(maintainer), aim, time.date(now), limits)
  })
}

fn save(
  maintainer: Str,
  command: Command,
  ticket: Ticket,
  grace: Duration,
  limits: Limits,
) -> Reply {
  database.change(rules.no_caller(), (state, tx) => {
    claim before commands.run(_, _, _, now, _, _) { now == old tx.now }

    Frozen.of(change.apply(edit state, edit tx, maintainer, command, ticket, grace, limits))
  }) catch error.Error(failure) {
    Log.line("can't save a change: {failure}")
    if failure.had_no_effect() { fail Refusal.unsaved }
    Frozen.of(replies.unsure())
  }
}

// ## Running short of memory

type Job = read | write(Ticket)

fn Job.refusal_if_stopped(self) -> Refusal {
  match self {
    :read => :busy
    :write(_) => :unsaved
  }
}

// When memory runs short, the runtime stops a task that holds much of it. This keeps that from
// being the connection's, and refuses the request instead. It tries again first, since other
// requests may be about to end, and the memory of a large change comes back a second or two late.
fn in_own_task(job: Job, work: concurrent fn() -> Reply fails Refusal) -> Reply {
  var tries = 1
  loop {
    return tasks.isolated(() => work()) catch tasks.StopReport(report) {
      Log.line("a request was stopped: {report}")
      if job is :write(ticket) and report.had_side_effect and may_be_saved(ticket) {
        return Frozen.of(replies.unsure())
      }

      if report.reason is not :memory or tries == max_tries { fail job.refusal_if_stopped() }
      if tasks.sleep(2s) is not :woke { fail job.refusal_if_stopped() }
      tries += 1
      continue
    }
  }
}

// This asks in a change, which comes after any that the store has been given and is still saving.
fn may_be_saved(ticket: Ticket) -> Bool {
  database.change(
    rules.no_caller(),
    (state, _) => state.receipts.may_have(ticket),
  ) catch error.Error(_) {
    true
  }
}
