// A console for tests. It handles requests as talk.stet does, but with no network and no disk.
import time
import server/saved_state
import ./arrivals { Arrivals, Room }
import ./change
import ./limits { Limits }
import ./proposal { Aim, Proposal }
import ./protocol { Command, Request }
import ./queries
import ./receipts
import ./replies
import ./state { State }
import ./upload { Upload }

pub const grace = 48h

pub type Desk {
  pub state: State,
  pub now: Moment,
  pub maintainer: Text = "ann",
  pub limits: Limits = Limits {},
  pub readonly last_pruning: Int = 0,  // the number that `confirm_marks` last confirmed
}

// It's noon on 2027-03-01, and each of these requests has been accepted.
pub fn Desk.new(requests: [Str]) -> Desk {
  now = time.Date { year: 2027, month: 3, day: 1 }.start_of_day() + 12h
  var desk = Desk { state: State(), now }
  desk.accept_all(requests)
  desk
}

// It has this much memory, and the project p, whose policy keeps nothing.
pub fn small_server(memory: Size) -> Desk {
  var desk = Desk(["PROJECT p 0 0"])
  desk.limits = Limits { memory }
  desk
}

// Returns the lines for that many files of one byte. Their paths have 7 bytes, as in "100/100".
pub fn file_lines(folder: Int, count: Size) -> Text {
  List.filled_by(count, at => "1 {100 + folder}/{100 + at}").join(";")
}

// ## Sending requests

pub fn Desk.accept(edit self, request: Str) {
  reply = @send(request)
  expect reply.lines().last() is some(last) and last.starts_with("OK")
}

pub fn Desk.accept_all(edit self, requests: [Str]) {
  for request in requests { @accept(request) }
}

// Returns the reply, without its last newline.
pub fn Desk.send(edit self, request: Str) -> Text {
  with Arrivals = Room { free_weight: @limits.room_for_uploads() } {
    reply = @respond(parse(request, @limits)) catch refusal { replies.refused(refusal) }
    reply.trim_end()
  }
}

// Returns the rows of the reply.
pub fn Desk.rows(edit self, request: Str) -> List<Text> {
  var rows = List<Text>()
  for line in @send(request).lines() {
    if line.strip_prefix("* ") is some(row) {
      rows.push(row)
    } else {
      expect line.starts_with("OK")
    }
  }

  rows
}

// Returns each release's version and standing, newest first.
pub fn Desk.standings(edit self, project: Str) -> Text {
  @rows("RELEASES {project}")
    .map(row => {
      words = row.words().list()
      "{words[0]} {words[2]}"
    })
    .join(", ")
}

// ## Steps of a pruning

// Marks, previews and confirms some of a project's releases, such as "zlib 1 2".
pub fn Desk.prune(edit self, releases: Str) {
  @accept("MARK {releases}")
  @confirm_marks()
}

pub fn Desk.confirm_marks(edit self) {
  @accept("PREVIEW")
  preview = @state.prunings.previews.get(@maintainer) else panic("it was just made")
  @accept("CONFIRM {preview.number}")
  @last_pruning = Int(preview.number)
}

// Waits out the grace period, and then sends COLLECT and DONE.
pub fn Desk.finish(edit self, pruning: Int) {
  @now += grace
  @accept_all(["COLLECT {pruning}", "DONE {pruning}"])
}

// ## Handling requests

fn Desk.respond(edit self, request: Request) -> Text {
  match request {
    :quit => replies.ok()
    :query(query) => queries.run(@state, @maintainer, query, @now)
    :write(:command(command)) => @write(command)
    :write(:propose(aim)) => @write(:adopt(@work_out(aim)))
    :write(:upload(upload)) => @write(upload.to_command())
  }
}

// Takes just the first of PROPOSE's two steps, given the words after its name.
pub fn Desk.propose(self, arguments: Str) -> Proposal {
  :write(:propose(aim)) = protocol.parse("PROPOSE {arguments}") else panic("it's a PROPOSE")
  @work_out(aim)
}

fn Desk.work_out(self, aim: Aim) -> Proposal {
  proposal.propose(@state.catalog, @state.marks.of(@maintainer), aim, time.date(@now), @limits)
}

pub fn Desk.write(edit self, command: Command) -> Text {
  var draft = copy @state, tx = saved_state.fake_tx("", @now)
  ticket = receipts.new_ticket()
  reply = change.apply(edit draft, edit tx, @maintainer, command, ticket, grace, @limits)
  expect @broken_rule(draft) == none
  @state = draft
  reply
}

// Returns the name of a rule that would be broken if `draft` were saved now.
pub fn Desk.broken_rule(self, draft: State) -> Text? {
  var tx = saved_state.fake_tx("", @now)
  saved_state.run_rules(@state, draft, edit tx)
  tx.broken_rule.map(failure => "{failure.text()}")
}

// A PUBLISH or an ATTACH is written on one line, as in "PUBLISH zlib 1.0 2020-01-01; 5 a; 7 b".
fn parse(request: Str, limits: Limits) -> Request {
  lines = request.split(';').list()
  if not protocol.begins_upload(lines[0]) { return protocol.parse(request) }

  var upload = Upload(lines[0], limits)
  for line in lines[1..] { upload.add_line(line) }
  :write(:upload(upload))
}
