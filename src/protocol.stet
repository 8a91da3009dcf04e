// Parses what a client sends into requests.
import time
import ./catalog { NewRelease }
import ./names { FilePath, FileSize, Name, PruningNumber, ReleaseId }
import ./proposal { Aim, Goal, Order, Proposal }
import ./refusal { Refusal }
import ./retention { KeepDays, KeepNewest, Policy }
import ./scope { Entry }
import ./upload { Upload }

pub type Request = quit | query(Query) | write(Write)

// Each of these ends in a command. A proposal first takes a read that may be long, and gathering an
// upload's files takes memory, so both are left for a task that can be stopped.
pub type Write = command(Command) | propose(Aim) | upload(Upload)

// A query only reads.
pub type Query =
  | help
  | projects
  | space
  | releases(project: Name)
  | files(ReleaseId)
  | marks
  | prunings
  | pruning(PruningNumber)

pub type Command =
  | add_project(Name, Policy)
  | set_policy(Name, Policy)
  | publish(NewRelease)
  | attach(ReleaseId, Map<FilePath, FileSize>)
  | set_pinned(ReleaseId, Bool)
  | mark(List<ReleaseId>)
  | unmark(List<ReleaseId>)
  | clear
  | adopt(Proposal)
  | preview
  | confirm(PruningNumber)
  | restore(PruningNumber)
  | collect(PruningNumber)
  | done(PruningNumber)

pub fn Command.adds_to_catalog(self) -> Bool {
  self is :add_project(_, _) | :publish(_) | :attach(_, _)
}

pub table Verb | arguments: Str          | purpose: Str {
  projects     | ""                      | "list the projects"
  space        | ""                      | "show which projects hold the space, and what could be freed"
  releases     | " project"              | "list a project's releases, newest first"
  files        | " project version"      | "list a release's files, and how many releases use each"
  mark         | " project version..."   | "mark releases for removal"
  unmark       | " project version..."   | "undo MARK"
  clear        | ""                      | "undo all of your marks"
  marks        | ""                      | "list your marks, and the space that they'd free"
  propose      | " size|all [option...]" | "add marks until they'd free that much, such as 50G"
  preview      | ""                      | "check your marks, and get a number to confirm them by"
  confirm      | " number"               | "retire what you previewed, and start its grace period"
  prunings     | ""                      | "list the prunings that aren't finished"
  pruning      | " number"               | "list a pruning's releases"
  restore      | " number"               | "call a pruning off, and list its releases again"
  collect      | " number"               | "get a pruning's deletion list, after its grace period"
  done         | " number"               | "say that the files on the list have been deleted"
  project      | " project newest days"  | "add a project, with its retention policy"
  policy       | " project newest days"  | "keep that many newest releases, and all that recent"
  pin          | " project version"      | "keep a release, whatever the policy"
  unpin        | " project version"      | "undo PIN"
  publish      | " project version date" | "add a release; then send `size path` lines, and END"
  attach       | " project version"      | "add files to a release; then send `size path` lines, and END"
  help         | ""                      | "list the commands"
  quit         | ""                      | "close the connection"
}

pub fn Verb.usage(self) -> Text { "{@name.upper_ascii()}{@arguments}" }

// Returns the token, if this is the line that a connection has to begin with.
pub fn parse_login(line: [u8]) -> Text? {
  [verb, token] = (try line.utf8()).words().list() else return none
  if verb.equals_no_case_ascii("LOGIN") { token } else { none }
}

pub fn parse(line: [u8]) -> Request {
  text = line.utf8() else fail Refusal.unknown_command
  words = text.words().list()
  verb = parse_verb(words)
  match (verb, words[1..]) {
    (:projects, []) => :query(:projects)
    (:space, []) => :query(:space)
    (:releases, [project]) => :query(:releases(parse_name(project)))
    (:files, [project, version]) => :query(:files(parse_release(project, version)))
    (:marks, []) => :query(:marks)
    (:prunings, []) => :query(:prunings)
    (:pruning, [number]) => :query(:pruning(parse_number(number)))
    (:help, []) => :query(:help)
    (:quit, []) => :quit
    (:propose, [goal, ..]) => :write(:propose(parse_aim(goal, words[2..])))
    else => :write(:command(parse_command(verb, words[1..])))
  }
}

fn parse_command(verb: Verb, arguments: [Str]) -> Command {
  match (verb, arguments) {
    (:mark, [project, _, ..]) => :mark(parse_releases(project, arguments[1..]))
    (:unmark, [project, _, ..]) => :unmark(parse_releases(project, arguments[1..]))
    (:clear, []) => :clear
    (:preview, []) => :preview
    (:confirm, [number]) => :confirm(parse_number(number))
    (:restore, [number]) => :restore(parse_number(number))
    (:collect, [number]) => :collect(parse_number(number))
    (:done, [number]) => :done(parse_number(number))
    (:project, [name, newest, days]) => :add_project(parse_name(name), parse_policy(newest, days))
    (:policy, [project, newest, days]) =>
      :set_policy(parse_name(project), parse_policy(newest, days))
    (:pin, [project, version]) => :set_pinned(parse_release(project, version), true)
    (:unpin, [project, version]) => :set_pinned(parse_release(project, version), false)
    else => fail Refusal.bad_request(verb.usage())
  }
}

// ## PROPOSE

pub table Option | value: Str       | purpose: Str {
  only           | "LIST"           | "keep to these projects, as in iso,lib* (* ends a name's beginning)"
  except         | "LIST"           | "leave these projects out, even if only= names them"
  before         | "DATE"           | "keep to releases dated earlier than that"
  order          | "oldest|largest" | "which releases to take first (the oldest by default)"
}

pub fn Option.usage(self) -> Text { "{@name}={@value}" }

fn parse_aim(goal: Str, options: [Str]) -> Aim {
  var aim = Aim { goal: parse_goal(goal) }, given = List<Option>()
  for word in options {
    (option, value) = read_option(word) else {
      usages = Option.all.map(each => each.usage()).join(" ")
      fail Refusal.bad_request("one of the options {usages}")
    }

    if given.has(option) { fail Refusal.bad_request("{option.name}= only once") }
    given.push(option)
    match option {
      :only => aim.scope.only = parse_entries(value)
      :except => aim.scope.except = parse_entries(value)
      :before => aim.scope.before = parse_date(value)
      :order => aim.order = parse_order(value)
    }
  }

  aim
}

fn read_option(word: Str) -> (Option, Str)? {
  (name, value) = word.cut('=')
  (try Option.from_name(name.lower_ascii()), try value)
}

fn parse_order(word: Str) -> Order {
  Order.from_name(word.lower_ascii()) else fail Refusal.bad_request("order=oldest or order=largest")
}

fn parse_entries(list: Str) -> List<Entry> {
  list.split(',').map(word => {
    read_entry(word) else fail Refusal.bad_request("a list of projects, such as iso,lib*")
  })
}

fn read_entry(word: Str) -> Entry? {
  match word.strip_suffix("*") {
    some(beginning) => :prefix(try Name.of(beginning))
    none => :exact(try Name.of(word))
  }
}

// ## PUBLISH and ATTACH

// The first line of an upload. A line follows for each file, and then END.
pub type Heading = publish(ReleaseId, time.Date) | attach(ReleaseId)

pub type File = (FilePath, FileSize)

// It does even if the rest of the line is wrong. But the word PUBLISH alone just gets its usage.
pub fn begins_upload(line: [u8]) -> Bool {
  match line.words().list() {
    [word, _, ..] if word.equals_no_case_ascii("PUBLISH") => true
    [word, ..] => word.equals_no_case_ascii("ATTACH")
    [] => false
  }
}

pub fn ends_upload(line: [u8]) -> Bool { line.trim().equals_no_case_ascii("END") }

// Returns the size of the project's name and the version in a heading, even if it's a bad one.
pub fn count_name_bytes(heading: [u8]) -> Int {
  heading.words().list()[1..].first_items(2).sum(word => word.size)
}

pub fn parse_heading(line: Str) -> Heading {
  words = line.words().list()
  verb = parse_verb(words)
  match (verb, words[1..]) {
    (:publish, [project, version, date]) =>
      :publish(parse_release(project, version), parse_date(date))
    (:attach, [project, version]) => :attach(parse_release(project, version))
    else => fail Refusal.bad_request(verb.usage())
  }
}

// `number` is which of the upload's files this is, from 1.
pub fn parse_file(line: Str, number: Int) -> File {
  [size_word, path_word] = line.words().list() else fail Refusal.bad_file(number, "size path")
  size = read_file_size(size_word)
    else fail Refusal.bad_file(number, "a size from 0 to {names.max_file_size}")
  path = FilePath.of(path_word) else fail Refusal.bad_file(number, "a plain relative path")
  (path, size)
}

// ## Words

fn parse_verb(words: [Str]) -> Verb {
  first = words.first() else fail Refusal.unknown_command
  Verb.from_name(first.lower_ascii()) else fail Refusal.unknown_command
}

fn parse_releases(project: Str, versions: [Str]) -> List<ReleaseId> {
  versions.map(version => parse_release(project, version))
}

fn parse_release(project: Str, version: Str) -> ReleaseId {
  ReleaseId { project: parse_name(project), version: parse_name(version) }
}

fn parse_name(word: Str) -> Name {
  Name.of(word) else fail Refusal.bad_request("a name of up to 64 letters, digits and ._-+~:")
}

fn parse_date(word: Str) -> time.Date {
  time.Date.parse(word) else fail Refusal.bad_request("a date such as 2027-01-31")
}

fn parse_number(word: Str) -> PruningNumber {
  PruningNumber(word.parse_digits(10) else fail Refusal.bad_request("a number"))
}

fn parse_goal(word: Str) -> Goal {
  if word.equals_no_case_ascii("all") { return :all }
  :bytes(read_target(word) else fail Refusal.bad_request("a size above 0, such as 1500, 20M or 3T"))
}

fn read_target(word: Str) -> Int? {
  for (suffix, unit) in [("", 1), ("K", 1 << 10), ("M", 1 << 20), ("G", 1 << 30), ("T", 1 << 40)] {
    count = word.upper_ascii().strip_suffix(suffix)?.parse_digits(10) else continue
    if count > 0 { return count.checked_mul(unit) }
  }

  none
}

fn parse_policy(newest: Str, days: Str) -> Policy {
  read_policy(newest, days) else fail Refusal.bad_request("two numbers from 0 to 1000000")
}

fn read_policy(newest: Str, days: Str) -> Policy? {
  Policy {
    newest: try KeepNewest.of(try newest.parse_digits(10)),
    days: try KeepDays.of(try days.parse_digits(10)),
  }
}

fn read_file_size(word: Str) -> FileSize? { FileSize.of(try word.parse_digits(10)) }
