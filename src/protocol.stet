// Parses a line into a request.
import ./names { Name }
import ./refusal { Refusal }
import ./retention { KeepDays, KeepNewest, Policy }

pub type Request = quit | query(Query) | command(Command)

// A query only reads.
pub type Query = help | projects

pub type Command = | add_project(Name, Policy)

pub table Verb | arguments: Str         | purpose: Str {
  projects     | ""                     | "list the projects"
  project      | " project newest days" | "add a project, which keeps its newest and its recent releases"
  help         | ""                     | "list the commands"
  quit         | ""                     | "close the connection"
}

pub fn Verb.usage(self) -> Text { "{@name.upper_ascii()}{@arguments}" }

// Returns the token, if this is the line that a connection has to begin with.
pub fn parse_login(line: [u8]) -> Text? {
  [verb, token] = (try line.utf8()).words().list() else return none
  if verb.equals_no_case_ascii("LOGIN") { token } else { none }
}

pub fn parse(line: [u8]) -> Request {
  text = line.utf8() else fail Refusal.unknown_command
  words = text.words().list()
  first = words.first() else fail Refusal.unknown_command
  verb = Verb.from_name(first.lower_ascii()) else fail Refusal.unknown_command

  match (verb, words[1..]) {
    (:projects, []) => :query(:projects)
    (:project, [name, newest, days]) =>
      :command(:add_project(parse_name(name), parse_policy(newest, days)))
    (:help, []) => :query(:help)
    (:quit, []) => :quit
    else => fail Refusal.bad_request(verb.usage())
  }
}

fn parse_name(word: Str) -> Name {
  Name.of(word) else fail Refusal.bad_request("a name of up to 64 letters, digits and ._-+~:")
}

fn parse_policy(newest: Str, days: Str) -> Policy {
  read_policy(newest, days) else fail Refusal.bad_request("two numbers from 0 to 1000000")
}

fn read_policy(newest: Str, days: Str) -> Policy? {
  Policy {
    newest: try KeepNewest.of(try newest.parse_digits(10)),
    days: try KeepDays.of(try days.parse_digits(10)),
  }
}
