// Why a request was refused. A refused request changes nothing.
import ./names { Name }

pub type Refusal =
  | unknown_command
  | bad_request(expected: Text)
  | project_exists(Name)
  | over_limit(limit: Int, what: Text)

// Returns a word for scripts to match, and then an explanation for people.
pub fn Refusal.explain(self) -> Text {
  match self {
    :unknown_command => "unknown there's no such command; try HELP"
    :bad_request(expected) => "bad expected {expected}"
    :project_exists(name) => "exists there's already a project {name}"
    :over_limit(limit, what) => "limit there can be at most {limit} {what}"
  }
}
