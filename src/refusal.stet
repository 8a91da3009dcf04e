// Why a request was refused. A refused request changes nothing.
import ./names { FilePath, FileSize, Name, PruningNumber, ReleaseId }
import ./prunings { Stage }
import ./replies
import ./retention { Protection }
import ./scope { Entry }

pub type Refusal =
  | unknown_command
  | bad_request(expected: Text)
  | bad_file(number: Int, expected: Text)
  | no_project(Name)
  | no_match(Entry)
  | no_release(ReleaseId)
  | no_pruning(PruningNumber)
  | project_exists(Name)
  | release_exists(ReleaseId)
  | future_date
  | other_size(FilePath, FileSize)
  | being_deleted(FilePath, PruningNumber)
  | file_and_folder(FilePath)
  | protected(ReleaseId, Protection)
  | not_marked(ReleaseId)
  | retired(ReleaseId, PruningNumber)
  | out_of_reach(most: Int, is_narrowed: Bool)
  | proposal_outdated
  | nothing_marked
  | not_latest_preview(PruningNumber)
  | catalog_changed
  | marks_changed
  | already_confirmed(PruningNumber)
  | wrong_stage(PruningNumber, Stage)
  | too_early(due: Moment)
  | over_limit(limit: Int, what: Text)
  | busy
  | unsaved

// Returns a word for scripts to match, and then an explanation for people.
pub fn Refusal.explain(self) -> Text {
  match self {
    :unknown_command => "unknown there's no such command; try HELP"
    :bad_request(expected) => "bad expected {expected}"
    :bad_file(number, expected) => "bad for file {number}, expected {expected}"
    :no_project(name) => "missing there's no project {name}"
    :no_match(entry) => "missing there's no project {entry}"
    :no_release(id) => "missing there's no release {id}"
    :no_pruning(number) => "missing there's no confirmed pruning {number}"
    :project_exists(name) => "exists there's already a project {name}"
    :release_exists(id) => "exists there's already a release {id}"
    :future_date => "future a release can't be dated after tomorrow"
    :other_size(path, size) => "conflict {path} is known to have {size} bytes"
    :being_deleted(path, number) => "conflict {path} is on deletion list {number}, which isn't DONE"
    :file_and_folder(path) => "conflict {path} can't be both a file and a folder"
    :protected(id, protection) => "protected {id} is kept as {protection.name}"
    :not_marked(id) => "missing you haven't marked {id}"
    :retired(id, number) => "retired {id} was retired by pruning {number}"
    :out_of_reach(most, is_narrowed) => {
      rules = if is_narrowed { "the policies and options" } else { "the policies" }
      "unreachable {rules} allow at most {replies.size(most)} to be freed"
    }
    :proposal_outdated => "stale the catalog or your marks changed meanwhile; PROPOSE again"
    :nothing_marked => "empty you haven't marked any releases"
    :not_latest_preview(number) => "stale {number} isn't your latest preview; PREVIEW again"
    :catalog_changed => "stale the catalog has changed; PREVIEW again"
    :marks_changed => "stale your marks have changed; PREVIEW again"
    :already_confirmed(number) => "confirmed pruning {number} was confirmed already"
    :wrong_stage(number, stage) => "stage pruning {number} is {stage.name}"
    :too_early(due) => "early the grace period ends at {due}"
    :over_limit(limit, what) => "limit there can be at most {limit} {what}"
    :busy => "busy try again later"
    :unsaved => "unsaved nothing was changed; see the server's log"
  }
}
