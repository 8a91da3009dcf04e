// The requests that write. Each one edits a draft of the State, which is discarded if the request
// is refused, so a command doesn't have to undo its earlier edits.
import time
import ./protocol { Command }
import ./replies
import ./state { State }

// Returns the reply.
pub fn run(edit state: State, command: Command, now: Moment) -> Text {
  match command {
    :add_project(name, policy) => {
      state.catalog.add_project(name, policy)
      replies.ok()
    }
    :set_policy(project, policy) => {
      state.catalog.set_policy(project, policy)
      replies.ok()
    }
    :set_pinned(id, is_pinned) => {
      state.catalog.set_pinned(id, is_pinned)
      replies.ok()
    }
    :publish(release) => {
      state.catalog.publish(release, time.date(now))
      replies.ok("files={release.files.size}")
    }
  }
}
