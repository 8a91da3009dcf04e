// The requests that write. Each one edits a draft of the State, which is discarded if the request
// is refused, so a command doesn't have to undo its earlier edits.
import time
import ./catalog { Catalog, Retirement }
import ./limits { Limits }
import ./names { FilePath, Name, PruningNumber, ReleaseId }
import ./protocol { Command }
import ./prunings { Preview, Stage }
import ./replies
import ./space
import ./state { State }

pub data Outcome {
  reply: Text,
  is_redundant_attach: Bool = false,  // The release had all of the files already.
}

pub fn run(
  edit state: State,
  maintainer: Str,
  command: Command,
  now: Moment,
  grace: Duration,
  limits: Limits,
) -> Outcome {
  // These are the rules in state.stet.
  claim if succeeds { state.catalog.follows(old state.catalog) }
  claim if succeeds and (old state).is_valid() { state.is_valid() }
  claim if succeeds and (old state).is_valid() { state.keeps_releases(old state, now) }
  claim if succeeds and (old state).is_valid() { state.keeps_lists(old state, now) }
  claim if succeeds and (old state).is_valid() { state.keeps_protected(old state, time.date(now)) }
  claim if succeeds and (old state).is_valid() {
    state.removes_no_protected(old state, time.date(now))
  }

  // A release's files change only by an ATTACH that names it.
  claim every id: ReleaseId {
    if succeeds
        and (old state.catalog).releases.row(id) is not none
        and state.catalog.releases.row(id) is not none {
      (command is :attach(named, _) and named == id)
        or state.catalog.has_same_files(old state.catalog, id)
    }
  }

  // That gives a listed release every file that was sent, at the size that was sent, and no other.
  claim if succeeds and command is :attach(id, files) {
    (old state.catalog).lists(id) and every path: FilePath {
      state.catalog.needs(id, path) == ((old state.catalog).needs(id, path) or files.has(path))
        and state.catalog.sizes.row(path)
          == (files.get(path) else (old state.catalog).sizes.row(path))
    }
  }

  // It leaves marks, prunings, policies, pins and the other releases alone.
  claim if succeeds and command is :attach(id, _) {
    identical(state, State { ..old state, catalog: state.catalog })
      and state.catalog.differs_only_in_files(old state.catalog, id)
  }

  // PREVIEW saves the very preview that it shows. That's of the maintainer's marks and the catalog
  // as it stands, and has a number that's never been given before.
  claim if succeeds and command is :preview {
    state.prunings.previews.row(maintainer) is some(shown)
      and result.reply == describe(state.catalog, shown)
      and shown.releases == state.marks.of(maintainer)
      and shown.revision == state.catalog.revision
      and state.prunings.has_given(shown.number)
      and not (old state.prunings).has_given(shown.number)
  }

  // Nothing else makes or edits a preview, or frees a number to be given again.
  claim every who: Text {
    if succeeds and state.prunings.previews.row(who) is some(shown) {
      (command is :preview and who == maintainer)
        or identical((old state.prunings).previews.row(who), some(shown))
    }
  }

  claim every number: PruningNumber {
    if succeeds and (old state.prunings).has_given(number) { state.prunings.has_given(number) }
  }

  // CONFIRM needs this maintainer's preview of this very catalog, and retires just its releases.
  claim if succeeds and command is :confirm(number) {
    (old state.prunings).previews.row(maintainer) is some(shown)
      and shown.number == number
      and shown.revision == old state.catalog.revision
      and every id: ReleaseId {
        state.catalog.lists(id) == ((old state.catalog).lists(id) and not shown.releases.has(id))
      }
  }

  // A release is retired only by a CONFIRM, and is due a whole grace period after it.
  claim every id: ReleaseId {
    if succeeds
        and (old state.catalog).retirement(id) is none
        and state.catalog.retirement(id) is some(retirement) {
      command is :confirm(number) and retirement.pruning == number and retirement.due == now + grace
    }
  }

  // A pruning moves on only when a command that names it says so.
  claim every number: PruningNumber {
    if succeeds {
      state.prunings.stage(number)
        == (stage_asked(command, number) else (old state.prunings).stage(number))
    }
  }

  claim if (old state).is_valid() and is_in_order(old state, maintainer, command, now) { succeeds }

  // COLLECT replies with the whole of that pruning's list, as it's saved.
  claim if succeeds and command is :collect(number) {
    result.reply == replies.deletion_list(state.catalog.deletion_list(number))
  }

  today = time.date(now)
  reply = match command {
    :add_project(name, policy) => {
      state.catalog.add_project(name, policy)
      replies.ok()
    }
    :set_policy(project, policy) => {
      state.catalog.set_policy(project, policy)
      warn_of_blocked(state.catalog, project, today)
    }
    :set_pinned(id, is_pinned) => {
      state.catalog.set_pinned(id, is_pinned)
      replies.ok()
    }
    :publish(release) => {
      state.catalog.publish(release, today)
      replies.ok("files={release.files.size}")
    }
    :attach(id, files) => {
      added = state.catalog.attach(id, files, limits)
      summary = "added={added} files={state.catalog.release(id).file_count}"
      return Outcome { reply: replies.ok(summary), is_redundant_attach: added == 0 }
    }
    :mark(ids) => {
      state.marks.add(maintainer, ids, state.catalog, today, limits)
      reply_with_totals(state, maintainer)
    }
    :unmark(ids) => {
      state.marks.remove(maintainer, ids)
      reply_with_totals(state, maintainer)
    }
    :clear => {
      state.marks.clear(maintainer)
      reply_with_totals(state, maintainer)
    }
    :adopt(proposal) => {
      measured = state.marks.adopt(maintainer, proposal, state.catalog, today, limits)
      totals = replies.totals(state.marks.of(maintainer).size, measured)
      ending = if proposal.finding is :all_that_fit(left) { " left={left}" } else { "" }
      replies.listing(dated_rows(state.catalog, proposal.releases), "{totals}{ending}")
    }
    :preview => preview(edit state, maintainer, today, limits)
    :confirm(number) =>
      confirm(edit state, maintainer, Retirement { pruning: number, due: now + grace }, today)
    :restore(number) => {
      state.prunings.restore(edit state.catalog, number)
      replies.ok()
    }
    :collect(number) => collect(edit state, number, now)
    :done(number) => {
      state.prunings.finish(edit state.catalog, number)
      replies.ok()
    }
  }

  Outcome { reply }
}

// Whether the command takes a pruning a step that it's ready for. Such a command is never refused.
spec fn is_in_order(state: State, maintainer: Str, command: Command, now: Moment) -> Bool {
  match command {
    :confirm(number) => state.prunings.previews.row(maintainer) is some(shown)
      and shown.number == number
      and shown.revision == state.catalog.revision
      and shown.releases == state.marks.of(maintainer)
      and state.prunings.stage(number) is none
      and every id in shown.releases { state.catalog.may_go(id, time.date(now)) }
    :restore(number) => state.prunings.stage(number) == :pending
    :collect(number) => state.prunings.can_collect(state.catalog, number, now)
    :done(number) => state.prunings.stage(number) == :collected
    else => false
  }
}

spec fn stage_asked(command: Command, number: PruningNumber) -> Stage? {
  match command {
    :confirm(named) if named == number => :pending
    :restore(named) if named == number => :restored
    :collect(named) if named == number => :collected
    :done(named) if named == number => :done
    else => none
  }
}

fn warn_of_blocked(catalog: Catalog, project: Name, today: time.Date) -> Text {
  blocked = catalog.prunings_blocked_by(project, today)
  replies.listing(blocked.map(number => "blocked pruning={number}"), "")
}

fn reply_with_totals(state: State, maintainer: Str) -> Text {
  marked = state.marks.of(maintainer)
  replies.ok(replies.totals(marked.size, space.measure(state.catalog, marked)))
}

fn dated_rows(catalog: Catalog, ids: [ReleaseId]) -> List<Text> {
  ids.sorted().map(id => "{id} {catalog.release(id).date}")
}

fn preview(edit state: State, maintainer: Str, today: time.Date, limits: Limits) -> Text {
  marked = state.marks.of(maintainer)
  shown = state.prunings.preview(state.catalog, maintainer, marked, today, limits)
  describe(state.catalog, shown)
}

fn describe(catalog: Catalog, shown: Preview) -> Text {
  totals = replies.totals(shown.releases.size, space.measure(catalog, shown.releases))
  replies.listing(dated_rows(catalog, shown.releases.keys()), "preview={shown.number} {totals}")
}

fn confirm(edit state: State, maintainer: Str, retirement: Retirement, today: time.Date) -> Text {
  marked = state.marks.of(maintainer)
  state.prunings.confirm(edit state.catalog, maintainer, marked, retirement, today)
  state.marks.forget(marked)
  replies.ok("pruning={retirement.pruning} retired={marked.size} due={retirement.due}")
}

fn collect(edit state: State, number: PruningNumber, now: Moment) -> Text {
  state.prunings.collect(edit state.catalog, number, now)
  replies.deletion_list(state.catalog.deletion_list(number))
}
