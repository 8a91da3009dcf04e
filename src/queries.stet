// The requests that only read.
import time
import ./catalog { Catalog }
import ./names { Name, PruningNumber, ReleaseId }
import ./protocol { Option, Query, Verb }
import ./prunings { Pruning, Prunings }
import ./replies
import ./space
import ./state { State }
import ./survey { Holding, Survey }

// Returns the reply.
pub fn run(state: State, maintainer: Str, query: Query, now: Moment) -> Text {
  match query {
    :help => list_commands()
    :projects => list_projects(state.catalog)
    :space => list_space(Survey.of(state.catalog, time.date(now)))
    :releases(project) => list_releases(state.catalog, project, time.date(now))
    :files(id) => list_files(state.catalog, id)
    :marks => list_marks(state.catalog, state.marks.of(maintainer), time.date(now))
    :prunings => list_unfinished(state.prunings)
    :pruning(number) => {
      pruning = state.prunings.get(number)
      replies.listing(pruning.releases.map(id => "{id}"), describe(number, pruning))
    }
  }
}

fn list_commands() -> Text {
  var rows = List<Text>()
  for verb in Verb.all {
    rows.push(help_row(verb.usage(), verb.purpose))
    if verb is not :propose { continue }

    rows.push(help_row("  all", "add every release that may go and fits; left= counts the rest"))
    for option in Option.all { rows.push(help_row("  {option.usage()}", option.purpose)) }
  }

  replies.listing(rows, "")
}

fn help_row(usage: Str, purpose: Str) -> Text { "{usage.pad_end(30)} {purpose}" }

fn list_projects(catalog: Catalog) -> Text {
  var rows = List<Text>()
  for row in catalog.projects.all() {
    policy = row.value()
    releases = catalog.count_listed(row.key())
    rows.push("{row.key()} releases={releases} newest={policy.newest} days={policy.days}")
  }

  replies.listing(rows, "projects={rows.size} revision={catalog.revision}")
}

fn list_space(survey: Survey) -> Text {
  var projects = survey.projects.entry_list()
  projects.sort_by(project => (-project.value.freeable.bytes, project.key[..]))
  rows = projects.map(project => {
    Holding { releases, removable, used, freeable } = project.value
    held = "releases={releases} bytes={used.bytes}"
    "{project.key} {held} removable={removable} freeable={freeable.bytes}"
  })

  parts = [
    "total={replies.size(survey.total())}",
    "kept={replies.size(survey.kept.bytes)}",
    "freeable={replies.size(survey.freeable.bytes)}",
    "retired={replies.size(survey.retired.bytes)}",
    "deleting={replies.size(survey.deleting.bytes)}",
  ]
  replies.listing(rows, parts.join(" "))
}

fn list_releases(catalog: Catalog, project: Name, today: time.Date) -> Text {
  policy = catalog.policy(project)
  ids = catalog.newest_first(project)
  standings = standings_of(catalog, ids, today)
  var rows = List<Text>()
  for at, footprint in space.footprints(catalog, ids) {
    id = ids[at]
    sizes = "own={footprint.own} shared={footprint.shared}"
    rows.push("{id.version} {catalog.release(id).date} {standings[at]} {sizes}")
  }

  replies.listing(rows, "releases={rows.size} newest={policy.newest} days={policy.days}")
}

fn standings_of(catalog: Catalog, ids: [ReleaseId], today: time.Date) -> List<Text> {
  catalog.protections(ids, today).map(protection => "{protection?.name else "removable"}")
}

fn list_files(catalog: Catalog, id: ReleaseId) -> Text {
  _ = catalog.release(id)
  paths = catalog.paths(id).sorted()
  rows = paths.map(path => "{path} bytes={catalog.size(path)} releases={catalog.count_users(path)}")
  bytes = paths.sum(path => catalog.size(path))
  replies.listing(rows, "files={rows.size} bytes={replies.size(bytes)}")
}

// A release may have become protected since it was marked, so each row gives its standing.
fn list_marks(catalog: Catalog, marked: Set<ReleaseId>, today: time.Date) -> Text {
  ids = marked.keys().sorted()
  var rows = List<Text>()
  for at, standing in standings_of(catalog, ids, today) {
    rows.push("{ids[at]} {catalog.release(ids[at]).date} {standing}")
  }

  replies.listing(rows, replies.totals(marked.size, space.measure(catalog, marked)))
}

fn list_unfinished(prunings: Prunings) -> Text {
  var rows = List<Text>()
  for row in prunings.confirmed.all() {
    if not row.value().stage.is_finished() { rows.push(describe(row.key(), row.value())) }
  }

  replies.listing(rows, "prunings={rows.size}")
}

fn describe(number: PruningNumber, pruning: Pruning) -> Text {
  Pruning { maintainer, releases, due, stage } = pruning
  "pruning={number} stage={stage.name} releases={releases.size} due={due} by={maintainer}"
}
