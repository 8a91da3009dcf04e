// The requests that only read.
import ./catalog { Catalog }
import ./protocol { Query, Verb }
import ./replies
import ./state { State }

// Returns the reply.
pub fn run(state: State, query: Query) -> Text {
  match query {
    :help => replies.listing(Verb.all.map(verb => "{verb.usage().pad_end(30)} {verb.purpose}"), "")
    :projects => list_projects(state.catalog)
  }
}

fn list_projects(catalog: Catalog) -> Text {
  var rows = List<Text>()
  for row in catalog.projects.all() {
    policy = row.value()
    rows.push("{row.key()} newest={policy.newest} days={policy.days}")
  }

  replies.listing(rows, "projects={rows.size} revision={catalog.revision}")
}
