// What the mirror holds. Other modules can read the catalog's tables, but can't write them.
import server/store
import ./names { Name }
import ./refusal { Refusal }
import ./retention { Policy }

const max_projects = 100_000

pub type Catalog {
  // This goes up with every change to the catalog.
  pub readonly revision: Int = 0,
  pub readonly projects: store.Table<Name, Policy> = store.Table(),
}

pub Catalog is store.Tables

pub fn Catalog.new() -> Catalog { Catalog {} }

// ## Projects

pub fn Catalog.add_project(edit self, name: Name, policy: Policy) {
  if @projects.has(name) { fail Refusal.project_exists(name) }
  if @projects.size() >= max_projects { fail Refusal.over_limit(max_projects, "projects") }
  @projects.insert(name, policy)
  @revision += 1
}
