// Keeps enough memory free to prune with, by refusing changes that would add too much weight.
import server/store
import ./catalog { Catalog }
import ./limits { own_memory, prunings_in_memory }
import ./names { PruningNumber }
import ./protocol { Command }
import ./prunings { Pruning }
import ./refusal { Refusal }
import ./state { State }
import ./weights

// Collecting a pruning takes up to this many times its weight, while the change is being saved.
const work_per_weight = 5

pub data Load {
  catalog: Int = 0,   // the weight of the projects, releases and deletion lists
  records: Int = 0,   // that of the marks, previews and prunings
  heaviest: Int = 0,  // that of the heaviest release, pending pruning or deletion list
}

// There has to be room to collect the heaviest thing that's stored, and also the heaviest pruning
// that the limits allow, which is a share of this very memory.
fn Load.memory_needed(self) -> Int {
  total = @catalog + @records
  for_heaviest = total + work_per_weight * @heaviest
  for_limit = (total * prunings_in_memory).ceil_div(prunings_in_memory - work_per_weight)
  max(for_heaviest, for_limit)
}

fn Load.plus(self, added: Load) -> Load {
  Load {
    catalog: @catalog + added.catalog,
    records: @records + added.records,
    heaviest: max(@heaviest, added.heaviest),
  }
}

fn Load.without_records(self) -> Load { Load { ..self, records: 0 } }

fn one_thing(weight: Int) -> Load { Load { catalog: weight, heaviest: weight } }

// A full server still has to be pruned, so marks, previews and prunings may use a tenth more.
fn ceiling_for_pruning(memory: Size) -> Int { memory + memory / 10 }

// Other marks and past prunings can use up that tenth, so they don't count against a record as
// small as this. It's enough for any one release.
const small_record = 1_000

// ## Weighing

// Goes through all that's stored.
fn weigh(state: State) -> Load {
  State { catalog, marks, prunings, .. } = state
  var load = Load { catalog: catalog.projects.size() * weights.project, records: marks.weight() }
  for row in catalog.releases.all() { load = load.plus(one_thing(catalog.weight(row.key()))) }

  var lists = Map<PruningNumber, Int>()
  for row in catalog.deletions.all() {
    lists.get_or_insert(row.value().pruning, 0) += weights.of_deletion(row.key())
  }

  for _, weight in lists { load = load.plus(one_thing(weight)) }
  for row in prunings.previews.all() { load.records += row.read(it => weights.of_set(it.releases)) }
  for row in prunings.confirmed.all() {
    load = load.plus(row.read(it => weigh_pruning(it, catalog)))
  }

  load
}

// A pruning's row is kept for good, so that PRUNING can show it.
fn weigh_pruning(pruning: Pruning, catalog: Catalog) -> Load {
  Load {
    records: weights.pruning + pruning.releases.sum(id => weights.of_mention(id)),
    heaviest: if pruning.stage is :pending { catalog.weigh_all(pruning.releases) } else { 0 },
  }
}

// Returns at least what the command has just added, or none for one that never adds to the load.
fn added_by(command: Command, maintainer: Str, state: State) -> Load? {
  match command {
    :add_project(_, _) => Load { catalog: weights.project }
    :publish(release) => one_thing(state.catalog.weight(release.id))
    :attach(id, files) => Load {
      catalog: weights.of_files(files.keys(), id),
      heaviest: state.catalog.weight(id),
    }
    :mark(_) | :adopt(_) | :preview => Load { records: weights.of_set(state.marks.of(maintainer)) }
    :confirm(number) =>
      state.prunings.confirmed.read(number, it => weigh_pruning(it, state.catalog))
    :set_policy(_, _) | :set_pinned(_, _) | :unmark(_) | :clear => none
    :restore(_) | :collect(_) | :done(_) => none
  }
}

// ## Refusing

// Weighing everything is too slow for each change. So this keeps an estimate that's never too low,
// by only ever adding to it, and weighs again when that says there's no room.
pub type Budget { estimate: store.Table<Int, Load, store.Unsaved> = store.Table() }

pub Budget is store.Tables

pub fn Budget.new() -> Budget { Budget {} }

// The estimate's table has just this row, and none until the first change after a start.
const only_row = 0

// Fails if there's no room for what the command has just added.
pub fn charge(edit state: State, maintainer: Str, command: Command, memory: Size) {
  claim identical(state, State { ..old state, budget: state.budget })

  // However full the server is, this never stands in the way of finishing a pruning.
  claim if command is :restore(_) | :collect(_) | :done(_) { succeeds }

  added = added_by(command, maintainer, state) else return
  load = match state.budget.estimate.get(only_row)?.plus(added) {
    some(estimate) if has_room(estimate, command, added, memory) => estimate
    else => weigh(state)
  }

  if not has_room(load, command, added, memory) {
    Log.line("no memory for a change: {advice(load)}")
    fail Refusal.unsaved
  }

  state.budget.estimate.put(only_row, load)
}

fn has_room(load: Load, command: Command, added: Load, memory: Size) -> Bool {
  if command.adds_to_catalog() { return load.memory_needed() <= memory }

  counted = if added.records <= small_record { load.without_records() } else { load }
  counted.memory_needed() <= ceiling_for_pruning(memory)
}

// The data may have been saved with more memory, or before there was a budget.
pub fn warn_if_too_full(state: State, memory: Size) {
  load = weigh(state)
  if load.without_records().memory_needed() > ceiling_for_pruning(memory) {
    Log.line(
      "WARNING: the catalog is too full for this memory, and can't be pruned: {advice(load)}"
    )
  }
}

fn advice(load: Load) -> LogLine {
  "it needs STET_MEMORY={(own_memory + load.memory_needed()).ceil_div(1 << 20)}M or more"
}
