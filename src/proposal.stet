// Chooses releases to free a target amount of space. This only proposes: `Marks.adopt` checks the
// answer against the policies, the limits and the target before anything is marked.
import time
import ./catalog { Catalog }
import ./limits { Limits }
import ./names { ReleaseId }
import ./refusal { Refusal }
import ./scope { Scope }
import ./space { Trial }
import ./weights { Bulk }

// What a maintainer asks of a proposal.
pub data Aim { goal: Goal, scope: Scope = Scope {}, order: Order = :oldest }

pub type Goal = bytes(Int) | all
pub type Order = oldest | largest

// The releases to add to those that were `marked`, while the catalog is at this revision.
pub data Proposal {
  releases: List<ReleaseId>,
  finding: Finding,
  marked: Set<ReleaseId>,
  revision: Int,
}

pub type Finding =
  | enough(target: Int)      // With the marks, the releases free at least that many bytes.
  | all_that_fit(left: Int)  // They're all the candidates, but for that many that didn't fit.
  | over_limit(Refusal)      // There are none, since no choice met the target within the limits.

// Fails only if an option names no project, a mark has become protected, or taking every candidate
// wouldn't be enough. A passed limit is left for `Marks.adopt` to report, since only that can tell
// whether the proposal has gone stale, which is reported first.
pub fn propose(
  catalog: Catalog,
  marked: Set<ReleaseId>,
  aim: Aim,
  today: time.Date,
  limits: Limits,
) -> Proposal {
  claim if succeeds {
    every id in result.releases { is_candidate(id, catalog, marked, aim.scope, today) }
  }

  Aim { goal, scope, order } = aim
  scope.check_entries(catalog)
  catalog.check_removable(marked.keys(), today)

  candidates = candidates_oldest_first(catalog, marked, scope, today)
  Choice { releases, finding } = match (goal, order) {
    (:all, _) => choose_all(catalog, marked, candidates, order, limits)
    (:bytes(target), :oldest) => choose_oldest(catalog, marked, candidates, target, limits)
    (:bytes(target), :largest) => choose_largest(catalog, marked, candidates, target, limits)
  } catch Shortfall { most } {
    fail Refusal.out_of_reach(most, scope.is_narrowed())
  }

  Proposal { releases, finding, marked, revision: catalog.revision }
}

spec fn is_candidate(
  id: ReleaseId,
  catalog: Catalog,
  marked: Set<ReleaseId>,
  scope: Scope,
  today: time.Date,
) -> Bool {
  catalog.may_go(id, today)
    and not marked.has(id)
    and catalog.releases.row(id) is some(release)
    and not scope.leaves_out(id.project, release.date)
}

type Choice { releases: List<ReleaseId> = [], finding: Finding }

fn choose_all(
  catalog: Catalog,
  marked: Set<ReleaseId>,
  candidates: [ReleaseId],
  order: Order,
  limits: Limits,
) -> Choice {
  releases = those_that_fit(catalog, marked, candidates, order, limits)
  left = candidates.size - releases.size
  Choice { releases, finding: :all_that_fit(left) }
}

// Falls back on the largest if the oldest would pass the limits.
fn choose_oldest(
  catalog: Catalog,
  marked: Set<ReleaseId>,
  candidates: [ReleaseId],
  target: Int,
  limits: Limits,
) -> Choice {
  oldest = take_enough(catalog, marked, candidates, target)
  refusal = limits.why_not_one_pruning(catalog.bulk(marked.keys() + oldest))
    else return Choice { releases: oldest, finding: :enough(target) }

  largest_that_fit(catalog, marked, candidates, target, limits)
    else Choice { finding: :over_limit(refusal) }
}

fn choose_largest(
  catalog: Catalog,
  marked: Set<ReleaseId>,
  candidates: [ReleaseId],
  target: Int,
  limits: Limits,
) -> Choice {
  if largest_that_fit(catalog, marked, candidates, target, limits) is some(choice) { return choice }

  everything = marked.keys() + candidates
  most = space.measure(catalog, Set.of(everything)).freed.bytes
  if most < target { fail Shortfall { most: Int(most) } }

  refusal = limits.why_not_one_pruning(catalog.bulk(everything))
    else panic("if all the candidates fit and are enough, the largest are enough")
  Choice { finding: :over_limit(refusal) }
}

// Returns none if the largest releases that fit the limits fall short of the target.
fn largest_that_fit(
  catalog: Catalog,
  marked: Set<ReleaseId>,
  candidates: [ReleaseId],
  target: Int,
  limits: Limits,
) -> Choice? {
  largest = those_that_fit(catalog, marked, candidates, :largest, limits)
  releases = take_enough(catalog, marked, largest, target) catch Shortfall(_) { return none }
  Choice { releases, finding: :enough(target) }
}

fn candidates_oldest_first(
  catalog: Catalog,
  marked: Set<ReleaseId>,
  scope: Scope,
  today: time.Date,
) -> List<ReleaseId> {
  claim if succeeds {
    every id: ReleaseId {
      result.has(id) == is_candidate(id, catalog, marked, scope, today)
    }
  }

  var candidates = catalog.removable_oldest_first(today)
  candidates.retain(id => not marked.has(id) and scope.admits(catalog, id))
  candidates
}

// Takes the candidates in this order, passing over each that wouldn't fit with the marks and those
// before it. The largest is the one that alone would add most to the space that the marks free.
// The candidates come oldest first, which settles ties.
fn those_that_fit(
  catalog: Catalog,
  marked: Set<ReleaseId>,
  candidates: [ReleaseId],
  order: Order,
  limits: Limits,
) -> List<ReleaseId> {
  claim if succeeds {
    every id in result { candidates.has(id) }
  }

  var ranking = List.filled_by(candidates.size, at => at)
  if order is :largest {
    footprints = space.footprints(catalog, candidates, gone: marked)
    ranking.sort_by_int(at => -footprints[at].own)
  }

  var fitting = List<ReleaseId>(), total = catalog.bulk(marked.keys())
  for at in ranking {
    id = candidates[at]

    // Weighing a release reads its paths, so that's left until its counts are known to fit.
    counted = total.plus(Bulk { releases: 1, files: catalog.release(id).file_count })
    if limits.why_not_one_pruning(counted) is not none { continue }
    weighed = counted.plus(Bulk { weight: catalog.weight(id) })
    if limits.why_not_one_pruning(weighed) is not none { continue }

    fitting.push(id)
    total = weighed
  }

  fitting
}

// The marks and all the candidates would free only this much.
type Shortfall { most: Int }

// Takes the candidates in order until the target is met, and then spares each one that the target
// can do without, the last taken first.
//
// Adding up each release's own bytes wouldn't do, since a file that several of them share is freed
// by none of them alone.
fn take_enough(
  catalog: Catalog,
  marked: Set<ReleaseId>,
  candidates: [ReleaseId],
  target: Int,
) -> List<ReleaseId> {
  claim if succeeds {
    every id in result { candidates.has(id) }
  }

  var trial = Trial()
  for id in marked { trial.remove(catalog, id) }

  var taken = 0
  while trial.freed < target {
    id = candidates.get(taken) else fail Shortfall { most: trial.freed }
    trial.remove(catalog, id)
    taken += 1
  }

  // Sparing a release never frees more, so one that's needed now is still needed at the end.
  var releases = List<ReleaseId>()
  for id in reverse candidates[..taken] {
    trial.put_back(catalog, id)
    if trial.freed >= target { continue }
    trial.remove(catalog, id)
    releases.push(id)
  }

  releases
}
