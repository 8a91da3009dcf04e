// A pruning removes some releases from the mirror. It begins as a preview, and keeps its number.
import time
import server/store
import ./catalog { Catalog, Retirement, with_retirement }
import ./limits { Limits }
import ./names { FilePath, PruningNumber, ReleaseId }
import ./refusal { Refusal }

// What a maintainer was shown, and the revision of the catalog that it was true of.
pub data Preview { number: PruningNumber, revision: Int, releases: Set<ReleaseId> }

pub type Stage =
  | pending    // Its releases are retired, and keep their files.
  | restored   // It was called off, and its releases were listed again.
  | collected  // Its releases are gone, and it has a deletion list.
  | done       // The files on that list have been deleted.

pub table Stage.is_finished(self) -> Bool {
  :pending or :collected => false
  :restored or :done     => true
}

pub data Pruning {
  maintainer: Text,  // who confirmed it
  releases: List<ReleaseId>,
  due: Moment,  // when its grace period ends
  stage: Stage = :pending,
}

pub type Prunings {
  last_number: Int = 0,
  pub readonly previews: store.Table<Text, Preview> = store.Table(),  // each maintainer's latest
  pub readonly confirmed: store.Table<PruningNumber, Pruning> = store.Table(),
}

pub Prunings is store.Tables

pub fn Prunings.new() -> Prunings { Prunings {} }

pub spec fn Prunings.stage(self, number: PruningNumber) -> Stage? { @confirmed.row(number)?.stage }

// A pending pruning names just the releases that it has retired, and they share its due time. A
// deletion list belongs to a pruning that's been collected.
pub spec fn Prunings.agree_with(self, catalog: Catalog) -> Bool {
  retired_are_named = every id: ReleaseId {
    if catalog.retirement(id) is some(retirement) {
      @confirmed.row(retirement.pruning) is some(pruning)
        and pruning.stage is :pending
        and pruning.due == retirement.due
        and pruning.releases.has(id)
    }
  }

  named_are_retired = every number: PruningNumber {
    if @confirmed.row(number) is some(pruning) and pruning.stage is :pending {
      pruning.releases.all_distinct(id => id)
        and every id in pruning.releases { catalog.is_retired_by(id, number) }
    }
  }

  lists_are_collected = every path: FilePath {
    if catalog.deletions.row(path) is some(deletion) { @stage(deletion.pruning) == :collected }
  }

  retired_are_named and named_are_retired and lists_are_collected
}

pub fn Prunings.get(self, number: PruningNumber) -> Pruning {
  @confirmed.get(number) else fail Refusal.no_pruning(number)
}

// ## Previews

// Whether a preview has had this number.
pub spec fn Prunings.has_given(self, number: PruningNumber) -> Bool { Int(number) <= @last_number }

// Records a preview in place of the maintainer's last one, and returns it.
pub fn Prunings.preview(
  edit self,
  catalog: Catalog,
  maintainer: Str,
  marked: Set<ReleaseId>,
  today: time.Date,
  limits: Limits,
) -> Preview {
  claim identical(@confirmed, old @confirmed)
  claim every who: Text {
    who == maintainer or identical(@previews.row(who), (old @previews).row(who))
  }

  claim if succeeds { identical(@previews.row(maintainer), some(result)) }
  claim if succeeds {
    result.revision == catalog.revision and identical(result.releases, marked)
  }

  claim if succeeds {
    @has_given(result.number) and not (old self).has_given(result.number)
  }

  if marked.is_empty() { fail Refusal.nothing_marked }
  catalog.check_removable(marked.keys(), today)
  limits.check_one_pruning(catalog.bulk(marked.keys()))

  @last_number += 1
  number = PruningNumber(@last_number)
  preview = Preview { number, revision: catalog.revision, releases: marked }
  @previews.put(maintainer, preview)
  preview
}

// Retires the releases of the maintainer's latest preview, if nothing has changed since.
pub fn Prunings.confirm(
  edit self,
  edit catalog: Catalog,
  maintainer: Str,
  marked: Set<ReleaseId>,
  retirement: Retirement,
  today: time.Date,
) {
  // A current preview is never refused, unless a policy or an earlier confirmation rules it out.
  claim if (old @previews).row(maintainer) is some(shown)
      and shown.number == retirement.pruning
      and shown.revision == old catalog.revision
      and shown.releases == marked {
    succeeds
      == ((old self).stage(shown.number) is none
        and every id in marked { (old catalog).may_go(id, today) })
  }

  // The preview has to be of this very catalog, and just its releases are retired.
  claim if succeeds {
    (old @previews).row(maintainer) is some(shown)
      and shown.number == retirement.pruning
      and shown.revision == old catalog.revision
      and every id: ReleaseId {
        catalog.lists(id) == ((old catalog).lists(id) and not shown.releases.has(id))
      }
  }

  claim every who: Text {
    @previews.row(who) is none or identical(@previews.row(who), (old @previews).row(who))
  }

  claim if succeeds and (old self).agree_with(old catalog) { @agree_with(catalog) }
  claim if succeeds { catalog.follows(old catalog) }

  Retirement { pruning: number, due } = retirement
  if @confirmed.has(number) { fail Refusal.already_confirmed(number) }

  preview = @previews.get(maintainer) else fail Refusal.not_latest_preview(number)
  if preview.number != number { fail Refusal.not_latest_preview(number) }
  if preview.revision != catalog.revision { fail Refusal.catalog_changed }
  if preview.releases != marked { fail Refusal.marks_changed }

  releases = preview.releases.keys().sorted()
  catalog.retire(releases, retirement, today)
  @previews.remove(maintainer)
  @confirmed.insert(number, Pruning { maintainer, releases, due })
}

// ## After the confirmation

pub fn Prunings.restore(edit self, edit catalog: Catalog, number: PruningNumber) {
  // A pruning can be called off until it's collected. That lists again what it retired, just as it
  // was, and touches no other release.
  claim if (old self).agree_with(old catalog) { succeeds == ((old self).stage(number) == :pending) }
  claim if succeeds and (old self).agree_with(old catalog) {
    every id: ReleaseId {
      was = (old catalog).releases.row(id)
      is_its_own = (old catalog).is_retired_by(id, number)
      catalog.releases.row(id) == if is_its_own { with_retirement(was, none) } else { was }
    }
  }

  claim if succeeds and (old self).agree_with(old catalog) { @agree_with(catalog) }
  claim if succeeds { catalog.follows(old catalog) }

  pruning = @get(number)
  if pruning.stage is not :pending { fail Refusal.wrong_stage(number, pruning.stage) }

  catalog.restore(pruning.releases)
  @confirmed.put(number, Pruning { ..pruning, stage: :restored })
}

// Whether the pruning has its list already, or is pending, due and not blocked by a policy.
pub spec fn Prunings.can_collect(
  self,
  catalog: Catalog,
  number: PruningNumber,
  now: Moment,
) -> Bool {
  pruning = @confirmed.row(number) else return false
  match pruning.stage {
    :pending => pruning.due <= now
      and every id in pruning.releases { catalog.may_go_if_restored(id, time.date(now)) }
    :collected => true
    :restored | :done => false
  }
}

// Makes the pruning's deletion list, unless it has one already.
pub fn Prunings.collect(edit self, edit catalog: Catalog, number: PruningNumber, now: Moment) {
  // Nothing is removed for a pruning that was called off, or is still in its grace period.
  claim identical(catalog, old catalog)
    or ((old @confirmed).row(number) is some(was) and was.stage is :pending and was.due <= now)

  // Once it's due, it's refused only while it's blocked.
  claim if (old self).agree_with(old catalog) {
    succeeds == (old self).can_collect(old catalog, number, now)
  }

  // Their policies still let them go, and their projects list enough newer ones.
  claim if succeeds and (old self).agree_with(old catalog) {
    every id: ReleaseId {
      if (old catalog).is_retired_by(id, number) {
        (old catalog).may_go_if_restored(id, time.date(now)) and (old catalog).has_enough_newer(id)
      }
    }
  }

  // It removes the releases that this same pruning retired, and no others.
  claim if succeeds and (old self).agree_with(old catalog) {
    every id: ReleaseId {
      is_its_own = (old catalog).is_retired_by(id, number)
      catalog.releases.row(id) == if is_its_own { none } else { (old catalog).releases.row(id) }
    }
  }

  claim if succeeds and (old self).agree_with(old catalog) { @agree_with(catalog) }
  claim if succeeds { catalog.follows(old catalog) }

  pruning = @get(number)
  if pruning.stage is :collected { return }
  if pruning.stage is not :pending { fail Refusal.wrong_stage(number, pruning.stage) }
  if now < pruning.due { fail Refusal.too_early(pruning.due) }
  catalog.check_not_blocked(pruning.releases, time.date(now))

  catalog.remove(pruning.releases, number)
  @confirmed.put(number, Pruning { ..pruning, stage: :collected })
}

// After this the list is never shown again, since its paths may come to name new files.
pub fn Prunings.finish(edit self, edit catalog: Catalog, number: PruningNumber) {
  claim succeeds == ((old self).stage(number) == :collected)
  claim if succeeds and (old self).agree_with(old catalog) { @agree_with(catalog) }
  claim if succeeds { catalog.follows(old catalog) }

  pruning = @get(number)
  if pruning.stage is not :collected { fail Refusal.wrong_stage(number, pruning.stage) }

  catalog.drop_deletion_list(number)
  @confirmed.put(number, Pruning { ..pruning, stage: :done })
}
