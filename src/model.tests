// Runs random requests on the console and on a slow, plain model of the mirror, and compares the
// replies. The model is written from SPEC.md and NOTES.md, and calls nothing of the program's.
import ./desk { Desk, grace }

// With so few of each, releases often share files and dates, and steps often meet.
type Project = Int where 0 <= it <= 1
type Id = Int where 0 <= it <= 5  // Three versions of each project.
type File = Int where 0 <= it <= 5
type Few = Int where 0 <= it <= 2
type Target = Int where 1 <= it <= 40

type Step =
  | publish(Id, day: Few, File, File)
  | policy(Project, newest: Few, days: Few)
  | pin(Id, Bool)
  | mark(Id)
  | unmark(Id)
  | propose(Target)
  | preview
  | confirm
  | prune(Id)  // Random steps would seldom get as far as a confirmation.
  | restore(back: Few)
  | collect(back: Few)
  | done(back: Few)
  | wait(days: Few)

fn name_of(id: Id) -> Text { "p{id / 3} v{id}" }

// Each set of files has a different total.
fn size_of(file: File) -> Int { 1 << file }

fn bytes_of(files: [File]) -> Int { files.sum(file => size_of(file)) }

// Days count from the first day of the test.
type Release {
  id: Id,
  day: Int,
  files: List<File>,
  is_pinned: Bool = false,
  retired_by: Int? = none,
}

type Shown { number: Int, marks: Set<Id>, is_stale: Bool = false }
type Batch { number: Int, due_day: Int, is_pending: Bool = true, list: List<File>? = none }

type Model {
  today: Int = 0,
  policies: List<(Int, Int)> = [(0, 0), (0, 0)],
  releases: List<Release> = [],
  marks: Set<Id> = Set(),
  previews: Int = 0,
  shown: Shown? = none,
  batches: List<Batch> = [],
}

fn Model.listed(self) -> List<Release> { @releases.filter(release => release.retired_by is none) }

fn Model.may_go(self, id: Id) -> Bool {
  listed = @listed()
  release = listed.first_where(each => each.id == id) else return false
  (newest, days) = @policies[id / 3]
  dates = listed.filter(each => each.id / 3 == id / 3).map(each => each.day).sorted()
  not release.is_pinned
    and not dates.last_items(newest).has(release.day)
    and @today - release.day >= days
}

fn files_in(releases: [Release]) -> List<File> {
  Set.of(releases.flat_map(release => release.files)).keys().sorted()
}

// What the listed releases take now, less what they'd take without these.
fn Model.freed(self, ids: Set<Id>) -> Int {
  bytes_of(files_in(@listed())) - bytes_of(files_in(@listed().filter(each => not ids.has(each.id))))
}

fn Model.note_change(edit self) {
  if edit @shown is some(shown) { shown.is_stale = true }
}

// Sends the request, and returns whether it was accepted, which has to be as the model says.
fn agree(edit desk: Desk, request: Str, is_allowed: Bool) -> Bool {
  expect desk.send(request).starts_with("ERR") == not is_allowed
  is_allowed
}

fn Model.run(edit self, edit desk: Desk, step: Step) {
  match step {
    :publish(id, day, first, second) => @publish(edit desk, id, day, Set.of([first, second]).keys())
    :policy(project, newest, days) => {
      desk.accept("POLICY p{project} {newest} {days}")
      if @policies[project] != (newest, days) { @note_change() }
      @policies[project] = (newest, days)
    }
    :pin(id, is_pinned) => {
      at = @releases.find_where(each => each.id == id and each.retired_by is none)
      _ = agree(
        edit desk,
        "{if is_pinned { "PIN" } else { "UNPIN" }} {name_of(id)}",
        at is not none,
      )
      if at is some(index) and @releases[index].is_pinned != is_pinned {
        @releases[index].is_pinned = is_pinned
        @note_change()
      }
    }
    :mark(id) => if agree(edit desk, "MARK {name_of(id)}", @may_go(id)) { @marks.add(id) }
    :unmark(id) => if agree(edit desk, "UNMARK {name_of(id)}", @marks.has(id)) {
      @marks.swap_remove(id)
    }
    :propose(target) => @propose(edit desk, target)
    :preview => {
      if agree(edit desk, "PREVIEW", not @marks.is_empty() and @marks.all(id => @may_go(id))) {
        @previews += 1
        @shown = Shown { number: @previews, marks: @marks }
      }
    }
    :confirm => @confirm(edit desk)
    :prune(id) => for part in [Step.mark(id), Step.preview, Step.confirm] { @run(edit desk, part) }
    :restore(back) => if back < @batches.size { @restore(edit desk, @batches.size - 1 - back) }
    :collect(back) => if back < @batches.size { @collect(edit desk, @batches.size - 1 - back) }
    :done(back) => if back < @batches.size {
      edit batch = @batches[@batches.size - 1 - back]
      if agree(edit desk, "DONE {batch.number}", batch.list is not none) { batch.list = none }
    }
    :wait(days) => {
      @today += days
      desk.now += 24h * days
    }
  }
}

fn Model.publish(edit self, edit desk: Desk, id: Id, day: Few, files: List<File>) {
  lines = files.map(file => "{size_of(file)} f{file}").join(";")
  date = ["2027-02-27", "2027-02-28", "2027-03-01"][day]
  is_allowed = not @releases.any(each => each.id == id)
    and not @batches.any(batch => batch.list is some(list) and list.any(file => files.has(file)))
  if agree(edit desk, "PUBLISH {name_of(id)} {date};{lines}", is_allowed) {
    @releases.push(Release { id, day: day - 2, files })
    @note_change()
  }
}

// The model doesn't choose. It checks that the choice is allowed, is enough, and has none to spare.
fn Model.propose(edit self, edit desk: Desk, target: Int) {
  removable = Set.of(@listed().map(each => each.id)).filter(id => @may_go(id))
  if not removable.has_all(@marks) or @freed(removable) < target {
    _ = agree(edit desk, "PROPOSE {target}", false)
    return
  }

  rows = desk.rows("PROPOSE {target}")
  proposed = removable.filter(id => rows.any(row => row.starts_with(name_of(id))))
  expect proposed.size == rows.size and not proposed.has_any(@marks)
  @marks.add_all(proposed)
  expect @freed(@marks) >= target
  for id in proposed { expect @freed(@marks.filter(other => other != id)) < target }
}

fn Model.confirm(edit self, edit desk: Desk) {
  is_current = @shown is some(shown) and not shown.is_stale and shown.marks == @marks
  if not agree(edit desk, "CONFIRM {@previews}", is_current) { return }

  for edit release in @releases {
    if @marks.has(release.id) { release.retired_by = @previews }
  }

  @batches.push(Batch { number: @previews, due_day: @today + grace.seconds() / 86_400 })
  @marks.clear()
  @note_change()
}

fn Model.restore(edit self, edit desk: Desk, at: Int) {
  number = @batches[at].number
  if not agree(edit desk, "RESTORE {number}", @batches[at].is_pending) { return }

  for edit release in @releases {
    if release.retired_by == number { release.retired_by = none }
  }

  @batches[at].is_pending = false
  @note_change()
}

fn Model.collect(edit self, edit desk: Desk, at: Int) {
  number = @batches[at].number
  if @batches[at].is_pending and @today >= @batches[at].due_day {
    before = files_in(@releases)
    @releases.retain(release => release.retired_by != number)
    after = files_in(@releases)
    @batches[at].list = before.filter(file => not after.has(file))
    @batches[at].is_pending = false
    @note_change()
  }

  list = @batches[at].list else {
    _ = agree(edit desk, "COLLECT {number}", false)
    return
  }

  rows = list.map(file => "* f{file}\n").join("")
  expect desk.send("COLLECT {number}") == "{rows}OK files={list.size} freed={bytes_of(list)}"
  expect not files_in(@releases).any(file => list.has(file))
}

fn Model.compare_listings(self, edit desk: Desk) {
  marked = @releases.filter(release => @marks.has(release.id))
  freed = @freed(@marks)
  expect desk.send("MARKS").ends_with(" freed={freed} shared={bytes_of(files_in(marked)) - freed}")

  rows = desk.rows("RELEASES p0") + desk.rows("RELEASES p1")
  expect rows.size == @listed().size
  for release in @listed() {
    row = rows.first_where(each => each.starts_with("v{release.id} ")) else panic("it's not listed")
    expect row.contains(" removable ") == @may_go(release.id)
    expect row.contains(" own={@freed(Set.of([release.id]))} ")
  }
}

test "the console agrees with a plain model" (releases: [(Few, File, File); 5], steps: List<Step>) {
  var desk = Desk(["PROJECT p0 0 0", "PROJECT p1 0 0"]), model = Model {}
  for id in 0..5 {
    (day, first, second) = releases[id]
    model.run(edit desk, :publish(id, day, first, second))
  }

  // Whatever the steps have left pending is collected in the end.
  ending: List<Step> = [:wait(2), :collect(2), :collect(1), :collect(0)]
  for step in steps + ending {
    model.run(edit desk, step)
    model.compare_listings(edit desk)
  }
}

// Random steps seldom ask for exactly what some releases free, which is where a slip would show.
test "a proposal is right for every target" (releases: [(Few, File, File); 6], newest: Few) {
  var desk = Desk(["PROJECT p0 0 0", "PROJECT p1 0 0"]), model = Model {}
  model.run(edit desk, :policy(0, newest, 0))
  for id, (day, first, second) in releases {
    model.run(edit desk, :publish(id, day, first, second))
  }

  for target in 1..=64 {
    model.propose(edit desk, target)
    desk.accept("CLEAR")
    model.marks.clear()
  }
}
