// Runs random requests on the console and on a slow, plain model of the mirror, and compares the
// replies. The model is written from SPEC.md and NOTES.md, and calls nothing of the program's.
import random
import ./desk { Desk, grace }
import ./limits { Limits }

// With so few of each, releases often share files and dates, and steps often meet.
type Project = Int where 0 <= it <= 1
type Id = Int where 0 <= it <= 5  // Three versions of each project.
type File = Int where 0 <= it <= 5
type Few = Int where 0 <= it <= 2
type Days = Int where 0 <= it <= 5  // A release is two to four days old when it's first due.
type Target = Int where 1 <= it <= 40
type Who = ann | bo

// PROPOSE's options.
type Projects = p0 | p1 | both | prefix
type Order = oldest | largest

type Options {
  only: Projects? = none,
  except: Projects? = none,
  before: Few? = none,
  order: Order? = none,
}

table Projects.list(self) -> Str {
  :p0     => "p0"
  :p1     => "p1*"
  :both   => "p1,p0"
  :prefix => "p*"
}

fn Projects.has(self, project: Int) -> Bool { self is :both | :prefix or Int(self) == project }

fn Options.is_narrowed(self) -> Bool {
  @only is not none or @except is not none or @before is not none
}

fn Options.words(self) -> Text {
  var words = ""
  if @before is some(day) { words.add(" before={date_of(day - 2)}") }
  if @only is some(projects) { words.add(" only={projects.list()}") }
  if @order is some(order) { words.add(" order={order.name}") }
  if @except is some(projects) { words.add(" except={projects.list()}") }
  words
}

fn Options.leave_out(self, release: Release) -> Bool {
  (@only is some(named) and not named.has(release.id / 3))
    or (@except is some(spared) and spared.has(release.id / 3))
    or (@before is some(day) and release.day >= day - 2)
}

type Step =
  | publish(Id, day: Few, File, File)
  | attach(Id, File, File)
  | policy(Project, newest: Few, Days)
  | pin(Id, Bool)
  | mark(Id)
  | unmark(Id)
  | clear
  | propose(Target)
  | aim(Target, Options)
  | propose_all(Options)
  | preview
  | confirm                 // the maintainer's own latest number
  | confirm_any(back: Few)  // a recent number, whoever was given it
  | plan(Id)                // Random steps would seldom get as far as a preview,
  | prune(Id)               // or a confirmation.
  | restore(back: Few)
  | collect(back: Few)
  | done(back: Few)
  | wait(days: Few)

fn name_of(id: Id) -> Text { "p{id / 3} v{id}" }

fn date_of(day: Int) -> Text { ["2027-02-27", "2027-02-28", "2027-03-01"][day + 2] }

// Each set of files has a different total.
fn size_of(file: File) -> Int { 1 << file }

fn bytes_of(files: [File]) -> Int { files.sum(file => size_of(file)) }

// Days count from the first day of the test.
type Release {
  id: Id,
  day: Int,
  files: List<File>,
  is_pinned: Bool = false,
  retired_by: Int? = none,
}

type Shown { number: Int, marks: Set<Id>, is_stale: Bool = false }
type Maintainer { marks: Set<Id> = Set(), shown: Shown? = none }

type Batch {
  number: Int,
  by: Who,
  ids: List<Id>,
  due_day: Int,
  stage: Text = "pending",
  list: List<File>? = none,
}

type Model {
  today: Int = 0,
  policies: List<(Int, Int)> = [(0, 0), (0, 0)],
  releases: List<Release> = [],
  maintainers: List<Maintainer> = [Maintainer {}, Maintainer {}],
  acting: Int = 0,  // which of them is at the desk
  previews: Int = 0,
  batches: List<Batch> = [],
  limits: Limits = Limits {},
}

fn Model.seat(edit self, edit desk: Desk, who: Who) {
  @acting = Int(who)
  desk.maintainer = who.name
}

fn Model.marks(self) -> Set<Id> { @maintainers[@acting].marks }

fn Model.listed(self) -> List<Release> { @releases.filter(release => release.retired_by is none) }

fn Model.may_go(self, id: Id) -> Bool { @standing(id) == "removable" }

fn Model.standing(self, id: Id) -> Text {
  listed = @listed()
  release = listed.first_where(each => each.id == id) else return "not listed"
  (newest, days) = @policies[id / 3]
  dates = listed.filter(each => each.id / 3 == id / 3).map(each => each.day).sorted()
  if release.is_pinned { return "pinned" }
  if dates.last_items(newest).has(release.day) { return "newest" }
  if @today - release.day < days { "recent" } else { "removable" }
}

fn files_in(releases: [Release]) -> List<File> {
  Set.of(releases.flat_map(release => release.files)).keys().sorted()
}

// What the listed releases take now, less what they'd take without these.
fn Model.freed(self, ids: Set<Id>) -> Int {
  bytes_of(files_in(@listed())) - bytes_of(files_in(@listed().filter(each => not ids.has(each.id))))
}

fn Model.totals(self, ids: Set<Id>) -> Text {
  used = files_in(@releases.filter(each => ids.has(each.id)))
  kept = files_in(@listed().filter(each => not ids.has(each.id)))
  files = used.count(file => not kept.has(file))
  "releases={ids.size} files={files} freed={@freed(ids)} shared={bytes_of(used) - @freed(ids)}"
}

// A row for each of these releases, in order.
fn Model.rows(self, ids: Set<Id>, ending: fn(Id) -> Text) -> Text {
  @releases
    .filter(each => ids.has(each.id))
    .sorted_by(each => each.id)
    .map(each => "* {name_of(each.id)} {date_of(each.day)}{ending(each.id)}\n")
    .join("")
}

fn Model.note_change(edit self) {
  for edit maintainer in @maintainers {
    if edit maintainer.shown is some(shown) { shown.is_stale = true }
  }
}

// Sends the request, and returns whether it was accepted, which has to be as the model says.
fn agree(edit desk: Desk, request: Str, is_allowed: Bool) -> Bool {
  expect desk.send(request).starts_with("ERR") == not is_allowed
  is_allowed
}

fn Model.run(edit self, edit desk: Desk, step: Step) {
  match step {
    :publish(id, day, first, second) => @publish(edit desk, id, day, Set.of([first, second]).keys())
    :attach(id, first, second) => @attach(edit desk, id, Set.of([first, second]).keys())
    :policy(project, newest, days) => {
      if @policies[project] != (newest, days) { @note_change() }
      @policies[project] = (newest, days)
      blocked = @batches.filter(batch => @blockers(batch).any(((id, _)) => id / 3 == project))
      expect desk.rows("POLICY p{project} {newest} {days}")
        == blocked.map(batch => batch.number).sorted().map(number => "blocked pruning={number}")
    }
    :pin(id, is_pinned) => {
      at = @releases.find_where(each => each.id == id and each.retired_by is none)
      _ = agree(
        edit desk,
        "{if is_pinned { "PIN" } else { "UNPIN" }} {name_of(id)}",
        at is not none,
      )
      if at is some(index) and @releases[index].is_pinned != is_pinned {
        @releases[index].is_pinned = is_pinned
        @note_change()
      }
    }
    :mark(id) => {
      is_allowed = @may_go(id) and (@marks().has(id) or @has_room_for([id]))
      if agree(edit desk, "MARK {name_of(id)}", is_allowed) { @maintainers[@acting].marks.add(id) }
    }
    :unmark(id) => if agree(edit desk, "UNMARK {name_of(id)}", @marks().has(id)) {
      @maintainers[@acting].marks.swap_remove(id)
    }
    :clear => {
      desk.accept("CLEAR")
      @maintainers[@acting].marks.clear()
    }
    :propose(target) => @propose(edit desk, target)
    :aim(target, options) => @propose(edit desk, target, options)
    :propose_all(options) => @propose_all(edit desk, options)
    :preview => @preview(edit desk)
    :confirm => @confirm(edit desk, @maintainers[@acting].shown?.number else 0)
    :confirm_any(back) => @confirm(edit desk, max(@previews - back, 0))
    :plan(id) => for part in [Step.mark(id), Step.preview] { @run(edit desk, part) }
    :prune(id) => for part in [Step.plan(id), Step.confirm] { @run(edit desk, part) }
    :restore(back) => if back < @batches.size { @restore(edit desk, @batches.size - 1 - back) }
    :collect(back) => if back < @batches.size { @collect(edit desk, @batches.size - 1 - back) }
    :done(back) => if back < @batches.size {
      edit batch = @batches[@batches.size - 1 - back]
      if agree(edit desk, "DONE {batch.number}", batch.list is not none) {
        batch.list = none
        batch.stage = "done"
      }
    }
    :wait(days) => {
      @today += days
      desk.now += 24h * days
    }
  }
}

fn lines_of(files: [File]) -> Text { files.map(file => "{size_of(file)} f{file}").join(";") }

fn Model.is_deleting_any(self, files: [File]) -> Bool {
  @batches.any(batch => batch.list is some(list) and list.any(file => files.has(file)))
}

fn Model.publish(edit self, edit desk: Desk, id: Id, day: Few, files: List<File>) {
  is_allowed = not @releases.any(each => each.id == id) and not @is_deleting_any(files)
  if agree(edit desk, "PUBLISH {name_of(id)} {date_of(day - 2)};{lines_of(files)}", is_allowed) {
    @releases.push(Release { id, day: day - 2, files })
    @note_change()
  }
}

fn Model.attach(edit self, edit desk: Desk, id: Id, files: List<File>) {
  reply = desk.send("ATTACH {name_of(id)};{lines_of(files)}")
  at = @releases.find_where(each => each.id == id) else {
    expect reply.starts_with("ERR missing ")
    return
  }

  if @releases[at].retired_by is not none {
    expect reply.starts_with("ERR retired ")
  } else if @is_deleting_any(files) {
    expect reply.starts_with("ERR conflict ")
  } else {
    added = files.filter(file => not @releases[at].files.has(file))
    @releases[at].files.extend(added)
    expect reply == "OK added={added.size} files={@releases[at].files.size}"
    if not added.is_empty() { @note_change() }
  }
}

fn Model.marks_with(self, ids: [Id]) -> Set<Id> { @marks().union(Set.of(ids)) }

fn Model.count_files(self, ids: Set<Id>) -> Int {
  @releases.filter(each => ids.has(each.id)).sum(each => each.files.size)
}

fn Model.has_room_for(self, ids: [Id]) -> Bool {
  marked = @releases.filter(each => @marks_with(ids).has(each.id))
  marked.size <= @limits.releases
    and @count_files(@marks_with(ids)) <= @limits.files
    and (marked.size <= 1 or marked.sum(each => each.weight()) <= @limits.memory / 24)
}

// A path, a project and a version each have two bytes here.
fn Release.weight(self) -> Int { 4_500 + @files.size * (180 + 6 * 6) }

fn Model.choose(self, order: [Id], target: Int, heeds_limits: Bool) -> List<Id> {
  var taken = List<Id>()
  for id in order {
    is_passed_over = heeds_limits and not @has_room_for(taken + [id])
    if @freed(@marks_with(taken)) < target and not is_passed_over { taken.push(id) }
  }

  for id in taken.reversed() {
    others = taken.filter(other => other != id)
    if @freed(@marks_with(others)) >= target { taken = others }
  }

  taken
}

// Returns them oldest first.
fn Model.candidates(self, options: Options) -> List<Id> {
  @listed()
    .filter(each => not options.leave_out(each))
    .sorted_by(each => (each.day, each.id))
    .map(each => each.id)
    .filter(id => @may_go(id) and not @marks().has(id))
}

fn Model.largest_first(self, candidates: [Id]) -> List<Id> {
  candidates.sorted_by(id => -@freed(@marks_with([id])))
}

// The reply to a PROPOSE whose target the policies and options allow.
fn Model.proposal_reply(self, target: Int, options: Options) -> Text {
  oldest_first = @candidates(options)

  // `first` is the choice whose limit a refusal names.
  is_largest = options.order == :largest
  first = if is_largest { copy oldest_first } else { @choose(oldest_first, target, false) }
  second = @choose(@largest_first(oldest_first), target, true)
  chosen = if is_largest or not @has_room_for(first) { second } else { first }
  if @freed(@marks_with(chosen)) >= target {
    "{@rows(Set.of(chosen), _ => "")}OK {@totals(@marks_with(chosen))}"
  } else if @marks_with(first).size > @limits.releases {
    "ERR limit there can be at most {@limits.releases} marks"
  } else if @count_files(@marks_with(first)) > @limits.files {
    "ERR limit there can be at most {@limits.files} files in the marked releases"
  } else {
    "ERR limit there can be at most {@limits.memory / 24} bytes of weight in the marked releases"
  }
}

// Returns whether a mark has become protected, in which case the reply has to name one.
fn Model.refuses_marks(self, reply: Str) -> Bool {
  protected = @marks().difference(@removable())
  if protected.is_empty() { return false }
  expect protected.any(id => reply == "ERR protected {name_of(id)} is kept as {@standing(id)}")
  true
}

fn Model.propose_all(edit self, edit desk: Desk, options: Options) {
  reply = desk.send("PROPOSE all{options.words()}")
  if @refuses_marks(reply) { return }

  candidates = @candidates(options)
  var taken = Set<Id>(), left = 0
  for id in if options.order == :largest { @largest_first(candidates) } else { candidates } {
    if @has_room_for([id]) {
      @maintainers[@acting].marks.add(id)
      taken.add(id)
    } else {
      left += 1
    }
  }

  expect reply == "{@rows(taken, _ => "")}OK {@totals(@marks())} left={left}"
}

fn Model.propose(edit self, edit desk: Desk, target: Int, options: Options = Options {}) {
  reply = desk.send("PROPOSE {target}{options.words()}")
  if @refuses_marks(reply) { return }

  candidates = Set.of(@candidates(options))
  most = @freed(@marks().union(candidates))
  if most < target {
    rules = if options.is_narrowed() { "policies and options" } else { "policies" }
    expect reply == "ERR unreachable the {rules} allow at most {most} to be freed"
    return
  }

  // However it's chosen, a proposal isn't refused where one more release would do.
  if @marks()
      .union(candidates)
      .any(id => @has_room_for([id]) and @freed(@marks_with([id])) >= target) {
    expect not reply.starts_with("ERR")
  }

  expect reply == @proposal_reply(target, options)
  if reply.starts_with("ERR") {
    expect desk.send("MARKS").ends_with(@totals(@marks()))
    return
  }

  // It's also allowed, is enough, and has none to spare.
  rows = reply.lines().filter(line => line.starts_with("* "))
  proposed = candidates.filter(id => rows.any(row => row.starts_with("* {name_of(id)}")))
  expect proposed.size == rows.size and not proposed.has_any(@marks())
  expect proposed.is_empty() or @has_room_for(proposed.keys())
  @maintainers[@acting].marks.add_all(proposed)
  expect @freed(@marks()) >= target
  for id in proposed {
    expect @freed(@marks().filter(other => other != id)) < target
  }
}

fn Model.preview(edit self, edit desk: Desk) {
  marks = @marks()
  if marks.is_empty() or not marks.all(id => @may_go(id)) or not @has_room_for([]) {
    _ = agree(edit desk, "PREVIEW", false)
    return
  }

  @previews += 1
  expect desk.send("PREVIEW") == "{@rows(marks, _ => "")}OK preview={@previews} {@totals(marks)}"
  @maintainers[@acting].shown = Shown { number: @previews, marks }
}

fn Model.confirm(edit self, edit desk: Desk, number: Int) {
  marks = @marks()
  is_current = @maintainers[@acting].shown is some(shown)
    and shown.number == number
    and not shown.is_stale
    and shown.marks == marks
  if not agree(edit desk, "CONFIRM {number}", is_current) { return }

  expect @has_room_for([])  // No pruning is too large to collect.
  for edit release in @releases {
    if marks.has(release.id) { release.retired_by = number }
  }

  for edit maintainer in @maintainers { maintainer.marks = maintainer.marks.difference(marks) }
  due_day = @today + grace.seconds() / 86_400
  @batches.push(Batch { number, by: Who.all[@acting], ids: marks.keys().sorted(), due_day })
  @note_change()
}

fn Model.restore(edit self, edit desk: Desk, at: Int) {
  number = @batches[at].number
  if not agree(edit desk, "RESTORE {number}", @batches[at].stage == "pending") { return }

  @list_again(number)
  @batches[at].stage = "restored"
  @note_change()
}

fn Model.list_again(edit self, number: Int) {
  for edit release in @releases {
    if release.retired_by == number { release.retired_by = none }
  }
}

// The releases that a policy would protect if this pruning alone were restored, and why.
fn Model.blockers(self, batch: Batch) -> List<(Id, Text)> {
  if batch.stage != "pending" { return [] }

  var restored = copy self
  restored.list_again(batch.number)
  batch.ids.filter(id => not restored.may_go(id)).map(id => (id, restored.standing(id)))
}

fn Model.collect(edit self, edit desk: Desk, at: Int) {
  number = @batches[at].number
  if @batches[at].stage == "pending" {
    if @today < @batches[at].due_day {
      expect desk.send("COLLECT {number}").starts_with("ERR early ")
      return
    }

    blockers = @blockers(@batches[at])
    if not blockers.is_empty() {
      reply = desk.send("COLLECT {number}")
      expect blockers.any(((id, why)) => reply == "ERR protected {name_of(id)} is kept as {why}")
      return
    }

    before = files_in(@releases)
    @releases.retain(release => release.retired_by != number)
    after = files_in(@releases)
    @batches[at].list = before.filter(file => not after.has(file))
    @batches[at].stage = "collected"
    @note_change()
  }

  list = @batches[at].list else {
    _ = agree(edit desk, "COLLECT {number}", false)
    return
  }

  rows = list.map(file => "* f{file}\n").join("")
  expect desk.send("COLLECT {number}") == "{rows}OK files={list.size} freed={bytes_of(list)}"
  expect not files_in(@releases).any(file => list.has(file))
}

fn Model.removable(self) -> Set<Id> {
  Set.of(@listed().map(each => each.id)).filter(id => @may_go(id))
}

// Returns SPACE's word for the file, or "unknown".
fn Model.part_of(self, file: File) -> Text {
  if files_in(@listed().filter(each => not @may_go(each.id))).has(file) { return "kept" }
  if files_in(@listed()).has(file) { return "freeable" }
  if files_in(@releases).has(file) { return "retired" }
  if @batches.any(batch => batch.list is some(list) and list.has(file)) { return "deleting" }
  "unknown"
}

fn Model.space_reply(self) -> Text {
  rows = [0, 1].map(project => {
    listed = @listed().filter(each => each.id / 3 == project)
    removable = @removable().filter(id => id / 3 == project)
    held = "releases={listed.size} bytes={bytes_of(files_in(listed))}"
    freed = @freed(removable)
    (-freed, "* p{project} {held} removable={removable.size} freeable={freed}\n")
  })

  files: List<File> = [0, 1, 2, 3, 4, 5]
  total = bytes_of(files.filter(file => @part_of(file) != "unknown"))
  parts = ["kept", "freeable", "retired", "deleting"].map(part => {
    " {part}={bytes_of(files.filter(file => @part_of(file) == part))}"
  })

  "{rows.sorted().map(row => row.1).join("")}OK total={total}{parts.join("")}"
}

fn Model.compare_listings(edit self, edit desk: Desk) {
  expect desk.send("SPACE") == @space_reply()
  for who in Who.all {
    @seat(edit desk, who)
    expect desk.send("MARKS") == "{@rows(@marks(), id => " {@standing(id)}")}OK {@totals(@marks())}"
  }

  for batch in @batches {
    reply = desk.send("PRUNING {batch.number}")
    names = batch.ids.map(id => "* {name_of(id)}\n").join("")
    expect reply.starts_with("{names}OK pruning={batch.number} stage={batch.stage} ")
    expect reply.ends_with(" by={batch.by.name}")
  }

  rows = desk.rows("RELEASES p0") + desk.rows("RELEASES p1")
  expect rows.size == @listed().size
  for release in @listed() {
    row = rows.first_where(each => each.starts_with("v{release.id} ")) else panic("it's not listed")
    own = @freed(Set.of([release.id]))
    expect row.ends_with(
      " {@standing(release.id)} own={own} shared={bytes_of(release.files) - own}"
    )
  }
}

// Returns the number that follows `name=` in the line.
fn figure(line: Str, name: Str) -> Int {
  line.words().filter_map(word => word.strip_prefix("{name}=")?.to_int())[0]
}

// This compares the console's replies with each other, and not with the model.
fn compare_space_with_proposals(edit desk: Desk) {
  for line in desk.send("SPACE").lines() {
    option = if line.strip_prefix("* ") is some(row) { "only={row.cut(' ').0}" } else { "" }
    var trial = copy desk
    trial.limits = Limits {}
    trial.accept("CLEAR")
    reply = trial.send("PROPOSE all {option}")
    expect figure(reply, "left") == 0 and figure(reply, "freed") == figure(line, "freeable")
  }
}

type Turn { who: Who, step: Step }

// Publishes five releases, and then takes the turns.
fn compare_with_model(releases: [(Few, File, File); 5], turns: [Turn], limits: Limits = Limits {}) {
  var desk = Desk(["PROJECT p0 0 0", "PROJECT p1 0 0"]), model = Model { limits }
  desk.limits = limits
  for id in 0..5 {
    (day, first, second) = releases[id]
    model.run(edit desk, :publish(id, day, first, second))
  }

  // Whatever the turns have left pending is collected in the end.
  ending: List<Step> = [:wait(2), :collect(2), :collect(1), :collect(0)]
  for turn in turns + ending.map(step => Turn { who: :ann, step }) {
    model.seat(edit desk, turn.who)
    model.run(edit desk, turn.step)
    model.compare_listings(edit desk)
    compare_space_with_proposals(edit desk)
  }
}

test "the console agrees with a plain model" (releases: [(Few, File, File); 5], turns: List<Turn>) {
  set_time_limit(120s)
  compare_with_model(releases, turns)
}

// Random turns seldom leave both maintainers with a current preview, so here they begin with one.
test "it agrees when two maintainers' marks and previews meet" (
  releases: [(Few, File, File); 5],
  marked: [Few; 4],
  between: [Turn; 2],
) {
  set_time_limit(120s)
  opening = [
    Turn { who: :ann, step: :mark(marked[0]) },
    Turn { who: :bo, step: :mark(marked[1]) },
    Turn { who: :ann, step: :plan(marked[2]) },
    Turn { who: :bo, step: :plan(marked[3]) },
  ]

  // Bo's marks may have lost releases to Ann's pruning by the time that he previews again.
  closing = [
    Turn { who: :ann, step: :confirm },
    between[1],
    Turn { who: :bo, step: :confirm },
    Turn { who: :bo, step: :preview },
    Turn { who: :bo, step: :confirm },
  ]
  compare_with_model(releases, opening + [between[0]] + closing)
}

// Random turns seldom change a policy while prunings are pending, so here two of them are.
test "it agrees when policies change in the grace period" (
  releases: [(Few, File, File); 5],
  pruned: [Id; 3],
  policies: [(Few, Days); 2],
  waited: Few,
  later: [Step; 2],
) {
  set_time_limit(120s)
  var steps: List<Step> = [:mark(pruned[0]), :prune(pruned[1]), :prune(pruned[2]), :wait(waited)]
  for project in 0..2 {
    (newest, days) = policies[project]
    steps.push(:policy(project, newest, days))
  }

  steps.extend([later[0], :collect(1), later[1]])
  compare_with_model(releases, steps.map(step => Turn { who: :ann, step }))
}

// Random turns seldom attach to a marked release, and never take marks past the real limits.
test "it agrees when files are attached to marked, retired and collected releases" (
  releases: [(Few, File, File); 5],
  marked: [Id; 2],
  attached: [(Id, File, File); 3],
  room: Few,
  later: [Step; 2],
) {
  set_time_limit(120s)
  attaches = attached.map(((id, first, second)) => Step.attach(id, first, second))
  turns = [
    Turn { who: :ann, step: :mark(marked[0]) },
    Turn { who: :ann, step: :plan(marked[1]) },
    Turn { who: :bo, step: attaches[0] },
    Turn { who: :bo, step: :attach(marked[0], attached[1].1, attached[2].1) },
  ]

  steps: List<Step> = [
    :confirm,
    later[0],
    :propose_all(Options {}),
    :preview,
    :confirm,
    attaches[1],
    :wait(2),
    :collect(0),
    attaches[2],
    later[1],
  ]
  limits = Limits { files: 2 + 2 * room }
  compare_with_model(releases, turns + steps.map(step => Turn { who: :ann, step }), limits)
}

// Random steps seldom ask for exactly what some releases free, which is where a slip would show.
test "a proposal is right for every target" (releases: [(Few, File, File); 6], newest: Few) {
  var desk = Desk(["PROJECT p0 0 0", "PROJECT p1 0 0"]), model = Model {}
  model.run(edit desk, :policy(0, newest, 0))
  for id, (day, first, second) in releases {
    model.run(edit desk, :publish(id, day, first, second))
  }

  for target in 1..=64 {
    model.propose(edit desk, target)
    model.run(edit desk, :clear)
  }
}

test "a proposal is right for every target, whatever has happened to a mark" (
  releases: [(Few, File, File); 6],
  marked: Id,
  later: Step,
) {
  set_time_limit(120s)
  var desk = Desk(["PROJECT p0 0 0", "PROJECT p1 0 0"]), model = Model {}
  for id, (day, first, second) in releases {
    model.run(edit desk, :publish(id, day, first, second))
  }

  for step in [Step.mark(marked), later] { model.run(edit desk, step) }
  for target in 1..=64 {
    var trial_model = copy model, trial_desk = copy desk
    trial_model.propose(edit trial_desk, target)
  }
}

// Generated releases lean toward the same few files, and then no choice fits the limits. So these
// are drawn evenly.
fn compare_under_tight_limits(seed: u32, options: Options) {
  var desk = Desk(["PROJECT p0 0 0", "PROJECT p1 0 0"]), model = Model {}, rng = random.new(seed)
  for id in 0..6 {
    first = rng.below(6)
    second = if rng.below(2) == 0 { first } else { rng.below(6) }
    model.run(edit desk, :publish(id, rng.below(3), first, second))
  }

  model.run(edit desk, :pin(rng.below(6), rng.below(2) == 0))
  if rng.below(2) == 0 { model.run(edit desk, :mark(rng.below(6))) }

  by_count = [(1, 12), (2, 12), (3, 4), (6, 2), (6, 3), (6, 5)].map(((releases, files)) => Limits {
    releases,
    files,
  })

  // The first has room for one release, and the second for two that have three files between them.
  by_weight = [4_600, 9_648].map(weight => Limits { memory: 24 * weight })
  for limits in by_count + by_weight {
    model.limits = limits
    desk.limits = limits
    var all_model = copy model, all_desk = copy desk
    all_model.propose_all(edit all_desk, options)
    for target in 1..=64 {
      var trial_model = copy model, trial_desk = copy desk
      trial_model.propose(edit trial_desk, target, options)
    }
  }
}

test "a proposal is right for every target, however tight the limits on marks are" (seed: u32) {
  set_time_limit(120s)
  compare_under_tight_limits(seed, Options {})
}

test "a proposal is right for every target, whatever its options" (seed: u32, options: Options) {
  set_time_limit(120s)
  compare_under_tight_limits(seed, options)
}

// Other requests run between PROPOSE's two steps.
test "a proposal is what it would be if it were asked for now, or else is refused as stale" (
  releases: [(Few, File, File); 5],
  target: Target,
  options: Options,
  between: Turn,
) {
  var desk = Desk(["PROJECT p0 0 0", "PROJECT p1 0 0"]), model = Model {}
  for id, (day, first, second) in releases {
    model.run(edit desk, :publish(id, day, first, second))
  }

  arguments = "{target}{options.words()}"
  proposal = desk.propose(arguments) catch :out_of_reach(_, _) { return }
  before = (desk.send("PROJECTS"), desk.send("MARKS"))
  model.seat(edit desk, between.who)
  model.run(edit desk, between.step)
  model.seat(edit desk, :ann)
  has_changed = (desk.send("PROJECTS"), desk.send("MARKS")) != before

  var fresh = copy desk
  reply = desk.write(:adopt(proposal)) catch :proposal_outdated {
    expect has_changed
    return
  }

  expect reply.trim_end() == fresh.send("PROPOSE {arguments}")
}
