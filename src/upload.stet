// A PUBLISH or an ATTACH, as its lines arrive. It takes them all even after a bad one, so that the
// request gets one reply and none of its lines is run as a command.
import ./arrivals { Arrivals, Share }
import ./catalog { NewRelease }
import ./limits { Limits }
import ./names { FilePath, FileSize }
import ./protocol { Command, File }
import ./refusal { Refusal }
import ./weights { Bulk }

pub type Upload {
  first_line: Text,
  name_bytes: Int,
  limits: Limits,
  bulk: Bulk = weights.empty_release,  // that of a release with all the files so far
  latest: List<File> = [],             // the files that aren't in a batch yet
  weight_before_latest: Int = weights.empty_release.weight,
  batches: List<Batch>? = some([]),  // It's none if there was no room for one.
  problem: Refusal? = none,          // why the first bad line was refused
}

// Frozen files don't count toward the connection's own memory. The runtime would end a connection
// that held them when memory is short. Dropping a batch gives its share of the room back.
type Batch { files: Frozen<List<File>>, share: Share }

const batch_size = 100

// The line has to be one that `protocol.begins_upload`.
pub fn Upload.new(first_line: [u8], limits: Limits) -> Upload {
  name_bytes = protocol.count_name_bytes(first_line)
  Upload { first_line: first_line.utf8_lossy(), name_bytes, limits }
}

pub fn Upload.add_line(edit self, line: [u8]) {
  if @problem is not none { return }
  @add_file(line.utf8_lossy()) catch refusal { @problem = refusal }
  if @latest.size == batch_size { @set_batch_aside() }
}

fn Upload.add_file(edit self, line: Str) {
  number = @bulk.files + 1
  @limits.check_one_release(Bulk { ..@bulk, files: number })  // One too many may hold anything.

  (path, size) = protocol.parse_file(line, number)
  @bulk = @bulk.plus(Bulk.of_file(path, @name_bytes))
  @limits.check_one_release(@bulk)
  @latest.push((path, size))
}

// If there's no room, this drops every batch, and the request will be refused. Its later lines are
// still checked, so that it's told what's wrong with them.
fn Upload.set_batch_aside(edit self) {
  files = replace(edit @latest, [])
  weight = @bulk.weight - @weight_before_latest
  @weight_before_latest = @bulk.weight

  edit batches = @batches else return
  if Arrivals.reserve(weight) is some(share) {
    batches.push(Batch { files: Frozen.of(files), share })
  } else {
    Log.line("no memory for a PUBLISH or an ATTACH, since others are arriving")
    @batches = none
  }
}

// A mistake in the first line is reported before any in the files.
pub fn Upload.to_command(self) -> Command {
  match protocol.parse_heading(@first_line) {
    :publish(id, date) => :publish(NewRelease { id, date, files: @files() })
    :attach(id) => :attach(id, @files())
  }
}

fn Upload.files(self) -> Map<FilePath, FileSize> {
  batches = @batches else fail (@problem else Refusal.unsaved)
  var files = Map<FilePath, FileSize>()
  for batch in batches { add_each_once(edit files, batch.files.value) }
  add_each_once(edit files, @latest)

  if @problem is some(refusal) { fail refusal }
  if files.is_empty() { fail Refusal.bad_request("at least one file") }
  files
}

fn add_each_once(edit files: Map<FilePath, FileSize>, batch: [File]) {
  for (path, size) in batch {
    if files.has(path) { fail Refusal.bad_file(files.size + 1, "each path only once") }
    files[path] = size
  }
}
