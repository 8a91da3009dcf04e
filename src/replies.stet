// How replies are worded. A reply is any number of rows, which begin with "* ", and then one line
// that begins with OK or ERR. So a client can always tell whether it has the whole of one.
import ./catalog { DeletionList }
import ./refusal { Refusal }
import ./space { Space }

pub fn ok(summary: Str = "") -> Text { listing([], summary) }

pub fn listing(rows: [Text], summary: Str) -> Text {
  var reply = ""
  for row in rows { reply.add("* {row}\n") }
  reply.add(if summary.is_empty() { "OK\n" } else { "OK {summary}\n" })
  reply
}

pub fn refused(refusal: Refusal) -> Text { "ERR {refusal.explain()}\n" }

pub fn unsure() -> Text {
  "ERR unsure the change may have been saved; look before you send it again\n"
}

// Sums up what removing some releases would free, and what would stay because it's shared.
pub fn totals(releases: Size, space: Space) -> Text {
  freed = "files={space.freed.count} freed={size(space.freed.bytes)}"
  "releases={releases} {freed} shared={size(space.shared.bytes)}"
}

pub fn deletion_list(list: DeletionList) -> Text {
  listing(list.paths, "files={list.paths.size} freed={size(list.bytes)}")
}

// Writes a total exactly, and if it's large, in a unit too: "1536 (1.5 KiB)".
pub fn size(bytes: i128) -> Text {
  for (shift, unit) in [(40, "TiB"), (30, "GiB"), (20, "MiB"), (10, "KiB")] {
    if bytes >= 1 << shift {
      return "{bytes} ({(F64(bytes) / F64(1 << shift)).to_fixed(1)} {unit})"
    }
  }

  "{bytes}"
}

expect size(1023) == "1023"
expect size(1536) == "1536 (1.5 KiB)"
expect size(3 << 30) == "3221225472 (3.0 GiB)"
expect size(i128(1) << 63) == "9223372036854775808 (8388608.0 TiB)"
