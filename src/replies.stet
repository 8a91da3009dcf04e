// How replies are worded. A reply is any number of rows, which begin with "* ", and then one line
// that begins with OK or ERR. So a client can always tell whether it has the whole of one.
import ./refusal { Refusal }

pub fn ok(summary: Str = "") -> Text { listing([], summary) }

pub fn listing(rows: [Text], summary: Str) -> Text {
  var reply = ""
  for row in rows { reply.add("* {row}\n") }
  reply.add(if summary.is_empty() { "OK\n" } else { "OK {summary}\n" })
  reply
}

pub fn refused(refusal: Refusal) -> Text { "ERR {refusal.explain()}\n" }
