import ./arrivals { Room }

// Each file weighs 210, so there's room for two batches.
with Arrivals = Room { free_weight: 2 * batch_size * 210 }

fn upload_of(count: Size) -> Upload {
  var upload = Upload("ATTACH p 1", Limits {})
  for number in 100..100 + count { upload.add_line("1 {number}") }
  upload
}

test "uploads share the room, and each gives its part back when it ends" {
  for _ in 0..2 {
    first = upload_of(batch_size)
    second = upload_of(2 * batch_size - 1)
    expect upload_of(batch_size).to_command() fails :unsaved
    expect first.to_command() succeeds
    expect second.to_command() succeeds
  }
}

test "an upload that doesn't fit gives its room back at once, and is still told of a bad line" {
  var dropped = upload_of(4 * batch_size)
  expect upload_of(2 * batch_size).to_command() succeeds
  expect dropped.to_command() fails :unsaved

  dropped.add_line("bad")
  expect dropped.to_command() fails :bad_file(401, _)
}
