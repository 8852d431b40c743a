import system { FakeDisk }

with Fs, Disk, FileInfo, FileControl = FakeDisk.new()

test "a file that's caught halfway through a copy isn't read" {
  Fs.files["rows.csv"] = copy "a\nb\n".bytes
  file = Watched("rows.csv")
  expect file.read_text() == "a\nb\n"
  Fs.files["rows.csv"].truncate(2)
  expect file.read_text() fails io.Error { reason: :changed, .. }
}

test "a file that's rewritten while it's open isn't read, even at the same size" {
  io.save("rows.csv", "a\n")
  file = Watched("rows.csv")
  expect file.read_open(open => open.size()) == 2
  expect file.read_open(_ => io.save("rows.csv", "b\n")) fails io.Error { reason: :changed, .. }
}

test "a file that appears after the first look has changed" {
  file = Watched("rows.csv")
  file.check_unchanged()
  expect file.read_text() fails io.Error { reason: :missing, .. }
  io.save("rows.csv", "a\n")
  expect file.check_unchanged() fails io.Error { reason: :changed, .. }
  expect file.read_text() fails io.Error { reason: :changed, .. }
}

test "another file in its place is a change, even with the same size and time" {
  Fs.files["rows.csv"] = copy "a\n".bytes
  Fs.files["other.csv"] = copy "b\n".bytes
  file = Watched("rows.csv")
  io.rename("other.csv", "rows.csv")
  expect file.check_unchanged() fails io.Error { reason: :changed, .. }
}
