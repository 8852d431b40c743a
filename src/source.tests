import system { FakeDisk }
import ./plain_command { cut_off }
import ./rows { Rows }

with Fs, Disk, FileInfo, FileControl = FakeDisk.new()

// The first cell of every row.
fn first_cells(file: Source) -> List<Text> {
  file.fold(
    2,
    List<Text>(),
    piece => List.filled_by(piece.rows(), row => Text(piece.text(row, 0))),
    (edit all, take more) => all.append(more),
  )
}

fn save(text: Str) {
  io.save("rows.csv", text) catch _ { panic("the disk works") }
}

test "every row is read once, wherever the pieces end" {
  ending = each("\n", "\r\n")
  long = "x".repeat(3 * usual_longest_row)
  save("\u{feff}\nid,n\na,1\nbb,\n\n{long},2\n\u{feff}c,3\n".replace("\n", ending))
  for size in [5, 6, 7, 8, 9, 13, 14, 1000, long.size + 11, long.size + 12, long.size + 13] {
    expect read_large_file(Watched("rows.csv"), size, first_cells) == ["a", "bb", long, "\u{feff}c"]
  }
}

fn width_of(text: Str) -> Size { Rows.open(text, ["n"]).width() }

fn header_and_rows(file: Source) -> (Size, List<Text>) {
  (file.layout(width_of), first_cells(file))
}

test "a last line with no ending is refused, wherever the pieces end" {
  text = "worker,n{each("", "\r", "\na,1\nb,2", "\r\na,1\r", "\na,\"1\"", "\na,1\n\r")}"
  save(text)
  size = each(1..text.size)
  expect read_large_file(Watched("rows.csv"), size, header_and_rows) is none
  expect read_text(text, size, header_and_rows, whole => { _ = width_of(whole) }) fails Mistake {
    message: cut_off,
  }
}

test "a line break inside quotes is never taken for the end of a row" {
  text = "id,n\n\"a,1\nb,2\nc\",3\nd,4\n"
  expected: List<Text> = ["\"a,1\nb,2\nc\"", "d"]
  save(text)
  size = each(1..text.size)
  expect (read_large_file(Watched("rows.csv"), size, first_cells) else expected) == expected
  expect read_text(text, size, first_cells, _ => {}) == expected
}

test "a file that changes while it's read is refused" {
  save("id,n\na,1\nb,2\n")
  expect read_large_file(Watched("rows.csv"), 4, file => {
    cells = first_cells(file)
    save("id,n\na,1\nb,2\nc,3\n")
    cells
  }) fails io.Error { reason: :changed, .. }
}
