// Workers are kept in batches whose columns fit in a core's cache. A place names a row of a batch.

pub const batch_size = 1024

// When rows are visited at random, each is fetched from memory this many rows before its turn.
pub const look_ahead = 16

pub type Place = u32
pub type Row = u16

pub inline fn place_of(batch: Size, row: Size) -> Place { u32(batch * batch_size + row) }

pub inline fn batch_of(place: Place) -> Size { Int(place) / batch_size }

pub inline fn row_of(place: Place) -> Size { Int(place) % batch_size }

// Some of a batch's `count` rows, in order.
pub spec fn are_rows_of(rows: [Row], count: Int) -> Bool {
  every later, row in rows {
    row < count and every earlier in 0..later { rows[earlier] < row }
  }
}

pub fn check_rows(rows: [Row], count: Size) -> Bool {
  claim never panics
  claim result == are_rows_of(rows, count)

  for at, row in rows {
    if row >= count or (at > 0 and rows[at - 1] >= row) { return false }
  }

  true
}

pub proof fn all_rows_are_in_place(rows: [Row], count: Int) {
  require are_rows_of(rows, count), count >= 0
  claim rows.size <= count
  claim if rows.size == count {
    every at, row in rows { row == at }
  }

  prove every at in 0..rows.size { rows[at] >= at }
}

type AllRows { rows: List<Row> }
  claim @rows.size == batch_size and every at, row in @rows { row == at }

fn AllRows.new() -> AllRows {
  AllRows { rows: List.filled_by(batch_size, row => u16(row)) }
}

const all = AllRows()

pub fn first_rows(count: Size) -> [Row] {
  require count <= batch_size
  claim never panics
  claim result.size == count and every at, row in result { row == at }

  all.rows[..count]
}
