// Workers are kept in batches whose columns fit in a core's cache. A place names a row of a batch.

pub const batch_size = 1024

// When rows are visited at random, each is fetched from memory this many rows before its turn.
pub const look_ahead = 16

pub type Place = u32
pub type Row = u16

pub inline fn place_of(batch: Size, row: Size) -> Place { u32(batch * batch_size + row) }

pub inline fn batch_of(place: Place) -> Size { Int(place) / batch_size }

pub inline fn row_of(place: Place) -> Size { Int(place) % batch_size }

const all_rows: List<Row> = List.filled_by(batch_size, row => u16(row))

pub fn first_rows(count: Size) -> [Row] { all_rows[..count] }
