// Gives each worker's id a row in the columns of numbers, in the order in which they're added.

pub type Roster { rows: Map<Text, Size> }

pub fn Roster.new() -> Roster { Roster { rows: Map() } }

pub fn Roster.count(self) -> Size { @rows.size }

// Returns the worker's row, which is the next one if they weren't on the roster yet.
pub fn Roster.add(edit self, id: Str) -> Size {
  next = @rows.size
  @rows.get_or_insert(id, next)
}

pub fn Roster.ids(self) -> List<Text> { @rows.keys() }
