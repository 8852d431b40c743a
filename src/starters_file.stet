// Reads the list of starters: the workers who may start at zero. It's seldom long, so it's read a
// row at a time.
import ./ids { Ids }
import ./rows { Rows }

// `file` is the list's name, for messages.
pub data Starters { file: Text, ids: Ids }

pub fn read(file: Str, text: Str) -> Starters {
  var list = Rows.open(text, []), listed = List<Text>()
  while list.next() { listed.push(list.cell(list.worker_column)) }
  Starters { file, ids: Ids.of(listed) }
}
