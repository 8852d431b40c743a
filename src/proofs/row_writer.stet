// Why the words of a tile, joined a row at a time, are the lines of its workers.
part of row_writer

// A row's first `count` amounts, with a comma before each.
spec fn after_commas(columns: [Column], count: Int, row: Int) -> [u8] {
  if not 0 < count <= columns.size { return [] }
  after_commas(columns, count - 1, row) + [','] + text_in(columns[count - 1], row)
}

spec fn text_in(column: Column, row: Int) -> [u8] { amount_text(column.amounts().get(row) else 0) }

proof fn commas_are(columns: [Column], count: Int, row: Int) {
  require 0 <= count <= columns.size
  claim after_commas(columns, count, row)
    == amounts_in(columns, row)[..count].flat_map(amount => [','] + amount_text(amount))

  if count > 0 { commas_are(columns, count - 1, row) }
}

proof fn line_is(start: [u8], columns: [Column], row: Int) {
  claim line(start, amounts_in(columns, row))
    == start + after_commas(columns, columns.size, row) + ['\n']

  commas_are(columns, columns.size, row)
}

// No amount is above its column's limit, and each limit fits in a lane.
spec fn are_limits(largest: [Total], columns: [Column]) -> Bool {
  largest.size == columns.size and every at in 0..columns.size {
    largest[at] <= u32.max_value()
      and every amount in columns[at].amounts() { 0 <= amount <= largest[at] }
  }
}

spec fn takes_two_words(largest: Int) -> Bool { largest >= amount_words.one_word_limit }

spec fn words_before(largest: [Total], column: Int) -> Int {
  claim 0 <= result <= 2 * max(column, 0)

  if not 0 < column <= largest.size { return 0 }
  words_before(largest, column - 1) + if takes_two_words(largest[column - 1]) { 2 } else { 1 }
}

proof fn words_rise(largest: [Total]) {
  claim every later in 0..=largest.size {
    every earlier in 0..=later {
      words_before(largest, earlier) <= words_before(largest, later)
    }
  }
}

spec fn word(groups: [Group], at: Int) -> Words {
  require 0 <= at < groups.size * words_in_a_group

  groups[at / words_in_a_group][at % words_in_a_group]
}

spec fn word_text(groups: [Group], at: Int, row: Int) -> [u8] {
  if 0 <= at < groups.size * words_in_a_group and 0 <= row < tile_rows {
    word(groups, at).bytes(row)
  } else {
    []
  }
}

// There are `count` words, and any after those are empty.
spec fn has_room(groups: [Group], count: Int) -> Bool {
  0 <= count <= groups.size * words_in_a_group
    and every at in count..groups.size * words_in_a_group {
      every size in word(groups, at).sizes { size == 0 }
    }
}

spec fn holds_tile(groups: [Group], at: Int, tile: Amounts, is_wide: Bool, separator: u8) -> Bool {
  every row in 0..tile_rows {
    word_text(groups, at + Int(is_wide), row)
        == amount_text(tile[row])[overflow(tile[row])..] + [separator]
      and if is_wide {
        word_text(groups, at, row) == amount_text(tile[row])[..overflow(tile[row])]
      }
  }
}

spec fn separator_after(columns: [Column], column: Int) -> u8 {
  if column + 1 < columns.size { ',' } else { '\n' }
}

spec fn column_text(groups: [Group], largest: [Total], column: Int, row: Int) -> [u8] {
  require 0 <= column < largest.size

  at = words_before(largest, column)
  word_text(groups, at, row)
    + if takes_two_words(largest[column]) { word_text(groups, at + 1, row) } else { [] }
}

// A column's words have its amounts in these rows.
spec fn spells(
  groups: [Group],
  columns: [Column],
  largest: [Total],
  column: Int,
  first: Int,
  rows: Int,
) -> Bool {
  opaque
  0 <= column < columns.size == largest.size and every row in 0..rows {
    column_text(groups, largest, column, row)
      == text_in(columns[column], first + row) + [separator_after(columns, column)]
  }
}

proof fn column_is_spelled(
  groups: [Group],
  columns: [Column],
  largest: [Total],
  column: Int,
  first: Int,
  rows: Int,
  tile: Amounts,
) {
  require are_limits(largest, columns), 0 <= column < columns.size
  require first >= 0, rows <= tile_rows, first + rows <= columns[column].amounts().size
  require every row in 0..rows { tile[row] == columns[column].amounts()[first + row] }
  require holds_tile(
    groups,
    words_before(largest, column),
    tile,
    takes_two_words(largest[column]),
    separator_after(columns, column),
  )
  claim spells(groups, columns, largest, column, first, rows)

  prove every row in 0..rows {
    column_text(groups, largest, column, row)
      == amount_text(tile[row]) + [separator_after(columns, column)]
  } by {
    amount_words.fits_in_its_words(tile[row])
  }
}

// A row's first `count` words.
spec fn joined(groups: [Group], count: Int, row: Int) -> [u8] {
  if count <= 0 {
    []
  } else {
    joined(groups, count - 1, row) + word_text(groups, count - 1, row)
  }
}

proof fn joined_grows(groups: [Group], fewer: Int, more: Int, row: Int) {
  require 0 <= fewer <= more
  claim joined(groups, fewer, row).size <= joined(groups, more, row).size

  if fewer < more { joined_grows(groups, fewer, more - 1, row) }
}

spec fn group_text(group: Group, count: Int, row: Int) -> [u8] {
  require count <= words_in_a_group, 0 <= row < tile_rows

  if count <= 0 {
    []
  } else {
    group_text(group, count - 1, row) + group[count - 1].bytes(row)
  }
}

proof fn joins_a_group(groups: [Group], at: Int, row: Int) {
  require 0 <= at < groups.size, 0 <= row < tile_rows
  claim joined(groups, (at + 1) * words_in_a_group, row)
    == joined(groups, at * words_in_a_group, row) + group_text(groups[at], words_in_a_group, row)

  prove every count in 0..=words_in_a_group {
    joined(groups, at * words_in_a_group + count, row)
      == joined(groups, at * words_in_a_group, row) + group_text(groups[at], count, row)
  }
}

proof fn joins_columns(
  groups: [Group],
  columns: [Column],
  largest: [Total],
  first: Int,
  rows: Int,
  row: Int,
  count: Int,
) {
  require 0 <= row < rows, 0 <= count <= columns.size, columns.size > 0
  require every at in 0..columns.size { spells(groups, columns, largest, at, first, rows) }
  claim [','] + joined(groups, words_before(largest, count), row)
    == after_commas(columns, count, first + row) + [separator_after(columns, count - 1)]

  if count > 0 {
    joins_columns(groups, columns, largest, first, rows, row, count - 1)
  }
}

proof fn joins_no_more(groups: [Group], count: Int, more: Int, row: Int) {
  require has_room(groups, count), count <= more <= groups.size * words_in_a_group
  claim joined(groups, more, row) == joined(groups, count, row)

  if count < more { joins_no_more(groups, count, more - 1, row) }
}

// What `join_words` writes.
spec fn tile_text(workers: Ids, first: Int, rows: Int, groups: [Group]) -> [u8] {
  require first >= 0, first + rows <= workers.keys.size

  if rows <= 0 { return [] }
  tile_text(workers, first, rows - 1, groups) + (
    workers.cell(first + rows - 1) + [',']
      + joined(groups, groups.size * words_in_a_group, rows - 1)
  )
}

proof fn tile_text_grows(workers: Ids, first: Int, fewer: Int, more: Int, groups: [Group]) {
  require first >= 0, 0 <= fewer <= more, first + more <= workers.keys.size
  claim tile_text(workers, first, fewer, groups).size
    <= tile_text(workers, first, more, groups).size

  if fewer < more { tile_text_grows(workers, first, fewer, more - 1, groups) }
}

proof fn tile_is_lines(
  workers: Ids,
  groups: [Group],
  columns: [Column],
  largest: [Total],
  first: Int,
  rows: Int,
) {
  require first >= 0, rows >= 0, first + rows <= workers.keys.size
  require columns.size == largest.size > 0, has_room(groups, words_before(largest, largest.size))
  require every at in 0..columns.size { spells(groups, columns, largest, at, first, rows) }
  claim lines(workers, columns, first + rows)
    == lines(workers, columns, first) + tile_text(workers, first, rows, groups)

  prove every row in 0..rows {
    line(workers.cell(first + row), amounts_in(columns, first + row))
      == workers.cell(first + row) + [','] + joined(groups, groups.size * words_in_a_group, row)
  } by {
    joins_columns(groups, columns, largest, first, rows, row, columns.size)
    joins_no_more(groups, words_before(largest, largest.size), groups.size * words_in_a_group, row)
    line_is(workers.cell(first + row), columns, first + row)
  }

  prove every done in 0..=rows {
    lines(workers, columns, first + done)
      == lines(workers, columns, first) + tile_text(workers, first, done, groups)
  }
}

proof fn lines_grow(workers: Ids, columns: [Column], fewer: Int, more: Int) {
  require 0 <= fewer <= more <= workers.keys.size
  claim lines(workers, columns, fewer).size <= lines(workers, columns, more).size

  if fewer < more { lines_grow(workers, columns, fewer, more - 1) }
}

proof fn amounts_fit(columns: [Column], largest: [Total], count: Int, row: Int) {
  require are_limits(largest, columns), 0 <= count <= columns.size
  claim after_commas(columns, count, row).size <= 8 * words_before(largest, count)

  if count > 0 {
    amounts_fit(columns, largest, count - 1, row)
    amount_words.fits_in_its_words(u32(columns[count - 1].amounts().get(row) else 0))
  }
}

proof fn lines_fit(workers: Ids, columns: [Column], largest: [Total], count: Int) {
  require are_limits(largest, columns), 0 <= count <= workers.keys.size
  claim lines(workers, columns, count).size
    <= workers.room_before(count) + count * (1 + 8 * words_before(largest, largest.size))

  if count > 0 {
    lines_fit(workers, columns, largest, count - 1)
    amounts_fit(columns, largest, columns.size, count - 1)
    line_is(workers.cell(count - 1), columns, count - 1)
  }
}
