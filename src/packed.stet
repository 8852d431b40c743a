// Rows of totals, packed into a few 64-bit words each. Every row has the same shape, so a row can
// be put in its place with one or two misses of the cache, and a column comes out with a shift and
// a mask. The shape comes from a sample, and a number that's too large for it is kept aside.
part proofs/packed

import ./input { Flawed }
import ./money { Total }
import ./places { Place, Row, are_rows_of, batch_of, batch_size, look_ahead, row_of }

type Bits = Int where 0 <= it < 64

data Field { word: Size = 0, shift: Bits = 0, largest: Total = 0 }

// The lowest bit of a row's first word says whether the row has been filled.
const filled_mark: u64 = 1

// There's a field for each column, and no two have a bit in common.
pub type Shape { fields: List<Field>, words: Size }
  claim @words > 0 and are_apart(@fields, @words)

pub spec fn Shape.columns(self) -> Int { @fields.size }

// Each field goes in the first word that has room, starting with the widest.
pub fn Shape.new(largest: [Total]) -> Shape {
  claim result.columns() == largest.size

  var fields = List.filled(largest.size, Field {}), used: List<Int> = [filled_mark.bit_width()]
  for column in largest.sorted_indexes((first, second) => first > second) {
    invariant fields.size == largest.size and used.size > 0 and used[0] > 0
    invariant are_apart(fields, used.size)
    invariant every field in fields { is_below(mask_of(field), used[field.word]) }

    bits = largest[column].bit_width()
    if bits == 0 { continue }
    word = used.find_where(taken => taken + bits <= 64) else used.size
    used.grow_to(word + 1, 0)
    field = Field { word, shift: used[word], largest: Int.max_value() >> (63 - bits) }
    proof fills_its_bits(field, bits)
    prove every other in fields {
      if other.word == word {
        mask_of(other) & mask_of(field) == 0 and is_below(mask_of(other), field.shift + bits)
      }
    } by {
      comes_after(mask_of(other), field, bits)
    }

    fields[column] = field
    used[word] += bits
  }

  Shape { fields, words: used.size }
}

data Outlier { row: Row, column: u32, number: Total where it > 0 }

// Up to a batch of rows on their way to a table. All of their first words come first, and so on.
pub type Load {
  pub readonly rows: Size,
  columns: Size,
  words_in_a_row: Size,
  words: List<u64>,
  outliers: List<Outlier> = [],
}
  claim @words.size == @words_in_a_row * @rows
  claim every row in 0..@rows { is_marked(word_in(@words, 0, @rows, row)) }
  claim every outlier in @outliers { outlier.row < @rows and outlier.column < @columns }

pub fn Load.has_shape(self, shape: Shape) -> Bool {
  @columns == shape.fields.size and @words_in_a_row == shape.words
}

pub spec fn Load.number(self, shape: Shape, row: Int, column: Int) -> Int {
  field = shape.fields.get(column) else return 0
  kept_aside(@outliers, row, column) else value_in(word_in(@words, field.word, @rows, row), field)
}

pub spec fn Load.row(self, shape: Shape, row: Int) -> [Int] {
  range_list(0, shape.columns()).map(column => @number(shape, row, column))
}

pub fn Load.new(shape: Shape, rows: Size) -> Load {
  claim result.rows == rows and result.has_shape(shape)
  claim every row in 0..rows {
    every column in 0..shape.columns() { result.number(shape, row, column) == 0 }
  }

  var words = List.filled(shape.words * rows, u64(0))
  words[..rows].fill(filled_mark)

  Load { rows, columns: shape.fields.size, words_in_a_row: shape.words, words }
}

// Returns false if a number is negative. A column that isn't added is all zeros.
pub simd fn Load.add_column(edit self, shape: Shape, column: Size, numbers: [Int]) -> Bool {
  require numbers.size == @rows, @rows <= batch_size, @has_shape(shape), column < @columns
  proved require every row in 0..@rows { @number(shape, row, column) == 0 }
  claim @rows == old @rows and @has_shape(shape)
  claim result == every number in numbers { number >= 0 }
  claim if result {
    every row in 0..@rows {
      every at in 0..shape.columns() {
        @number(shape, row, at)
          == if at == column { numbers[row] } else { (old self).number(shape, row, at) }
      }
    }
  }

  field = shape.fields[column]
  all_bits = add_low_bits(edit @words, field, numbers)
  if all_bits > field.largest {
    add_outliers(edit @outliers, u32(column), field.largest, numbers)
  }

  prove every row in 0..@rows { is_marked(word_in(@words, 0, @rows, row)) } by {
    adds_to_one_field(word_in(old @words, field.word, @rows, row), field, field, numbers[row])
  }

  prove if all_bits >= 0 {
    every row in 0..@rows {
      every at in 0..shape.columns() {
        @number(shape, row, at)
          == if at == column { numbers[row] } else { (old self).number(shape, row, at) }
      }
    }
  } by {
    prove every row in 0..@rows {
      every at in 0..shape.columns() {
        @number(shape, row, at)
          == if at == column { numbers[row] } else { (old self).number(shape, row, at) }
      }
    } by {
      adds_to_one_field(
        word_in(old @words, field.word, @rows, row),
        field,
        shape.fields[at],
        numbers[row],
      )
    }
  }

  all_bits >= 0
}

// Only a number's low bits go in its field. Returns all the bits that any of them has.
inline fn add_low_bits(edit words: [u64], field: Field, numbers: [Int]) -> Int {
  spec rows = numbers.size
  proved require is_sound(field)
  claim (result >= 0) == every number in numbers { number >= 0 }
  claim if result >= 0 {
    every number in numbers { number <= result }
  }

  claim every word: Size {
    every row in 0..rows {
      word_in(words, word, rows, row)
        == if word == field.word {
          with_low_bits(word_in(old words, word, rows, row), field, numbers[row])
        } else {
          word_in(old words, word, rows, row)
        }
    }
  }

  Field { word, shift, largest } = field
  edit plane = words.chunk(word, numbers.size)
  field_bits = u64(largest) << shift
  var all_bits = 0
  for row, number in numbers {
    plane[row] |= (u64.wrap(number) <<% shift) & field_bits
    all_bits |= number
  }

  all_bits
}

// A number that has more bits than its field is kept whole.
fn add_outliers(edit outliers: List<Outlier>, column: u32, largest: Total, numbers: [Int]) {
  claim every outlier in outliers {
    (old outliers).has(outlier) or (outlier.row < numbers.size and outlier.column == column)
  }

  claim every row in 0..numbers.size {
    every at: Size {
      kept_aside(outliers, row, at)
        == if at == column and numbers[row] > largest {
          some(numbers[row])
        } else {
          kept_aside(old outliers, row, at)
        }
    }
  }

  for next, number in numbers {
    invariant every row in 0..numbers.size {
      every at: Size {
        kept_aside(outliers, row, at)
          == if row < next and at == column and numbers[row] > largest {
            some(numbers[row])
          } else {
            kept_aside(old outliers, row, at)
          }
      }
    }

    if number > largest { outliers.push(Outlier { row: u16(next), column, number }) }
  }
}

// Rows by their places. `outliers` has a list for each batch.
pub type Table { pub readonly shape: Shape, words: List<u64>, outliers: List<List<Outlier>> }
  claim @words.size == @outliers.size * batch_size * @shape.words
  claim every batch, listed in @outliers {
    every outlier in listed {
      outlier.row < batch_size
        and outlier.column < @shape.fields.size
        and is_marked(word_in(@words, batch * batch_size + outlier.row, @shape.words, 0))
    }
  }

pub spec fn Table.batches(self) -> Int { @outliers.size }

pub spec fn Table.has_row(self, place: Int) -> Bool {
  is_marked(word_in(@words, place, @shape.words, 0))
}

pub spec fn Table.number(self, place: Int, column: Int) -> Int {
  opaque

  claim result >= 0

  field = @shape.fields.get(column) else return 0
  aside = kept_aside(@outliers.get(place / batch_size) else [], place % batch_size, column)
  aside else value_in(word_in(@words, place, @shape.words, field.word), field)
}

pub spec fn Table.row(self, place: Int) -> [Int] {
  claim result.size == @shape.columns()
  claim every column, number in result { number == @number(place, column) }

  range_list(0, @shape.columns()).map(column => @number(place, column))
}

pub spec fn Table.is_blank(self, place: Int) -> Bool {
  not @has_row(place) and every column in 0..@shape.columns() { @number(place, column) == 0 }
}

pub spec fn Table.keeps(self, was: Table, place: Int) -> Bool {
  @has_row(place) == was.has_row(place)
    and every column in 0..@shape.columns() { @number(place, column) == was.number(place, column) }
}

// Every row has zeros until it's filled.
pub fn Table.new(shape: Shape, batches: Size) -> Table {
  claim result.shape == shape and result.batches() == batches
  claim every place: Place { result.is_blank(place) }

  var words = List.filled(batches * batch_size * shape.words, u64(0))

  // The system provides memory when it's first written, so have every core share that work.
  words.parallel_chunks(1 << 18, (_, edit part) => {
    for at in 0..part.size by 512 { part[at] = 0 }
  })

  prove every word in words { word == 0 }
  made = Table { shape, words, outliers: List.filled(batches, []) }
  prove every place: Place {
    every column in 0..shape.columns() { made.number(place, column) == 0 }
  }

  made
}

pub fn Table.add_batch(edit self) {
  claim @shape == old @shape and @batches() == (old self).batches() + 1
  claim every place: Place { @keeps(old self, place) }

  @words.grow_by(batch_size * @shape.words, 0)
  @outliers.push([])
}

inline fn prefetch_row(words: [u64], place: Place, size: Size) {
  words.prefetch(Int(place) * size)
  words.prefetch(Int(place) * size + size - 1)
}

// Each row is in its own place, which was free, and no other place has changed.
pub spec fn Table.has_taken(self, was: Table, load: Load, wanted: [Place], nowhere: Place) -> Bool {
  (every row, place in wanted {
    if place != nowhere {
      not was.has_row(place)
        and @has_row(place)
        and (every earlier in 0..row { wanted[earlier] != place })
        and every column in 0..@shape.columns() {
          @number(place, column) == load.number(@shape, row, column)
        }
    }
  })
    and every place: Place {
      if place == nowhere or not wanted.has(place) { @keeps(was, place) }
    }
}

// Puts each of the load's rows in its place, apart from those whose place is `nowhere`. Fails if a
// place has been filled already.
pub fn Table.put(edit self, load: Load, wanted: [Place], nowhere: Place) {
  require wanted.size == load.rows, load.has_shape(@shape)
  claim @shape == old @shape and @batches() == (old self).batches()
  claim if succeeds { @has_taken(old self, load, wanted, nowhere) }

  put_words(edit @words, @shape.words, load, wanted, nowhere)
  put_outliers(edit @outliers, load.outliers, wanted, nowhere)
  proof has_put(old self, self, load, wanted, nowhere)
}

inline fn put_words(edit words: [u64], size: Size, load: Load, wanted: [Place], nowhere: Place) {
  proved require size > 0 and wanted.size == load.rows
  claim keeps_marks(old words, words, size)
  claim if succeeds { has_copied(old words, words, size, load, wanted, nowhere) }

  for place in wanted.first_items(look_ahead) { prefetch_row(words, place, size) }
  for row, place in wanted {
    invariant has_copied(old words, words, size, load, wanted[..row], nowhere)

    if wanted.get(row + look_ahead) is some(later) { prefetch_row(words, later, size) }
    if place == nowhere { continue }
    if words[Int(place) * size] & filled_mark != 0 { fail Flawed {} }
    copy_row(edit words, place, size, load, row)
  }
}

inline fn copy_row(edit words: [u64], place: Place, size: Size, load: Load, row: Size) {
  proved require row < load.rows
  claim every at in 0..size {
    word_in(words, place, size, at) == word_in(load.words, at, load.rows, row)
  }

  claim every other: Int {
    every at in 0..size {
      other == place or word_in(words, other, size, at) == word_in(old words, other, size, at)
    }
  }

  for at, edit word in words.chunk(place, size) { word = load.words[at * load.rows + row] }
}

fn put_outliers(edit batches: [List<Outlier>], loaded: [Outlier], wanted: [Place], nowhere: Place) {
  proved require are_distinct(wanted, nowhere)
  claim have_moved(old batches, batches, loaded, wanted, nowhere)

  for outlier in loaded {
    place = wanted[outlier.row]
    if place != nowhere {
      batches[batch_of(place)].push(Outlier { ..outlier, row: u16(row_of(place)) })
    }
  }
}

pub fn Table.is_filled(self, place: Place) -> Bool {
  claim result == @has_row(place)

  @words[Int(place) * @shape.words] & filled_mark != 0
}

// Each column's numbers in these rows of a batch. The rows rise.
pub simd fn Table.columns(self, batch: Size, rows: [Row]) -> List<List<Total>> {
  proved require batch < @batches() and are_rows_of(rows, batch_size)
  claim never panics
  claim result.size == @shape.columns() and every numbers in result { numbers.size == rows.size }
  claim every column, numbers in result {
    every at, row in rows { numbers[at] == @number(batch * batch_size + row, column) }
  }

  size = @shape.words
  stored = @words.chunk(batch, batch_size * size)
  var planes = List<List<u64>>()
  for word in 0..size { planes.push(rows.map(row => stored[row * size + word])) }
  var found = List<List<Total>>()
  for field in @shape.fields {
    found.push(unpack(planes[field.word], field.shift, field.largest))
  }

  prove every column, field in @shape.fields {
    every at, row in rows {
      found[column][at]
        == value_in(word_in(@words, batch * batch_size + row, size, field.word), field)
    }
  }

  restore_outliers(edit found, @outliers[batch], rows)
  found
}

fn restore_outliers(edit found: [List<Total>], outliers: [Outlier], rows: [Row]) {
  proved require are_rows_of(rows, batch_size)
    and every numbers in found { numbers.size == rows.size }
  proved require every outlier in outliers { outlier.column < found.size }
  claim never panics
  claim every column, numbers in found {
    numbers.size == rows.size and every at, row in rows {
      numbers[at] == (kept_aside(outliers, row, column) else (old found)[column][at])
    }
  }

  for count, outlier in outliers {
    invariant every column, numbers in found {
      numbers.size == rows.size and every at, row in rows {
        numbers[at] == (kept_aside(outliers[..count], row, column) else (old found)[column][at])
      }
    }

    spot = rows.partition_point(row => row < outlier.row)
    if rows.get(spot) == outlier.row { found[outlier.column][spot] = outlier.number }
  }
}

simd fn unpack(words: [u64], shift: Bits, largest: Total) -> List<Total> {
  claim never panics
  claim result.size == words.size
  claim every at, word in words { result[at] == (word >> shift) & u64(largest) }

  var numbers = List<Total>()
  for word in words { numbers.push(Int((word >> shift) & u64(largest))) }
  numbers
}
