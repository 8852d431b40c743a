// Rows of totals, packed into a few 64-bit words each. Every row has the same shape, so a row can
// be put in its place with one or two misses of the cache, and a column comes out with a shift and
// a mask. The shape comes from a sample, and a number that's too large for it is kept aside.
import ./input { Flawed }
import ./money { Total }
import ./places { Place, Row, batch_of, batch_size, look_ahead, row_of }

type Bits = Int where 0 <= it < 64

data Field { word: Size = 0, shift: Bits = 0, largest: Total = 0 }

// The lowest bit of a row's first word says whether the row has been filled.
const filled_mark: u64 = 1

// There's a field for each column.
pub type Shape { fields: List<Field>, words: Size }

// Each field goes in the first word that has room, starting with the widest.
pub fn Shape.new(largest: [Total]) -> Shape {
  var fields = List.filled(largest.size, Field {}), used: List<Int> = [filled_mark.bit_width()]
  for column in largest.sorted_indexes((first, second) => first > second) {
    bits = largest[column].bit_width()
    if bits == 0 { continue }
    word = used.find_where(taken => taken + bits <= 64) else used.size
    used.grow_to(word + 1, 0)
    fields[column] = Field { word, shift: used[word], largest: Int.max_value() >> (63 - bits) }
    used[word] += bits
  }

  Shape { fields, words: used.size }
}

data Outlier { row: Row, column: u32, number: Total }

// Up to a batch of rows on their way to a table. All of their first words come first, and so on.
pub type Load { rows: Size, words: List<u64>, outliers: List<Outlier> = [] }

pub fn Load.new(shape: Shape, rows: Size) -> Load {
  var words = List.filled(shape.words * rows, u64(0))
  words[..rows].fill(filled_mark)
  Load { rows, words }
}

// Returns false if a number is negative. A column that isn't added is all zeros.
pub simd fn Load.add_column(edit self, shape: Shape, column: Size, numbers: [Int]) -> Bool {
  require numbers.size == @rows

  Field { word, shift, largest } = shape.fields[column]
  edit words = @words.chunk(word, @rows)

  // Only the low bits go in the field. A number that has more is kept whole, as an outlier.
  field_bits = u64(largest) << shift
  var all_bits = 0
  for row, number in numbers {
    words[row] |= (u64.wrap(number) <<% shift) & field_bits
    all_bits |= number
  }

  if all_bits > largest {
    for row, number in numbers {
      if number > largest {
        @outliers.push(Outlier { row: u16(row), column: u32(column), number })
      }
    }
  }

  all_bits >= 0
}

// Rows by their places. `outliers` has a list for each batch.
pub type Table { shape: Shape, words: List<u64>, outliers: List<List<Outlier>> }

// Every row has zeros until it's filled.
pub fn Table.new(shape: Shape, batches: Size) -> Table {
  var words = List.filled(batches * batch_size * shape.words, u64(0))

  // The system provides memory when it's first written, so have every core share that work.
  words.parallel_chunks(1 << 18, (_, edit part) => {
    for at in 0..part.size by 512 { part[at] = 0 }
  })

  Table { shape, words, outliers: List.filled(batches, []) }
}

pub fn Table.add_batch(edit self) {
  @words.grow_by(batch_size * @shape.words, 0)
  @outliers.push([])
}

inline fn prefetch_row(words: [u64], place: Place, size: Size) {
  words.prefetch(Int(place) * size)
  words.prefetch(Int(place) * size + size - 1)
}

// Puts each of the load's rows in its place, apart from those whose place is `nowhere`. Fails if a
// place has been filled already.
pub fn Table.put(edit self, load: Load, wanted: [Place], nowhere: Place) {
  size = @shape.words
  edit words = @words[..]
  for place in wanted.first_items(look_ahead) { prefetch_row(words, place, size) }
  for row, place in wanted {
    if wanted.get(row + look_ahead) is some(later) { prefetch_row(words, later, size) }
    if place == nowhere { continue }
    edit stored = words.chunk(place, size)
    if stored[0] & filled_mark != 0 { fail Flawed {} }
    for at, edit word in stored { word = load.words[at * load.rows + row] }
  }

  for outlier in load.outliers {
    place = wanted[outlier.row]
    if place != nowhere {
      @outliers[batch_of(place)].push(Outlier { ..outlier, row: u16(row_of(place)) })
    }
  }
}

pub fn Table.is_filled(self, place: Place) -> Bool {
  @words[Int(place) * @shape.words] & filled_mark != 0
}

// Each column's numbers in these rows of a batch. The rows rise.
pub simd fn Table.columns(self, batch: Size, rows: [Row]) -> List<List<Total>> {
  size = @shape.words
  stored = @words.chunk(batch, batch_size * size)
  var planes = List.filled(size * rows.size, u64(0))
  for word in 0..size {
    for at, edit copied in planes.chunk(word, rows.size) { copied = stored[rows[at] * size + word] }
  }

  var found = List<List<Total>>()
  for field in @shape.fields {
    found.push(unpack(planes.chunk(field.word, rows.size), field.shift, field.largest))
  }

  for outlier in @outliers[batch] {
    at = rows.partition_point(row => row < outlier.row)
    if rows.get(at) == outlier.row { found[outlier.column][at] = outlier.number }
  }

  found
}

simd fn unpack(words: [u64], shift: Bits, largest: Total) -> List<Total> {
  var numbers = List<Total>()
  for word in words { numbers.push(Int((word >> shift) & u64(largest))) }
  numbers
}
