// A batch of rows of numbers, in which each column takes only as many bytes as its largest needs. A
// row's bytes are together, so fetching one out of order reads only a cache line or two.
import ./money { Total }
import ./places { Place, Row, batch_of, row_of }

type Width = u8 where it <= 8

// Every number is loaded and stored as eight bytes, so there are eight spare at the end.
pub type Packed { widths: List<Width>, row_size: Size, bytes: List<u8> }

const masks: [u64; 9] = [
  0, 0xff, 0xffff, 0xff_ffff, 0xffff_ffff, 0xff_ffff_ffff, 0xffff_ffff_ffff, 0xff_ffff_ffff_ffff,
  0x7fff_ffff_ffff_ffff,
]

// `numbers` go along the rows, and none is negative.
pub simd fn Packed.of(numbers: [Int], columns: Size) -> Packed {
  require columns > 0, numbers.size % columns == 0

  var bits = List.filled(columns, 0)
  for row in numbers.chunks(columns) {
    for column, number in row { bits[column] |= number }
  }

  widths: List<Width> = bits.map(all => Width(u8(u64(all).bit_width().ceil_div(8))))
  row_size = widths.sum(width => Int(width))
  var bytes = List.filled(numbers.size / columns * row_size + 8, u8(0)), at = 0
  for row in numbers.chunks(columns) {
    for column, number in row {
      bytes.store_le64(at, u64.wrap(number))
      at += widths[column]
    }
  }

  Packed { widths, row_size, bytes }
}

inline fn Packed.number_at(self, at: Int, width: Width) -> Total {
  Int(@bytes.load_le64(at) & masks[width])
}

// One column's numbers in these rows.
pub inline fn Packed.column<T: Plain>(
  self,
  column: Size,
  rows: [Row],
  convert: fn(Total) -> T,
) -> List<T> {
  start = @widths[..column].sum(width => Int(width))
  rows.map(row => convert(@number_at(start + row * @row_size, @widths[column])))
}

// Each column's numbers in the rows at these places.
pub fn gather(batches: [Packed], wanted: [Place], columns: Size) -> List<List<Total>> {
  var found: List<List<Total>> = List.filled_by(columns, _ => List.filled(wanted.size, 0))
  for number, place in wanted {
    if wanted.get(number + 16) is some(later) {
      coming = batches[batch_of(later)]
      coming.bytes.prefetch(row_of(later) * coming.row_size)
      coming.bytes.prefetch((row_of(later) + 1) * coming.row_size)
      coming.widths.prefetch(0)
    }

    batch = batches[batch_of(place)]
    var at = row_of(place) * batch.row_size
    for column, width in batch.widths[..columns] {
      found[column][number] = batch.number_at(at, width)
      at += width
    }
  }

  found
}
