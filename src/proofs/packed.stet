// Why a number comes out of its place as it went in, and changes no other.
part of packed

spec fn mask_of(field: Field) -> u64 { u64(field.largest) <<% field.shift }

spec fn value_in(word: u64, field: Field) -> Int { (word >> field.shift) & u64(field.largest) }

spec fn with_low_bits(word: u64, field: Field, number: Int) -> u64 {
  word | ((u64.wrap(number) <<% field.shift) & mask_of(field))
}

spec fn is_marked(word: u64) -> Bool { word & filled_mark != 0 }

spec fn is_below(mask: u64, bits: Int) -> Bool { bits >= 64 or (bits >= 0 and mask >> bits == 0) }

// It's a run of bits that's inside its word, and isn't the mark.
spec fn is_sound(field: Field) -> Bool {
  u64(field.largest) & (u64(field.largest) +% 1) == 0
    and mask_of(field) >> field.shift == field.largest
    and not (field.word == 0 and is_marked(mask_of(field)))
}

spec fn are_apart(fields: [Field], words: Int) -> Bool {
  every at, field in fields {
    field.word < words and is_sound(field) and every other in 0..fields.size {
      other == at
        or fields[other].word != field.word
        or mask_of(fields[other]) & mask_of(field) == 0
    }
  }
}

spec fn has_bits(field: Field, bits: Int) -> Bool {
  0 < bits < 64 and field.shift + bits <= 64 and field.largest == Int.max_value() >> (63 - bits)
}

proof fn fills_its_bits(field: Field, bits: Int) {
  require has_bits(field, bits), field.word > 0 or field.shift > 0
  claim is_sound(field) by bits
  claim is_below(mask_of(field), field.shift + bits) by bits
}

proof fn comes_after(mask: u64, field: Field, bits: Int) {
  require has_bits(field, bits), is_below(mask, field.shift)
  claim mask & mask_of(field) == 0 and mask_of(field) & mask == 0 by bits
  claim is_below(mask, field.shift + bits) by bits
}

proof fn adds_to_one_field(word: u64, field: Field, other: Field, number: Int) {
  require is_sound(field), is_sound(other), Int.min_value() <= number <= Int.max_value()

  spec after = with_low_bits(word, field, number)
  claim if is_marked(word) { is_marked(after) } by bits
  claim if value_in(word, field) == 0 and 0 <= number <= field.largest {
    value_in(after, field) == number
  } by bits

  claim if mask_of(other) & mask_of(field) == 0 {
    value_in(after, other) == value_in(word, other)
  } by bits
}

// The words are in chunks of `size`. Any that aren't there count as zeros.
spec fn word_in(words: [u64], chunk: Int, size: Int, at: Int) -> u64 {
  words.get(chunk * size + at) else 0
}

spec fn kept_aside(outliers: [Outlier], row: Int, column: Int) -> Int? {
  claim if result is some(number) {
    number > 0 and any outlier in outliers { outlier.row == row }
  }

  last = try outliers.last()
  if last.row == row and last.column == column { return last.number }
  kept_aside(outliers[..outliers.size - 1], row, column)
}

spec fn aside_at(batches: [List<Outlier>], place: Int, column: Int) -> Int? {
  kept_aside(batches.get(place / batch_size) else [], place % batch_size, column)
}

spec fn keeps_marks(was: [u64], now: [u64], size: Int) -> Bool {
  every place: Int {
    if is_marked(word_in(was, place, size, 0)) { is_marked(word_in(now, place, size, 0)) }
  }
}

spec fn are_distinct(wanted: [Place], nowhere: Place) -> Bool {
  every row, place in wanted {
    place == nowhere or every earlier in 0..row { wanted[earlier] != place }
  }
}

// The load's first rows have been copied to these places, which were free, and the rest is as it
// was.
spec fn has_copied(
  was: [u64],
  now: [u64],
  size: Int,
  load: Load,
  wanted: [Place],
  nowhere: Place,
) -> Bool {
  are_distinct(wanted, nowhere)
    and (every row, place in wanted {
      if place != nowhere {
        not is_marked(word_in(was, place, size, 0)) and every at in 0..size {
          word_in(now, place, size, at) == word_in(load.words, at, load.rows, row)
        }
      }
    })
    and every place: Place {
      if place == nowhere or not wanted.has(place) {
        every at in 0..size {
          word_in(now, place, size, at) == word_in(was, place, size, at)
        }
      }
    }
}

spec fn have_moved(
  was: [List<Outlier>],
  now: [List<Outlier>],
  loaded: [Outlier],
  wanted: [Place],
  nowhere: Place,
) -> Bool {
  now.size == was.size
    and (every batch, listed in now {
      every outlier in listed {
        was[batch].has(outlier)
          or (outlier.row < batch_size and any moved in loaded {
            moved.row < wanted.size
              and wanted[moved.row] == batch * batch_size + outlier.row
              and wanted[moved.row] != nowhere
              and moved.column == outlier.column
          })
      }
    })
    and (every row, place in wanted {
      every column: Size {
        if place != nowhere {
          aside_at(now, place, column)
            == (kept_aside(loaded, row, column) else aside_at(was, place, column))
        }
      }
    })
    and every place: Place {
      every column: Size {
        if place == nowhere or not wanted.has(place) {
          aside_at(now, place, column) == aside_at(was, place, column)
        }
      }
    }
}

proof fn has_put(was: Table, now: Table, load: Load, wanted: [Place], nowhere: Place) {
  require now.shape == was.shape, load.has_shape(was.shape), wanted.size == load.rows
  require has_copied(was.words, now.words, was.shape.words, load, wanted, nowhere)
  require have_moved(was.outliers, now.outliers, load.outliers, wanted, nowhere)
  claim every row, place in wanted {
    every column in 0..was.shape.columns() {
      place == nowhere or now.number(place, column) == load.number(was.shape, row, column)
    }
  }

  claim every place: Place {
    every column in 0..was.shape.columns() {
      if place == nowhere or not wanted.has(place) {
        now.number(place, column) == was.number(place, column)
      }
    }
  }
}
