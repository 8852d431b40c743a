// Finds two ids that a reader would take for one. They'd make one worker into two, each with their
// own ceilings, and nobody who looked at the files could see why.
import unicode
import ./ids { Ids }
import ./input { Mistake }

// An id, and the file to look for it in.
data Sighting { id: Text, file: Text }

// All the ids are different already. `absent` has those that are only in the totals.
pub fn check(paid: [Ids], absent: [Ids]) {
  files = [("timesheet", paid), ("totals", absent)]

  // Of two ids that look the same, at least one isn't spelled as it looks. Few are like that.
  var disguised = Map<Text, Sighting>()
  for (file, batches) in files {
    for batch in batches {
      if batch.are_printable_ascii() { continue }
      for row in 0..batch.count() {
        id = batch.text(row)
        look = look_of(id)
        if look == id { continue }
        if disguised.get(look) is some(first) { fail mix_up(first, Sighting { id, file }) }
        disguised[look] = Sighting { id, file }
      }
    }
  }

  if disguised.is_empty() { return }
  for (file, batches) in files {
    for batch in batches {
      for row in 0..batch.count() {
        id = batch.text(row)
        if disguised.get(id) is some(first) { fail mix_up(first, Sighting { id, file }) }
      }
    }
  }
}

const braille_blank = '\u{2800}'
const object_replacement = '\u{fffc}'

fn is_unseen(char: Char) -> Bool {
  unicode.is_default_ignorable(char)
    or unicode.category(char) is :format
    or char == object_replacement
}

// The id without what can't be seen, with plain spaces, and with accents joined to their letters.
fn look_of(id: Str) -> Text {
  var seen = ""
  for char in id.chars {
    if char is ' '..='~' {
      seen.push_char(char)  // The commonest need no looking up.
    } else if char.is_space() or char == braille_blank {
      seen.push(' ')
    } else if not is_unseen(char) {
      seen.push_char(char)
    }
  }

  unicode.nfc(seen.trim())
}

fn mix_up(first: Sighting, second: Sighting) -> Mistake {
  Mistake { message: "{first.spelled_out()} and {second.spelled_out()} look like the same id" }
}

// Shows each character that isn't printable ASCII by its number, so that the difference is seen.
fn Sighting.spelled_out(self) -> Text {
  shown =
    @id.chars.map(char => if char is ' '..='~' { "{char}" } else { "\\u\{{Int(char).hex(1)}}" })
  "\"{shown.join("")}\" in the {@file}"
}
