// Files that have been cut off, or damaged in some other way.
import sim
import server/scenarios { write_file }
import ../plain_command { cut_off }
import ../samples
import ../source
import ./against_plain { any_piece_size, with_samples }
import ./harness {
  check_refused, cy_and_di, example_rules, example_timesheet, example_totals, is_saved, only_cy,
  pay, pension_rules, with_files,
}

test "a rate that's cut short isn't paid" with scenarios {
  with_files(pension_rules, "worker,hours,rate\ncy,62,3", cy_and_di, () => {
    check_refused(pay(), "timesheet.csv: {cut_off}")
  })
}

test "a debt that's cut short isn't carried forward" with scenarios {
  with_files(pension_rules, only_cy, cy_and_di[..cy_and_di.size - 5], () => {
    check_refused(pay(), "totals.csv: {cut_off}")
  })
}

test "a header needs its line ending too, but an empty file has no line to end" with scenarios {
  (timesheet, mistake) = each(
    ("worker,hours,rate", cut_off),
    ("worker,hours,rate\r", cut_off),
    ("", `there's no "worker" column`),
  )

  with_files(pension_rules, timesheet, cy_and_di, () => {
    check_refused(pay(), "timesheet.csv: {mistake}")
  })
}

// Leaves just these bytes of a sound file. Only a cut between rows may go unnoticed.
fn check_cut(name: Str, kept: [u8]) {
  write_file(name, kept)
  if kept.utf8() is none {
    check_refused(pay(), "\"{name}\": it isn't UTF-8 text", exit_code: 2)
  } else if not kept.ends_with("\n") {
    check_refused(pay(), "{name}: {cut_off}")
  } else if kept.count(byte => byte == '"') % 2 == 1 {
    result = pay()
    expect result.exit_code == 1 and result.stderr.contains("{name}: a quote isn't closed")
  }
}

test "nobody is paid from a file that stops partway through a line" (workers: u8) with scenarios {
  files = samples.any_files(workers % 12, most_mistakes: 0, with_new: false)
  (name, whole) = sim.one_of([("timesheet.csv", files.timesheet), ("totals.csv", files.totals)])
  kept = whole.bytes[..1 + Sim.below(whole.size)]
  with_samples(files, any_piece_size(), () => check_cut(name, kept))
}

test "a cut inside a character, a CRLF or quotes is refused too" with scenarios {
  whole = "worker,hours,rate\r\ncy,62,30.00\r\n\"zo\né\",1,\"2\"\r\n"
  kept = whole.bytes[..each(1..whole.size)]
  with_files(piece_size: each(16, source.usual_piece_size), () => check_cut("timesheet.csv", kept))
}

test "a damaged file is paid or refused, and never crashes the command" (
  which: u8,
  position: u16,
  new_byte: u8?,
) with scenarios {
  example = [
    ("rules.json", example_rules),
    ("timesheet.csv", example_timesheet),
    ("totals.csv", example_totals),
  ]
  (name, contents) = example[which % example.size]
  var damaged = copy contents.bytes
  at = position % damaged.size
  if new_byte is some(byte) { damaged[at] = byte } else { damaged.truncate(at) }
  with_files(() => {
    write_file(name, damaged)
    code = pay().exit_code
    expect if damaged.utf8() is none { code == 2 } else { code is 0 | 1 }
    expect is_saved() == (code == 0)
  })
}
