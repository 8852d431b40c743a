// Reads the files that the options name, and makes one Workforce of them.
import cores
import ./input { Flawed, Mistake }
import ./lookalikes
import ./options { Options }
import ./rules_file
import ./source { PieceSize, Source }
import ./starters_file
import ./starting { MayStart }
import ./timesheet_file
import ./totals_file
import ./watched { Watched }
import ./workforce { Workforce }

// Finding workers in a large workforce is quicker in huge pages, but a small one would waste them.
const huge_totals_size = 64 << 20

// Fails with a Mistake, or with an io.Error if a file can't be read or changes meanwhile.
pub fn load(options: Options, piece_size: PieceSize) -> Workforce {
  files = Inputs.watch(options)
  if (files.totals.first?.size else 0) >= huge_totals_size { cores.use_huge_pages() }

  workers = files.read_each(options, piece_size) catch e {
    // A file that's half written may only seem to have a mistake, or to disagree with another.
    files.check_unchanged()
    fail e
  }

  files.check_unchanged()
  workers
}

// Every file that the payday reads.
data Inputs { rules: Watched, timesheet: Watched, totals: Watched, starters: Watched? }

fn Inputs.watch(options: Options) -> Inputs {
  Inputs {
    rules: Watched(options.rules.path()),
    timesheet: Watched(options.timesheet.path()),
    totals: Watched(options.totals.path()),
    starters: if options.starters is some(list) { Watched(list.path()) } else { none },
  }
}

fn Inputs.check_unchanged(self) {
  @rules.check_unchanged()
  @timesheet.check_unchanged()
  @totals.check_unchanged()
  if @starters is some(list) { list.check_unchanged() }
}

fn Inputs.read_each(self, options: Options, piece_size: PieceSize) -> Workforce {
  firm = parse_whole(@rules, text => rules_file.read(text))
  names = firm.deductions.map(deduction => deduction.name)
  (roster, index) = parse_in_pieces(
    @timesheet,
    piece_size,
    file => timesheet_file.read(file, names),
    text => timesheet_file.check(text, names),
  )

  may_be_new = totals_file.MayBeNew {
    workers: @who_may_start(options),
    deductions: options.new_deductions,
  }

  ledger = parse_in_pieces(
    @totals,
    piece_size,
    file => totals_file.read(file, names, roster.ids, index, may_be_new, firm.has_before_tax()),
    text => totals_file.check(text, names, may_be_new),
  )

  lookalikes.check(roster.ids, ledger.absent_ids)
  Workforce(firm, roster, ledger, options.new_year, options.drop_idle)
}

fn Inputs.who_may_start(self, options: Options) -> MayStart {
  list = @starters else return if options.new_workers { :anyone } else { :nobody }
  :only(parse_whole(list, text => starters_file.read(list.path.text(), text)))
}

// Holds all of a file in memory for `parse`, and puts the file's name before any mistake.
inline fn parse_whole<T: Owned>(file: Watched, parse: fn(take Text) -> T fails Mistake) -> T {
  text = file.read_text()
  parse(text) catch e { fail Mistake { message: "{file.path.text()}: {e.message}" } }
}

// Shares a CSV file among the cores. Its pieces come straight from the disk, unless it's small, is
// a pipe or has a mistake, and then from memory.
inline fn parse_in_pieces<T: Owned>(
  file: Watched,
  piece_size: PieceSize,
  read: fn(Source) -> T fails Flawed | Mistake,
  check: fn(Str) fails Mistake,
) -> T {
  source.read_large_file(file, piece_size, read)
    else parse_whole(file, text => source.read_text(text, piece_size, read, check))
}
