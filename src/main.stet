// The command: reads the firm's files, runs the payday, and saves three files in a new folder.
import cli
import file_trees
import io
import system
import ./input { Mistake }
import ./loading
import ./options { Options, read_options }
import ./saving
import ./source { PieceSize }

// Rule 7 in NOTES.md rests on this: the only way to write is the library's all-or-nothing folder.
claim never uses files except [
  files.read,
  file_trees.save_tree_with,
  file_trees.TreeWriter.add_file,
]

type Failure = refused(Text) | read_failed(Text) | write_failed(Text)

fn run(options: Options, piece_size: PieceSize) {
  workers = loading.load(options, piece_size) catch e {
    fail match e {
      Mistake(mistake) => Failure.refused(mistake.message)
      io.Error(reason) => Failure.read_failed("{reason}")
    }
  }

  folder = options.out.path()
  summary = saving.save(folder, workers) catch e {
    fail Failure.write_failed("{folder.text()}: {e}")
  }

  Console.print(summary)
  new_workers = workers.ledger.new_workers
  if new_workers > 0 {
    Console.print("Started {new_workers.with_noun("new worker", "new workers")} at zero")
  }

  if options.drop_idle {
    Console.print("Dropped {workers.count_dropped().with_noun("idle worker", "idle workers")}")
  }
}

fn report_error(exit_code: u8, message: Str) -> u8 {
  io.report(exit_code, "payroll: {system.unquoted_line(message)}")
}

// Tests pass a small size, so that small files have many pieces.
pub fn command(piece_size: PieceSize) -> u8 {
  options = read_options() catch e { return cli.report(e) }
  run(options, piece_size) catch failure {
    return match failure {
      :refused(message) => report_error(1, message)
      :read_failed(message) => report_error(2, message)
      :write_failed(message) => report_error(3, message)
    }
  }

  0
}

fn main() -> u8 { command(source.usual_piece_size) }
