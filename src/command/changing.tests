// Files that change while the command is reading them.
import sim
import server/scenarios { main_host, read_file, run_command }
import ../source
import ./harness { check_refused, inputs, is_saved, pay, with_files, with_starters }

const input_names = ["rules.json", "timesheet.csv", "totals.csv", "starters.csv"]

type Change = grows | shrinks | is_rewritten | is_removed

fn change_file(name: Str, change: Change) {
  text = read_file(name) else panic("the file is missing")
  main_host().edit_disk(disk => match change {
    // Writing to `files` leaves the time as it was.
    :grows => disk.files[name].push('\n')
    :shrinks => disk.files[name].truncate(text.size - 1)
    :is_rewritten => disk.write_file(name, text)
    :is_removed => _ = disk.files.swap_remove(name)
  })
}

// Keeps each file's size and time, but no payday that reads any more of it can be paid.
fn spoil_inputs() {
  main_host().edit_disk(disk => {
    for name in input_names { disk.files[name].fill('?') }
  })
}

test "any change to any file is refused, until all of them have been read" with scenarios {
  (name, change) = (each(input_names), each(Change.all))
  piece_size = each(64, source.usual_piece_size)

  // The command starts with a look at each file.
  var operation = input_names.size, is_paid = false
  while not is_paid {
    operation += 1
    with_files(starters: "worker\neve\n", piece_size: piece_size, () => {
      undisturbed = run_command("{inputs} --out undisturbed {with_starters}")
      (result, _) = sim.pause_at_file_operation(
        operation,
        1m,
        () => pay(with_starters),
        _ => {
          spoil_inputs()
          change_file(name, change)
        },
      )

      is_paid = is_saved()
      if is_paid {
        expect result == undisturbed
      } else {
        check_refused(result, "\"{name}\": it has changed since it was read", exit_code: 2)
      }
    })
  }
}
