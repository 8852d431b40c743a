// Saves a payday's folder. Its files can only be written one after another, by one core, so the
// other cores prepare their next parts meanwhile, and no file is ever whole in memory.
import cores
import error
import file_trees
import queue { Queue }
import system
import ./reports { Part }
import ./row_writer { RowWriter }
import ./tally { Tally }
import ./workforce { Workforce }

// The writing core can't keep up with more than a few others.
const most_helpers = 7
const parts_ahead_per_core = 3
const most_parts_ahead = (most_helpers + 1) * parts_ahead_per_core

// A part of a file, on its way to be prepared or back. `out` is used again for later parts.
type Job { number: Size, part: Part, out: RowWriter, tallies: List<Tally> = [] }

locked port Helpers = cores.Crew<Int>
locked port Waiting = Queue<Job> { handle }
locked port Prepared = Queue<Job> { handle }

fn waiting(take request: queue.Request<Job>) -> queue.Response<Job> { Waiting.handle(request) }

fn prepared(take request: queue.Request<Job>) -> queue.Response<Job> { Prepared.handle(request) }

// The folder appears whole or not at all, and never replaces one that's there. Returns the summary.
pub fn save(folder: Path, workers: Workforce) -> Text {
  // A small workforce has three parts of totals, and isn't worth a thread.
  helpers = (reports.totals_parts(workers).size - 3).clamp(0, min(cores.count() - 1, most_helpers))
  with Helpers = cores.Crew<Int>.new(),
      Waiting = Queue<Job>.new(most_parts_ahead),
      Prepared = Queue<Job>.new(most_parts_ahead) {
    if helpers == 0 { return write_folder(folder, workers, 1) }
    cores.with_threads(
      Helpers,
      () => {
        // If a thread is refused, the writing core does its share.
        for helper in 0..helpers { _ = Helpers.start(helper) }
        summary = write_folder(folder, workers, (helpers + 1) * parts_ahead_per_core)
        queue.close(waiting)
        summary
      },
      _ => {
        while queue.pop(waiting) is :ok(job) { _ = queue.put(prepared, prepare(job, workers)) }
      },
    )
  }
}

fn prepare(take job: Job, workers: Workforce) -> Job {
  job.out.clear()
  job.tallies = reports.write(edit job.out, job.part, workers)
  job
}

fn write_folder(folder: Path, workers: Workforce, ahead: Int) -> Text {
  options = system.TreeOptions { max_total_bytes: Size.largest() }
  var tallies = List<Tally>()
  file_trees.save_tree_with(folder, options, (edit tree) => {
    tree.add_file("slips.csv", add => {
      tallies = write_parts(reports.slips_parts(workers), workers, ahead, add)
    })

    tree.add_file("totals.csv", add => {
      _ = write_parts(reports.totals_parts(workers), workers, ahead, add)
    })

    tree.add_file("postponed.csv", add => {
      _ = write_parts(reports.postponed_parts(workers, tallies), workers, ahead, add)
    })
  })

  tally.summary(tallies, workers.ledger.has_taxable_pay)
}

// Passes the parts' bytes to `add` in order, with up to `ahead` of them under way.
fn write_parts(
  parts: [Part],
  workers: Workforce,
  ahead: Int,
  add: fn([u8]) fails error.Error,
) -> List<Tally> {
  for number, part in parts.first_items(ahead) { hand_out(Job { number, part, out: RowWriter() }) }
  var arrived = Map<Size, Job>(), tallies = List<Tally>()
  for number in 0..parts.size {
    while not arrived.has(number) {
      job = next_prepared(workers)
      arrived[job.number] = job
    }

    var job = arrived.swap_remove(number) else panic("it has arrived")
    add(job.out.bytes())
    tallies.append(job.tallies.take())
    if parts.get(number + ahead) is some(part) {
      hand_out(Job { number: number + ahead, part, out: take job.out })
    }
  }

  tallies
}

fn hand_out(take job: Job) {
  if not queue.try_put(waiting, job) { panic("the queue has room for every job under way") }
}

// Rather than wait for a helper, this prepares a part itself.
fn next_prepared(workers: Workforce) -> Job {
  if queue.try_pop(prepared) is :ok(job) { return job }
  if queue.try_pop(waiting) is :ok(job) { return prepare(job, workers) }
  :ok(job) = queue.pop(prepared) else fail error.other("the payday was interrupted")
  job
}
