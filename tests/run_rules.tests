// The rules for the demo and README.md's examples, tried on drawn runs that overlap.

import tasks
import server/scenarios { CommandResult, run_command, wait, write_file }
import ./helpers { log_files }
import ./machine {
  check_against_kept, files_holding, names_in_folder, names_up_to, path_of, run_writing_example,
  with_log,
}

with scenarios

table Program         | files_added: Int {
  add                 | 1
  add_with_receipts   | 1
  writing_example     | 2
  check               | 0
  check_with_receipts | 0
}

// It starts after this many milliseconds.
data Run { program: Program, delay: u8 }

// What an earlier writer left in the last of two files.
type Ending = whole | torn_entry | torn_header

fn with_ending(ending: Ending, scene: fn()) {
  with_log(2, () => {
    last = log_files(2)[1]
    match ending {
      :whole => {}
      :torn_entry => write_file(path_of(2), last[..150])
      :torn_header => write_file(path_of(2), concat([last[..40], List.filled(600, u8(0))]))
    }

    scene()
  })
}

fn run_together(runs: [Run]) -> List<CommandResult> {
  tasks.map_index(runs.size, at => {
    wait(1ms * (runs[at].delay % 32))
    match runs[at].program {
      :add => run_command("add logs 'entry {at}' end")
      :add_with_receipts => run_command("add logs 'entry {at}' end --receipts safe/receipts")
      :writing_example => run_writing_example()
      :check => run_command("check logs")
      :check_with_receipts => run_command("check logs --receipts safe/receipts")
    }
  })
}

test "however runs overlap, each writer succeeds and has files of its own" (
  runs: [Run; 4],
  ending: Ending,
) {
  with_ending(ending, () => {
    results = simulate(only: [], () => run_together(runs))
    for at, run in runs {
      expect not results[at].stdout.contains("tampered")
      if run.program.files_added > 0 { expect results[at].exit_code == 0 }
      if run.program is :add | :add_with_receipts { expect files_holding("entry {at}") == 1 }
    }

    added = runs.sum(run => run.program.files_added)
    is_restarted = ending is :torn_header and added > 0
    expect names_in_folder() == names_up_to(added + if is_restarted { 1 } else { 2 })
    expect check_against_kept().verdict()
      == if ending is :whole or is_restarted { :intact } else { :torn }
  })
}
