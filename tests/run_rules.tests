// The rules for the demo and README.md's examples, tried on drawn runs that overlap, are killed or
// lose power.

import grants
import sim
import tasks
import server/scenarios {
  CommandResult, kill, main_host, power_loss, run_command, start_command, wait, write_file,
}
import ./helpers { first_entry_end, header_size, inside_last_entry, name_of, statuses, true_file }
import ./machine {
  check_against_kept, files_holding, kept_receipts, run_routine, names_in_folder, names_up_to,
  path_of, run_writing_example, with_log,
}

with scenarios

table Program         | files_added: Int {
  add                 | 1
  add_with_receipts   | 1
  writing_example     | 2
  check               | 0
  check_with_receipts | 0
  routine             | 0
}

// It starts after this many milliseconds.
data Run { program: Program, delay: u8 }

// What an earlier writer left in the last of two files.
type Ending = whole | unsynced_entry | torn_entry | torn_header

fn with_ending(ending: Ending, scene: fn()) {
  with_log(2, () => {
    last = true_file(2)
    match ending {
      :whole => {}
      :unsynced_entry => {
        write_file(path_of(2), last[..first_entry_end])
        unsynced = last[first_entry_end..]
        main_host().run_function(() => grants.writable("logs").append(name_of(2), unsynced))
      }
      :torn_entry => write_file(path_of(2), last[..inside_last_entry])
      :torn_header => write_file(path_of(2), concat([last[..40], List.filled(600, u8(0))]))
    }

    scene()
  })
}

// An add's last entry is "entry {id}", and follows one that spans several of the disk's sectors.
fn run_program(program: Program, id: Int) -> CommandResult {
  adding = "add logs {"x".repeat(1200)} 'entry {id}'"
  match program {
    :add => run_command(adding)
    :add_with_receipts => run_command("{adding} --receipts safe/receipts")
    :writing_example => run_writing_example()
    :routine => run_routine()
    :check => run_command("check logs")
    :check_with_receipts => run_command("check logs --receipts safe/receipts")
  }
}

fn run_together(runs: [Run]) -> List<CommandResult> {
  tasks.map_index(runs.size, at => {
    wait(1ms * (runs[at].delay % 32))
    run_program(runs[at].program, at)
  })
}

fn raises_alarm(result: CommandResult) -> Bool {
  result.stdout.contains("tampered") or result.stdout.contains("unverified")
}

test "however runs overlap, each writer succeeds and has files of its own" (
  runs: [Run; 4],
  ending: Ending,
) {
  with_ending(ending, () => {
    results = simulate(only: [], () => run_together(runs))
    for at, run in runs {
      expect not raises_alarm(results[at])
      if run.program.files_added > 0 { expect results[at].exit_code == 0 }
      if run.program is :add | :add_with_receipts { expect files_holding("entry {at}").size == 1 }
    }

    added = runs.sum(run => run.program.files_added)
    is_restarted = ending is :torn_header and added > 0
    expect names_in_folder() == names_up_to(added + if is_restarted { 1 } else { 2 })
    expect check_against_kept().verdict()
      == if ending is :whole | :unsynced_entry or is_restarted { :intact } else { :torn }
  })
}

// Runs the function, and expects the kept receipts only to grow meanwhile.
fn watching_receipts(f: concurrent fn() -> List<CommandResult>) -> List<CommandResult> {
  (results, _) = tasks.all(f, () => {
    var seen = kept_receipts()
    for _ in 0..150 {
      wait(1ms)
      now = kept_receipts()
      expect now.first_items(seen.size) == seen
      seen = now
    }
  })

  results
}

test "however runs overlap, each keeps its receipt, and none loses another's" (
  runs: [Run; 4],
  ending: Ending,
) {
  with_ending(ending, () => {
    results = simulate(only: [], () => watching_receipts(() => run_together(runs)))
    kept = kept_receipts().map(receipt => receipt.file_name())
    expect kept.size >= runs.count(run => run.program is :routine)
    for at, run in runs {
      if run.program is :routine { expect results[at].exit_code == 0 }
      if run.program is :add_with_receipts { expect kept.has(files_holding("entry {at}")[0]) }
    }

    expect statuses(check_against_kept()).all(status => status is :matched)
  })
}

fn expect_only_an_untouched_log() {
  expect names_in_folder() == names_up_to(names_in_folder().size)
  expect check_against_kept().verdict() is :intact | :torn
}

test "whichever runs are killed, and whenever, the folder holds just an untouched log" (
  runs: [Run; 2],
  ending: Ending,
) {
  with_ending(ending, () => {
    results = simulate(only: [:crash], () => run_together(runs))
    expect not results.any(raises_alarm)
    expect_only_an_untouched_log()

    expect start_command("add logs later").wait_for_exit(1s) == 0
    expect_only_an_untouched_log()
  })
}

// The verdict may be unverified, since a power cut can leave unsynced entries malformed. It
// mustn't do that to a header, which alone vouches for the file before it.
fn expect_nothing_lost(programs: [Program], results: [CommandResult]) {
  report = check_against_kept()
  expect report.verdict() is not :tampered and statuses(report).all(status => status is :matched)
  expect names_in_folder() == names_up_to(names_in_folder().size)
  expect report.unparsed.all(file => file.reason is :malformed_entry(at) and at >= header_size)

  kept = kept_receipts().map(receipt => receipt.file_name())
  for id, program in programs {
    if results[id].exit_code != 0 { continue }
    if program is :add | :add_with_receipts { expect files_holding("entry {id}").size == 1 }
    if program is :add_with_receipts { expect kept.has(files_holding("entry {id}")[0]) }
    if program is :routine { expect not kept.is_empty() }
  }
}

test "whenever runs that overlap lose power, nothing is accused, and what they finished stays" (
  runs: [Run; 2],
  ending: Ending,
) {
  with_ending(ending, () => {
    results = simulate(only: [:power_loss], () => run_together(runs))
    power_loss()
    expect_nothing_lost(runs.map(run => run.program), results)
  })
}

// A run is stopped before this file operation, if it gets that far.
type Operation = Int where 1 <= it <= 70

// The power is cut too if there's a seed, which picks what's lost.
data Stop { program: Program, before: Operation, seed: u8? }

test "however kills and power cuts follow each other, nothing is accused, and a writer carries on" (
  stops: [Stop; 4],
  ending: Ending,
) {
  with_ending(ending, () => {
    var results = List<CommandResult>()
    for id, stop in stops {
      (result, _) = sim.pause_at_file_operation(
        stop.before,
        5s,
        () => run_program(stop.program, id),
        _ => kill(),
      )
      if stop.seed is some(seed) { main_host().edit_disk(disk => disk.restart(seed)) }
      results.push(result)
      expect_nothing_lost(stops[..=id].map(each => each.program), results)
    }

    expect run_command("add logs later --receipts safe/receipts").exit_code == 0
    power_loss()
    expect_nothing_lost(stops.map(each => each.program), results)
  })
}
