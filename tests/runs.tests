// Runs of the demo and of README.md's examples that overlap, are killed or lose power.

import io
import logchain { Gap }
import sim
import tasks
import server/scenarios {
  kill, main_host, power_loss, write_file, remove_file, run_command, start_command, wait,
}
import ./helpers { name_of, receipt_of, true_file }
import ./machine {
  check_against_kept, files_holding, kept_receipts, names_in_folder, names_up_to, path_of,
  run_routine, run_writing_example, with_log,
}

with scenarios

// No run here makes this many file operations, so pausing at each one up to it leaves none out.
const most_operations = 100

test "eight adds that start together each get a file and a receipt" {
  count = each(2, 0)
  with_log(count, () => {
    results = simulate(only: [], () => tasks.map_index(8, run => {
      run_command("add logs 'entry {run}' --receipts safe/receipts")
    }))

    expect results.all(result => result.exit_code == 0)
    expect names_in_folder() == names_up_to(count + 8)
    for run in 0..8 { expect files_holding("entry {run}").size == 1 }
    expect kept_receipts().map(receipt => receipt.file_name()).sorted()
      == names_up_to(count + 8)[count..]
    expect check_against_kept().verdict() == :intact
  })
}

test "two runs of the writing example that start together each write their own files" {
  with_log(2, () => {
    results = simulate(only: [], () => tasks.map_index(2, _ => run_writing_example()))
    expect results.all(result => result.exit_code == 0)
    expect names_in_folder() == names_up_to(6) and check_against_kept().verdict() == :intact
  })
}

test "a writer waits for another program's turn to end, and a check doesn't" {
  with_log(2, () => {
    waiting = main_host().run_function(() => {
      _turn = io.lock("logs/")
      writers = [start_command("add logs x"), start_command("", program: "write_log")]
      wait(5s)
      expect run_command("check logs --receipts safe/receipts").exit_code == 0
      expect run_routine().exit_code == 0 and names_in_folder() == names_up_to(2)
      writers
    })

    for writer in waiting { expect writer.wait_for_exit(1s) == 0 }
    expect names_in_folder() == names_up_to(5) and check_against_kept().verdict() == :intact
  })
}

test "the routine doesn't lose a receipt that an add keeps meanwhile" {
  with_log(5, () => {
    operation = each(1..=most_operations)
    (routine, adding) = sim.pause_at_file_operation(operation, 5s, run_routine, _ => {
      run_command("add logs x --receipts safe/receipts")
    })

    if operation == most_operations { expect adding is none }
    added = adding else run_command("add logs x --receipts safe/receipts")
    expect routine.exit_code == 0 and added.exit_code == 0 and kept_receipts().size == 2

    remove_file(path_of(6))
    report = check_against_kept()
    expect report.missing == [Gap { first: 6, last: 6 }] and report.verdict() == :tampered
  })
}

test "two runs of the routine that start together each keep a receipt" {
  with_log(5, () => {
    results = simulate(only: [], () => tasks.map_index(2, _ => run_routine()))
    expect results.all(result => result.exit_code == 0)
    expect kept_receipts() == [receipt_of(5), receipt_of(5)]
  })
}

fn expect_no_alarm(last_files: [Int]) {
  expect last_files.any(last => names_in_folder() == names_up_to(last))
  expect run_command("check logs").stdout.lines().last() is some(verdict)
    and verdict is "verdict: intact" | "verdict: torn"
}

test "an add that's killed at any moment raises no alarm, and holds nobody up" {
  with_log(2, () => {
    if each(false, true) {
      write_file(path_of(3), concat([true_file(3)[..40], List.filled(600, u8(0))]))
    }

    operation = each(1..=most_operations)
    (_, killed) = sim.pause_at_file_operation(
      operation,
      5s,
      () => run_command("add logs x y"),
      _ => {
        expect_no_alarm([2, 3])
        kill()
      },
    )

    if operation == most_operations { expect killed is none }
    expect_no_alarm([2, 3])
    expect start_command("add logs z").wait_for_exit(1s) == 0
    expect_no_alarm([3, 4])
  })
}

test "a hidden file that's there anyway is unparsed, and doesn't stop an add" {
  with_log(2, () => {
    hidden = ".00000003.log.7a312d39107549d6.saving~"
    write_file("logs/{hidden}", "")
    expect run_command("add logs x").exit_code == 0
    report = check_against_kept()
    expect report.chain.size == 3 and report.unparsed.map(file => file.name) == [hidden]
  })
}

test "what an add wrote outlasts a power cut once it has exited with 0" {
  with_log(2, () => {
    expect run_command("add logs 'entry 1' 'entry 2'").exit_code == 0
    power_loss()
    expect files_holding("entry 2") == [name_of(3)] and check_against_kept().verdict() == :intact
  })
}
