// Callers copy README.md's examples, so those are the programs that the tests run.

import server/scenarios { CommandResult, remove_file, write_file }
import ./helpers { header_size, receipt_of, true_file }
import ./machine {
  check_against_kept, kept_receipts, path_of, run_checking_example, run_routine,
  run_writing_example, with_log,
}

const readme: [u8] = embed "../README.md"
const examples = embed "../examples/"

test "README.md has each example as it is in examples/" {
  expect readme.utf8_lossy().count("```stet\n") == examples.size
  for (_, source) in examples {
    (_, code) = source.cut('\n')
    shown = (code else []).replace("import logchain", "import acme/logchain")
    expect readme.contains(concat(["```stet\n", shown, "```\n"]))
  }
}

test "the checking example passes an untouched log, and names each problem" with scenarios {
  with_log(5, () => {
    expect run_checking_example() == CommandResult { stdout: "verdict: intact\n" }

    for number in [1, 2, 4] { remove_file(path_of(number)) }
    write_file(path_of(9), true_file(4))
    write_file(path_of(3), true_file(3)[..header_size])
    write_file("logs/notes.txt", "")
    result = run_checking_example()
    expect result.exit_code == 1
    expect result.stdout.lines() == [
      "files 1 to 2 are missing",
      "00000009.log is file 4",
      "00000003.log: its head isn't the one that the next file records",
      "notes.txt: its name isn't a log file's",
      "verdict: tampered",
    ]
  })
}

test "the examples write a log, and keep a receipt for it" with scenarios {
  with_log(0, () => {
    expect run_writing_example() == CommandResult { stdout: "intact, with 2 files\n" }
    expect run_routine() == CommandResult { stdout: "intact\n" }
    expect run_routine() == CommandResult { stdout: "00000002.log: matched\nintact\n" }
    expect kept_receipts() == List.filled(2, check_against_kept().receipt())
  })
}

test "the routine's receipt gets a line of its own" with scenarios {
  with_log(2, () => {
    write_file("safe/receipts", "{receipt_of(1)}{each("", "\n", "\r\n")}")
    expect run_routine().exit_code == 0 and kept_receipts() == [receipt_of(1), receipt_of(2)]
  })
}
