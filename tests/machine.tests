// Runs the demo and README.md's examples as processes of one simulated machine, whose log is in
// logs/ and whose receipts are in safe/receipts.

import grants
import io
import logchain { Receipt, Report }
import server/scenarios {
  CommandResult, main_host, read_file, read_file_bytes, run_command, write_file,
}
import ../demo/main as demo
import ../examples/check_log
import ../examples/keep_receipt
import ../examples/write_log
import ./helpers { log_files, name_of }

// Starts with a log of `count` files, and an empty file for receipts.
pub fn with_log(count: Int, scene: fn()) {
  scenarios.run(demo.main, autostart: false, other_programs: name => example(name), () => {
    for at, file in log_files(count) { write_file(path_of(at + 1), file) }
    write_file("safe/receipts", "")
    scene()
  })
}

fn example(name: Str) -> u8 {
  match name {
    "check_log" => check_log.main()
    "write_log" => write_log.main()
    else => keep_receipt.main()
  }
}

pub fn run_checking_example() -> CommandResult { run_command("", program: "check_log") }

pub fn run_writing_example() -> CommandResult { run_command("", program: "write_log") }

pub fn run_routine() -> CommandResult { run_command("", program: "keep_receipt") }

pub fn path_of(number: Int) -> Text { "logs/{name_of(number)}" }

pub fn kept_receipts() -> List<Receipt> {
  text = read_file("safe/receipts") else panic("the file of receipts is gone")
  text.lines().map(line => Receipt.parse(line))
}

pub fn check_against_kept() -> Report {
  kept = kept_receipts()
  main_host().run_function(() => logchain.check_against(grants.readable("logs"), kept))
}

pub fn names_in_folder() -> List<Text> { main_host().run_function(() => io.list_names("logs")) }

pub fn names_up_to(last: Int) -> List<Text> { List.filled_by(last, at => name_of(at + 1)) }

pub fn files_holding(text: Str) -> List<Text> {
  names_in_folder().filter(name => (read_file_bytes("logs/{name}") else []).contains(text))
}
