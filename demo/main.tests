// In the files here, the header ends at byte 85, "door opened" at 137 and "door closed" at 189.
// A lone entry "x" ends at 127.

import system { FakeDisk, FakeEnv, FakeLog, FakeStdout }
import /tests/helpers { first_entry_end, name_of, receipt_of }

with Fs, Disk, FileInfo, FileControl = FakeDisk.new(), Log = FakeLog.new()

fn path_of(number: Int) -> Text { "logs/{name_of(number)}" }

fn remove_log_file(number: Int) { _ = Fs.files.swap_remove(path_of(number)) }

fn run(args: List<Text>) -> (u8, Text) {
  var stdout = FakeStdout.new()
  code = with Console = edit stdout, Env = FakeEnv { arguments: args } { main() }
  (code, stdout.out.utf8_lossy())
}

test "a torn log passes, and a tampered one doesn't" {
  for _ in 0..6 { expect run(["add", "logs", "door opened"]).0 == 0 }
  Fs.files["logs/00000006.log"].truncate(100)
  expect run(["check", "logs"]).0 == 0

  remove_log_file(1)
  Fs.files["logs/00000002.log"][100] ^= 1
  fourth = Fs.files.swap_remove("logs/00000004.log") else panic("it was just written")
  Fs.files["logs/00000009.log"] = fourth
  Fs.files["logs/\u{1b}[2J"] = []
  (code, printed) = run(["check", "logs"])
  expect code == 1
  expect printed.lines() == [
    "chained       00000006.log, torn at byte 85",
    "chained       00000005.log",
    "chained       00000003.log",
    "missing       file 1",
    "out of order  00000009.log: it's file 4",
    "replaced      00000002.log: the entry at byte 85 doesn't match its hash",
    `unparsed      \u{1b}[2J: its name isn't a log file's`,
    "verdict: tampered",
  ]
}

test "a malformed file is on the disk before a header vouches for it" (seed: u8) {
  expect run(["add", "logs"]).0 == 0
  grants.writable("logs").append("00000001.log", "not an entry")
  expect run(["add", "logs"]).0 == 0
  Disk.restart(seed)
  expect run(["check", "logs"]).1.ends_with("verdict: unverified\n")
}

fn add_with_receipts() -> u8 {
  run(["add", "logs", "door opened", "door closed", "--receipts", "kept"]).0
}

fn check_with_receipts() -> (u8, Text) { run(["check", "logs", "--receipts", "kept"]) }

fn kept_lines() -> List<Text> {
  Fs.files["kept"].utf8_lossy().lines().map(line => Text(line))
}

test "with receipts, the end of the log can't be dropped" {
  for _ in 0..3 { expect add_with_receipts() == 0 }
  expect check_with_receipts().0 == 0
  kept = kept_lines()
  expect kept.size == 3 and kept[2].starts_with("LGR1 3 189 3bd349c5")

  remove_log_file(3)
  expect run(["check", "logs"]).0 == 0
  (code, printed) = check_with_receipts()
  expect code == 1
  expect printed.lines() == [
    "chained       00000002.log",
    "chained       00000001.log",
    "missing       file 3",
    "matched       the receipt for 189 bytes of 00000001.log",
    "matched       the receipt for 189 bytes of 00000002.log",
    "broken        the receipt for 189 bytes of 00000003.log",
    "verdict: tampered",
  ]

  expect add_with_receipts() == 1
  expect kept_lines() == kept and not Fs.files.has("logs/00000003.log")
}

test "a receipt is only kept once its bytes are on the disk" (seed: u8) {
  if each(true, false) {
    expect add_with_receipts() == 0
  } else {
    expect run(["add", "logs", "door opened", "door closed"]).0 == 0
    expect check_with_receipts().0 == 0
  }

  Disk.restart(seed)
  expect kept_lines().size == 1 and kept_lines()[0].starts_with("LGR1 1 189 ")
  expect check_with_receipts().1.ends_with("verdict: intact\n")
}

test "a power cut while receipts are being kept never gets the log accused" (seed: u8) {
  Fs.power_loss_after = each(0..45)
  for _ in 0..2 { _ = add_with_receipts() }
  Disk.restart(seed)
  Fs.power_loss_after = -1
  expect add_with_receipts() == 0

  // The verdict may be unverified, since the cut can leave an unsynced file malformed.
  printed = check_with_receipts().1
  expect printed.count("matched ") == kept_lines().size and not printed.contains("tampered")
}

test "a mistyped receipt stops the check, and accuses nothing" {
  for _ in 0..2 { expect add_with_receipts() == 0 }
  Fs.files["kept"] = Fs.files["kept"].replace("LGR1 2 189", "LGR1 3 189")
  expect check_with_receipts() == (1, "") and Log.lines.any(line => line.contains("line 2 of"))
}

test "a new receipt gets a line of its own" {
  expect add_with_receipts() == 0
  _ = Fs.files["kept"].pop()
  expect add_with_receipts() == 0 and kept_lines().size == 2 and check_with_receipts().0 == 0
}

test "a log carries on with its old receipts once its oldest files have expired" {
  for _ in 0..5 { expect add_with_receipts() == 0 }
  for number in 1..=2 { remove_log_file(number) }
  expect check_with_receipts().0 == 1 and run(["check", "logs", "--expired", "2"]).0 == 0

  (code, printed) = run(["check", "logs", "--receipts", "kept", "--expired", "2"])
  expect code == 0
  expect printed.lines() == [
    "chained       00000005.log",
    "chained       00000004.log",
    "chained       00000003.log",
    "expired       the receipt for 189 bytes of 00000001.log",
    "expired       the receipt for 189 bytes of 00000002.log",
    "matched       the receipt for 189 bytes of 00000003.log",
    "matched       the receipt for 189 bytes of 00000004.log",
    "matched       the receipt for 189 bytes of 00000005.log",
    "verdict: intact",
  ]

  expect run(["add", "logs", "door opened", "--receipts", "kept", "--expired", "2"]) == (0, "")
  expect Fs.files["logs/00000006.log"].size == 137
  expect kept_lines().size == 6 and kept_lines()[5].starts_with("LGR1 6 137 ")
}

test "what's given as expired has to be a file's number" {
  number = each("0", "-1", "two", "9223372036854775808")
  expect run(["add", "logs", "--expired", number]) == (2, "") and Fs.files.is_empty()
}

test "an option that's given twice is refused, and changes nothing" {
  for _ in 0..5 { expect add_with_receipts() == 0 }
  remove_log_file(5)
  Fs.files["a"] = "{kept_lines()[4]}\n".bytes
  Fs.files["b"] = "{kept_lines()[0]}\n".bytes
  before = copy Fs.files

  command = each("check", "add")
  (option, first, second) = each(("--receipts", "a", "b"), ("--expired", "1", "2"))
  expect run([command, "logs", option, first, option, each(first, second)]) == (2, "")
  expect Log.lines.any(line => line.contains(option)) and Fs.files == before
}

test "an entry may be given twice" {
  expect run(["add", "logs", "x", "x"]).0 == 0
  var writer = Writer.new()
  expect Fs.files["logs/00000001.log"]
    == writer.header_entry() + writer.next_entry("x") + writer.next_entry("x")
}

test "an add that's refused for too high an expired number speaks of expiry" {
  for _ in 0..6 { expect run(["add", "logs", "door opened"]).0 == 0 }
  for number in 1..=2 { remove_log_file(number) }
  before = copy Fs.files
  expect run(["add", "logs", "door opened", "--expired", "60"]) == (1, "") and Fs.files == before
  expect Log.lines.any(line => line.contains("expired"))
}

fn add_files(count: Int) {
  for _ in 0..count {
    expect run(["add", "logs", "door opened", "door closed"]).0 == 0
  }
}

test "a folder with nothing in it is empty, and doesn't pass" {
  io.make_folders("logs")
  expect run(["check", "logs"]) == (1, "verdict: empty\n")
}

test "a folder that isn't there gets no report, and isn't made" {
  expect run(["check", "logs"]) == (1, "") and not io.exists("logs")
}

test "a run of missing files gets one line, and a stray gets its reason" {
  add_files(5)
  for number in 2..=3 { remove_log_file(number) }
  Fs.files["logs/20270107.log"] = "started backup\n".bytes
  (code, printed) = run(["check", "logs"])
  expect code == 1
  expect printed.lines() == [
    "chained       00000005.log",
    "chained       00000004.log",
    "chained       00000001.log",
    "missing       files 2 to 3",
    "unparsed      20270107.log: it's a stray, with a log file's name but beyond the log's end",
    "verdict: tampered",
  ]
}

test "an emptied, a copied and a cut file each get their reason, and no receipt is kept" {
  add_files(5)
  Fs.files["kept"] = "{receipt_of(5)}\n".bytes
  Fs.files[path_of(2)] = []
  Fs.files[path_of(4)] = copy Fs.files[path_of(1)]
  Fs.files[path_of(5)].truncate(first_entry_end)
  (code, printed) = check_with_receipts()
  expect code == 1 and kept_lines() == [receipt_of(5).text()]
  expect printed.lines() == [
    "chained       00000003.log",
    "chained       00000001.log",
    "replaced      00000005.log: it doesn't begin with the bytes that a receipt covers",
    "replaced      00000002.log: it has no whole header, and isn't the newest file",
    "replaced      00000004.log: it's a copy of file 1, or that file of another log",
    "broken        the receipt for 189 bytes of 00000005.log",
    "verdict: tampered",
  ]
}

test "an add to a tampered log carries on, and says nothing" {
  add_files(3)
  remove_log_file(1)
  expect run(["add", "logs", "x"]) == (0, "") and Log.lines.is_empty()
  expect Fs.files[path_of(4)].size == 127
}

test "with receipts, an add to a tampered log prints the report, and still carries on" {
  add_files(3)
  remove_log_file(1)
  Fs.files["kept"] = "{receipt_of(3)}\n".bytes
  (code, printed) = run(["add", "logs", "x", "--receipts", "kept"])
  expect code == 0
  expect printed.lines() == [
    "chained       00000003.log",
    "chained       00000002.log",
    "missing       file 1",
    "matched       the receipt for 189 bytes of 00000003.log",
    "verdict: tampered",
  ]

  expect Fs.files[path_of(4)].size == 127 and kept_lines().size == 2
  expect kept_lines()[0] == receipt_of(3).text() and kept_lines()[1].starts_with("LGR1 4 127 ")
}

test "the first check starts the file of receipts, and the second leaves it as it was" {
  add_files(3)
  expect check_with_receipts().0 == 0 and Fs.files["kept"] == "{receipt_of(3)}\n".bytes
  expect Log.lines.size == 1 and Log.lines[0].contains("there's no file of receipts yet")

  (code, printed) = check_with_receipts()
  expect code == 0 and printed.contains("matched       the receipt for 189 bytes of 00000003.log\n")
  expect Log.lines.size == 1 and Fs.files["kept"] == "{receipt_of(3)}\n".bytes
}

test "a receipt's line may end in a carriage return and a line feed" {
  add_files(3)
  before = "{receipt_of(1)}\r\n{receipt_of(2)}\r\n"
  Fs.files["kept"] = before.bytes
  (code, printed) = check_with_receipts()
  expect code == 0 and Fs.files["kept"] == "{before}{receipt_of(3)}\n".bytes
  expect printed.lines().last_items(3) == [
    "matched       the receipt for 189 bytes of 00000001.log",
    "matched       the receipt for 189 bytes of 00000002.log",
    "verdict: intact",
  ]
}

test "a blank line among the receipts stops an add, which changes nothing" {
  add_files(3)
  Fs.files["kept"] = "{receipt_of(1)}\n\n{receipt_of(2)}\n".bytes
  before = copy Fs.files
  expect add_with_receipts() == 1 and Fs.files == before
  expect Log.lines.any(line => line.contains("line 2 of"))
}

test "a folder in the newest file's place leaves its receipt unread, and an older one is kept" {
  add_files(3)
  Fs.files["kept"] = "{receipt_of(3)}\n".bytes
  remove_log_file(3)
  io.make_folders("logs/{name_of(3)}")
  (code, printed) = check_with_receipts()
  expect code == 1 and kept_lines() == [receipt_of(3).text(), receipt_of(2).text()]
  expect printed.lines() == [
    "chained       00000002.log",
    "chained       00000001.log",
    "unparsed      00000003.log: it isn't a regular file",
    "unread        the receipt for 189 bytes of 00000003.log",
    "verdict: unverified",
  ]
}
