import system { FakeDisk, FakeEnv, FakeLog, FakeStdout }

with Fs, Disk, FileInfo, FileControl = FakeDisk.new(), Log = FakeLog.new()

fn run(args: List<Text>) -> (u8, Text) {
  var stdout = FakeStdout.new()
  code = with Console = edit stdout, Env = FakeEnv { arguments: args } { main() }
  (code, stdout.out.utf8_lossy())
}

test "a torn log passes, and a tampered one doesn't" {
  for _ in 0..6 { expect run(["add", "logs", "door opened"]).0 == 0 }
  Fs.files["logs/00000006.log"].truncate(100)
  expect run(["check", "logs"]).0 == 0

  _ = Fs.files.swap_remove("logs/00000001.log")
  Fs.files["logs/00000002.log"][100] ^= 1
  fourth = Fs.files.swap_remove("logs/00000004.log") else panic("it was just written")
  Fs.files["logs/00000009.log"] = fourth
  Fs.files["logs/\u{1b}[2J"] = []
  (code, printed) = run(["check", "logs"])
  expect code == 1
  expect printed.lines() == [
    "chained       00000006.log, torn at byte 85",
    "chained       00000005.log",
    "chained       00000003.log",
    "missing       file 1",
    "out of order  00000009.log: it's file 4",
    "replaced      00000002.log: the entry at byte 85 doesn't match its hash",
    `unparsed      \u{1b}[2J: its name isn't a log file's`,
    "verdict: tampered",
  ]
}

test "a malformed file is on the disk before a header vouches for it" (seed: u8) {
  expect run(["add", "logs"]).0 == 0
  grants.writable("logs").append("00000001.log", "not an entry")
  expect run(["add", "logs"]).0 == 0
  Disk.restart(seed)
  expect run(["check", "logs"]).1.ends_with("verdict: unverified\n")
}
