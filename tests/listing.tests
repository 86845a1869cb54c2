// A listing takes time, and may or may not have a file that's created meanwhile.

import system { FakeDisk }
import ./helpers { chained, check_disk, log_files, name_of }

fn disk_with_log() -> FakeDisk {
  var disk = FakeDisk.new()
  for at, file in log_files(12) { disk.files[name_of(at + 1)] = file }
  disk
}

with Fs, Disk, FileInfo, FileControl = disk_with_log()

fn list_next(numbers: [Int]) { Fs.list.answer_next(:ok(numbers.map(name_of))) }

test "a file that the listing passed over while the log rotated isn't missing" {
  list_next([1, 2, 4])
  report = check_disk()
  expect report.missing == [] and report.verdict() == :intact
  expect chained(report).last_items(4) == [4, 3, 2, 1]
}
