// A listing takes time, and may or may not have a file that's created meanwhile.

import logchain { Gap }
import system { FakeDisk }
import ./helpers { chained, check_disk, log_files, name_of }

fn disk_with_log() -> FakeDisk {
  var disk = FakeDisk.new()
  for at, file in log_files(12) { disk.files[name_of(at + 1)] = file }
  disk
}

with Fs, Disk, FileInfo, FileControl = disk_with_log()

fn list_next(numbers: [Int]) { Fs.list.answer_next(:ok(numbers.map(name_of))) }

test "a file that the listing passed over while the log rotated isn't missing" {
  list_next([1, 2, 4])
  report = check_disk()
  expect report.missing == [] and report.verdict() == :intact
  expect chained(report).last_items(4) == [4, 3, 2, 1]
}

test "a stray doesn't get a file that the second listing passed over reported as missing" {
  Fs.files[name_of(99)] = []
  list_next([1, 2, 99])
  list_next([1, 2, 4, 99])
  report = check_disk()
  expect report.missing == [] and report.verdict() == :unverified
  expect chained(report) == [2, 1]
}

// Up to three files are created while a listing runs, and it has those that it `sees`.
data Listing { created: u8, sees: [Bool; 3] }

test "however the listings race the writer, just a removed file is missing" (
  at_start: u8,
  pick: u8,
  listings: [Listing; 2],
) {
  old_count = Int(at_start) % 4
  removed = Int(pick) % max(old_count, 1)  // At 0, no file is removed.
  _ = Fs.files.swap_remove(name_of(removed))
  old_files = [1, 2, 3].filter(number => number <= old_count and number != removed)

  var on_disk = copy old_files, next = old_count + 1
  for listing in listings {
    var listed = copy on_disk
    for is_seen in listing.sees[..Int(listing.created) % 4] {
      if is_seen { listed.push(next) }
      on_disk.push(next)
      next += 1
    }

    list_next(listed)
  }

  report = check_disk()
  expect report.missing == if removed > 0 { [Gap { first: removed, last: removed }] } else { [] }
  expect (report.verdict() == :tampered) == (removed > 0)
  expect old_files.all(number => chained(report).has(number))
}
