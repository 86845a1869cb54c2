// A listing takes time, and may or may not have a file that's created meanwhile.

import logchain { Gap, Report, Unparsed }
import ./helpers {
  chained, check_against, check_disk, disk_with_log, name_of, receipt_of, remove, statuses,
}

with Fs, Disk, FileInfo, FileControl = disk_with_log(12)

fn list_next(numbers: [Int]) { Fs.list.answer_next(:ok(numbers.map(name_of))) }

test "a file that the listing passed over while the log rotated isn't missing" {
  list_next([1, 2, 4])
  report = check_disk()
  expect report.missing == [] and report.verdict() == :intact
  expect chained(report).last_items(4) == [4, 3, 2, 1]
}

test "a stray doesn't get a file that the second listing passed over reported as missing" {
  Fs.files[name_of(99)] = []
  list_next([1, 2, 99])
  list_next([1, 2, 4, 99])
  report = check_disk()
  expect report.missing == [] and report.verdict() == :unverified
  expect chained(report) == [2, 1]
}

test "a file that a receipt reaches isn't left for the next check" {
  list_next([1])
  list_next([1, 2, 3, 5])
  report = check_against([receipt_of(3)])
  expect statuses(report) == [:matched] and report.verdict() == :intact
  expect chained(report) == [3, 2, 1]
}

test "a file that the expired number reaches isn't left for the next check" {
  list_next([1])
  list_next([1, 3, 5])
  report = check_disk(expired: 3)
  expect chained(report) == [3, 1] and report.verdict() == :intact
}

// Up to three files are created while a listing runs, and it has those that it `sees`.
data Listing { created: u8, sees: [Bool; 3] }

// Returns the numbers in each listing, and that of the last file to be created.
fn race(old_files: [Int], old_count: Int, listings: [Listing]) -> (List<List<Int>>, Int) {
  var on_disk = copy old_files, last = old_count, answers = List<List<Int>>()
  for listing in listings {
    var listed = copy on_disk
    for is_seen in listing.sees[..Int(listing.created) % 4] {
      last += 1
      if is_seen { listed.push(last) }
      on_disk.push(last)
    }

    answers.push(listed)
  }

  (answers, last)
}

test "however the listings race the writer, just a removed file is missing" (
  at_start: u8,
  pick: u8,
  listings: [Listing; 2],
) {
  old_count = Int(at_start) % 4
  removed = Int(pick) % max(old_count, 1)  // At 0, no file is removed.
  remove(removed)
  old_files = [1, 2, 3].filter(number => number <= old_count and number != removed)
  for listed in race(old_files, old_count, listings).0 { list_next(listed) }

  report = check_disk()
  expect report.missing == if removed > 0 { [Gap { first: removed, last: removed }] } else { [] }
  expect (report.verdict() == :tampered) == (removed > 0)
  expect old_files.all(number => chained(report).has(number))
}

test "however the listings race the writer, a stray changes nothing else, and no true file is one" (
  at_start: u8,
  listings: [Listing; 2],
  is_newest_empty: Bool,
) {
  old_count = Int(at_start) % 4
  (answers, last) = race([1, 2, 3][..old_count], old_count, listings)
  if is_newest_empty and last > 0 { Fs.files[name_of(last)] = [] }
  for listed in answers { list_next(listed) }
  without = check_disk()
  expect without.verdict() is :intact | :torn | :empty

  number = last + each(1, 2, 90)
  Fs.files[name_of(number)] = "started backup\n".bytes
  for listed in answers { list_next(listed + [number]) }
  report = check_disk()

  // The text stops being a stray once the log has reached it.
  if number == last + 1 and answers[1].size == last {
    expect report.missing == []
      and report.unparsed.map(file => file.reason) == [:malformed_entry(0)]
  } else {
    expect report
      == Report { ..without, unparsed: [Unparsed { name: name_of(number), reason: :stray }] }
  }
}
