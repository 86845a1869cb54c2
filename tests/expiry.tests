// Checking a log whose oldest files have expired.

import logchain { FileNumber, Gap, Receipt, Replaced, Report, Unparsed, Writer }
import system { FakeDisk }
import ./helpers {
  chained, check_against, check_disk, first_entry_end, inside_last_entry, name_of, receipt_of,
  remove, statuses, true_file,
}
import ./writers { Run, write_until_cut }

with Fs, Disk, FileInfo, FileControl = FakeDisk.new()

// Puts these files of a five-file log on the disk.
fn put_only(numbers: [Int]) {
  for number in numbers { Fs.files[name_of(number)] = true_file(number) }
}

test "a log that lacks only expired files is intact, gets a receipt and carries on" {
  put_only([3, 4, 5])
  report = check_disk(expired: 2)
  expect chained(report) == [5, 4, 3] and report.missing == [] and report.verdict() == :intact
  expect report.expired == 2 and report.receipt() == receipt_of(5)
  writer = Writer.resume(report)
  expect writer.file_name() == name_of(6)
  expect logchain.decode_header(writer.header_entry()).previous == report.chain[0].head

  untold = check_disk()
  expect untold.missing == [Gap { first: 1, last: 2 }] and untold.verdict() == :tampered
  expect untold.expired is none
}

test "a file above the expired number is still missing" {
  put_only([4, 5])
  report = check_disk(expired: 2)
  expect chained(report) == [5, 4] and report.missing == [Gap { first: 3, last: 3 }]
  expect report.verdict() == :tampered
}

test "expired files can be removed in any order" {
  put_only([1, 3, 4, 5])
  report = check_disk(expired: 2)
  expect chained(report) == [5, 4, 3, 1] and report.missing == [] and report.verdict() == :intact
}

test "after expiry, a cut newest file is still torn" {
  put_only([3, 4, 5])
  Fs.files[name_of(5)].truncate(inside_last_entry)
  report = check_disk(expired: 2)
  expect report.chain[0].torn_at == first_entry_end and report.verdict() == :torn
}

test "the first file above the expired number can't be cut unseen" {
  put_only([3, 4, 5])
  Fs.files[name_of(3)].truncate(inside_last_entry)
  report = check_disk(expired: 2)
  expect report.replaced == [Replaced { name: name_of(3), reason: :head_differs }]
  expect chained(report) == [5, 4] and report.missing == [] and report.verdict() == :tampered
}

test "in finding strays, the expired number counts as a valid header" {
  Fs.files[name_of(3)] = []
  stray = Unparsed { name: name_of(3), reason: :stray }
  expect check_disk(expired: 1) == Report { unparsed: [stray], expired: 1 }

  report = check_disk(expired: each(2, 3, 4))
  expect chained(report) == [3] and report.verdict() == :torn
}

test "a log whose files have all expired is empty" {
  expired = each(1, 5, Int.max_value())
  expect check_disk(expired) == Report { expired } and check_disk(expired).verdict() == :empty
}

test "a writer doesn't give an expired file's number to another, or follow one that's gone" {
  match each(0..4) {
    0 => {}
    1 => put_only([1, 2, 3])
    2 => Fs.files[name_of(3)] = []
    else => Fs.files[name_of(6)] = []
  }

  report = check_disk(expired: 5)
  expect report.verdict() is :empty | :intact | :torn
  expect Writer.resume(report) fails :newest_file_not_accepted

  // The receipt doesn't change the report, and still no file is started at or below it.
  against = check_against([receipt_of(5)], expired: 5)
  expect statuses(against) == [:expired] and Report { ..against, receipts: [] } == report
  expect Writer.resume(against) fails :newest_file_not_accepted
}

test "a writer follows an expired file that's still there" {
  put_only([5])
  if each(false, true) { Fs.files[name_of(6)] = [] }
  writer = Writer.resume(check_disk(expired: 5))
  expect writer.file_name() == name_of(6)
  Fs.files[name_of(6)] = writer.header_entry()
  expect check_disk(expired: 5).verdict() == :intact and chained(check_disk(expired: 5)) == [6, 5]
}

test "receipts for expired files needn't be pruned, and the others still guard the log" {
  put_only([3, 4, 5])
  receipts = [1, 5, 2, 3].map(number => receipt_of(number))
  report = check_against(receipts, expired: 2)
  expect statuses(report) == [:expired, :matched, :expired, :matched]
  expect report.verdict() == :intact

  remove(5)
  cut = check_against(receipts, expired: 2)
  expect statuses(cut) == [:expired, :broken, :expired, :matched] and chained(cut) == [4, 3]
  expect cut.missing == [Gap { first: 5, last: 5 }] and cut.verdict() == :tampered
}

test "an expired file that's still there is checked, and so is its receipt" {
  put_only([2, 3, 4, 5])
  report = check_against([receipt_of(2)], expired: 3)
  expect statuses(report) == [:matched] and chained(report) == [5, 4, 3, 2]
  expect report.verdict() == :intact

  Fs.files[name_of(2)].truncate(first_entry_end)
  cut = check_against([receipt_of(2)], expired: 3)
  expect statuses(cut) == [:broken] and chained(cut) == [5, 4, 3] and cut.verdict() == :tampered
  expect cut.replaced == [Replaced { name: name_of(2), reason: :head_differs }]
}

test "a receipt isn't expired while a folder or an unreadable file has its name" {
  put_only([3, 4, 5])
  if each(true, false) {
    Fs.files["{name_of(2)}/inner"] = []
  } else {
    put_only([2])
    Fs.denied.push(name_of(2))
  }

  report = check_against([receipt_of(2)], expired: 2)
  expect statuses(report) == [:unread] and report.verdict() == :unverified
}

test "a log is never accused, whichever expired files it loses between the power cuts" (
  rounds: List<(Run, u8)>,
) {
  write_until_cut(Run { size: 3000, is_lost: [false; 6] })
  var expired: FileNumber? = none, kept = List<Receipt>()
  for (run, pick) in rounds.first_items(6) {
    write_until_cut(run, expired)

    // Any file can go that's older than the one with the latest receipt.
    receipt = check_disk(expired).new_receipt else continue
    kept.push(receipt)
    if FileNumber.of(Int(pick) % receipt.number) is some(number) {
      remove(number)
      expired = max(number, expired else 1)
    }

    report = check_against(kept, expired)
    expect report.verdict() is not :tampered
    for checked in report.receipts {
      expect checked.status
        == if Fs.files.has(checked.receipt.file_name()) { :matched } else { :expired }
    }
  }

  expect check_against(kept, expired).verdict() is not :tampered
}
