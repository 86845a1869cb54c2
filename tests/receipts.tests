// Checking a log against the receipts that were kept for it.

import logchain { Gap, OutOfOrder, Receipt, Replaced, Report, Unparsed, Writer }
import system { FakeDisk }
import ./helpers {
  chained, check_against, check_disk, file_from, first_entry_end, inside_last_entry, move, name_of,
  put_log, receipt_of, remove, statuses, writer_at,
}

with Fs, Disk, FileInfo, FileControl = FakeDisk.new()

fn breaker(number: Int) -> Replaced { Replaced { name: name_of(number), reason: :breaks_receipt } }

test "a receipt stays matched as the log grows" {
  put_log(2)
  var writer = writer_at(3)
  Fs.files[name_of(3)] = file_from(edit writer)
  report = check_against([receipt_of(3)])
  expect report.verdict() == :intact and statuses(report) == [:matched]
  expect Report { ..report, receipts: [] } == check_disk()

  Fs.files[name_of(3)].extend(writer.next_entry("door locked"))
  writer.rotate()
  Fs.files[name_of(4)] = writer.header_entry()
  later = check_against([receipt_of(3)])
  expect later.verdict() == :intact and statuses(later) == [:matched]
}

test "the newest files can't be removed unseen" {
  put_log(3)
  for number in 2..=3 { remove(number) }
  report = check_against([receipt_of(3)])
  expect statuses(report) == [:broken] and report.verdict() == :tampered
  expect chained(report) == [1] and report.missing == [Gap { first: 2, last: 3 }]
  expect report.receipt() fails :tampered
  expect Writer.resume(report) fails :newest_file_not_accepted

  remove(1)
  emptied = check_against([receipt_of(3)])
  expect emptied.missing == [Gap { first: 1, last: 3 }] and emptied.verdict() == :tampered
  expect Writer.resume(emptied) fails :newest_file_not_accepted
}

test "the newest file can't be cut unseen" {
  put_log(3)
  size = each(first_entry_end, inside_last_entry, 0)
  Fs.files[name_of(3)].truncate(size)
  report = check_against([receipt_of(3)])
  expect statuses(report) == [:broken] and report.verdict() == :tampered
  expect chained(report) == [2, 1] and report.replaced == [breaker(3)]
  expect Writer.resume(report) fails :newest_file_not_accepted
  expect check_disk().verdict() == if size == first_entry_end { :intact } else { :torn }
}

test "the end of the log can't be written afresh unseen" {
  put_log(1)
  var writer = Writer.resume(check_disk())
  for number in 2..=3 {
    Fs.files[name_of(number)] = file_from(edit writer, ["nothing happened"])
    writer.rotate()
  }

  receipts = [3, 1, 2, 1].map(number => receipt_of(number))
  report = check_against(receipts)
  expect report.receipts.map(each => each.receipt) == receipts
  expect statuses(report) == [:broken, :matched, :broken, :matched]
  expect report.replaced == [breaker(3), breaker(2)]
  expect chained(report) == [1] and report.verdict() == :tampered
}

test "a receipt that's taken partway through an entry is matched before and after it ends" {
  put_log(3)
  rest = Fs.files[name_of(3)].split_off(inside_last_entry)
  receipt = check_disk().receipt()
  expect receipt == receipt_of(3, first_entry_end)
    and statuses(check_against([receipt])) == [:matched]
  Fs.files[name_of(3)].extend(rest)
  expect statuses(check_against([receipt])) == [:matched]
  Fs.files[name_of(4)] = []
  expect check_against([receipt]).receipt() == receipt_of(3)
}

test "a lost sector only breaks a receipt that covers it" {
  put_log(2)
  var writer = Writer.resume(check_disk()), file = writer.header_entry(), kept = List<Receipt>()
  for count in 1..=40 {
    file.extend(writer.next_entry("door opened"))
    if count is 2 | 40 { kept.push(writer.receipt()) }
  }

  file[512..1024].fill(0)  // This starts inside the ninth entry, which is at byte 501.
  Fs.files[name_of(3)] = file
  first = check_against(kept[..1])
  expect statuses(first) == [:matched] and first.verdict() == :unverified
  expect first.unparsed == [Unparsed { name: name_of(3), reason: :malformed_entry(501) }]
  expect first.receipt() == receipt_of(2) and Writer.resume(first).file_name() == name_of(4)

  both = check_against(kept)
  expect statuses(both) == [:matched, :broken] and both.verdict() == :tampered
  expect both.replaced == [breaker(3)] and both.unparsed == []
  expect Writer.resume(both) fails :newest_file_not_accepted
}

test "a receipt's file isn't a stray" {
  put_log(5)
  remove(4)
  Fs.files[name_of(5)] = []
  Fs.files["20270107.log"] = "started backup\n".bytes
  report = check_against([receipt_of(5)])
  expect statuses(report) == [:broken] and chained(report) == [3, 2, 1]
  expect report.missing == [Gap { first: 4, last: 4 }] and report.replaced == [breaker(5)]
  expect report.unparsed == [Unparsed { name: "20270107.log", reason: :stray }]
}

test "a receipt is unread if a folder or an unreadable file has its name" {
  put_log(5)
  is_folder = each(true, false)
  if is_folder {
    remove(5)
    Fs.files["{name_of(5)}/inner"] = []
  } else {
    Fs.denied.push(name_of(5))
  }

  report = check_against([receipt_of(5)])
  expect statuses(report) == [:unread] and report.verdict() == :unverified
  expect report.unparsed.map(file => file.name) == [name_of(5)]
  expect Report { ..report, receipts: [] } == check_disk()
  expect Writer.resume(report) fails :newest_file_not_accepted
}

test "a file that was renamed breaks its receipt, and is out of order as ever" {
  put_log(3)
  move(3, 9)
  report = check_against([receipt_of(3)])
  expect statuses(report) == [:broken] and report.missing == []
  expect report.out_of_order == [OutOfOrder { name: name_of(9), belongs_at: 3 }]
}

test "a writer doesn't start a torn header again after a file that's missing" {
  put_log(2)
  Fs.files[name_of(4)] = []
  report = check_against([receipt_of(3)])
  expect chained(report) == [4, 2, 1] and report.missing == [Gap { first: 3, last: 3 }]
  expect Writer.resume(report) fails :newest_file_not_accepted
}
