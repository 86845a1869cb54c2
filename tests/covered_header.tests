// A header that a matched receipt covers is believed, even if its file is replaced.

import logchain { OutOfOrder, Receipt, Replaced, ReplacedReason, Report }
import ./helpers {
  chained, check_against, check_disk, disk_with_log, file_from, foreign_file, log_files, move,
  name_of, receipt_of, remove, statuses, writer_at,
}

with Fs, Disk, FileInfo, FileControl = disk_with_log(4)

// The file keeps its header, and gets one other entry.
fn forge(number: Int) {
  var writer = writer_at(number)
  Fs.files[name_of(number)] = file_from(edit writer, ["nothing happened"])
}

fn replaced(number: Int, reason: ReplacedReason = :head_differs) -> Replaced {
  Replaced { name: name_of(number), reason }
}

test "a forged newest file doesn't get a forgery chained that a receipt covers" {
  forge(2)
  Fs.files[name_of(4)] = foreign_file(4)
  report = check_against([receipt_of(3)])
  expect statuses(report) == [:matched] and report.verdict() == :tampered
  expect report.replaced == [replaced(3), replaced(2)] and chained(report) == [4, 1]
}

test "only the newest file's predecessor is blamed if no receipt covers a forgery" {
  Fs.files[name_of(4)] = foreign_file(4)
  receipts = each(List<Receipt>(), [receipt_of(1)], [receipt_of(3)])
  if receipts != [receipt_of(3)] { forge(2) }
  report = check_against(receipts)
  expect report.replaced == [replaced(3)] and chained(report) == [4, 2, 1]
}

test "a file that was cut back to its receipt still vouches for the one before it" {
  Fs.files[name_of(3)].truncate(137)
  is_text = each(false, true)
  if is_text { Fs.files[name_of(2)] = "started backup\n".bytes } else { forge(2) }
  report = check_against([receipt_of(3, 137)])
  expect statuses(report) == [:matched] and chained(report) == [4, 1] and report.unparsed == []
  expect report.replaced
    == [replaced(3), replaced(2, if is_text { :damaged(0) } else { :head_differs })]
}

test "a forged file keeps that reason if it breaks a receipt too" {
  forge(2)
  Fs.files[name_of(4)] = foreign_file(4)
  expect check_against([receipt_of(2), receipt_of(3)]).replaced == [replaced(3), replaced(2)]
}

test "a covered header outranks a moved one that the next file vouches for" {
  Fs.files[name_of(4)] = foreign_file(4)
  Fs.files[name_of(9)] = foreign_file(3)
  if each(false, true) { Fs.files[name_of(3)].extend("not an entry") }
  is_forged = each(false, true)
  if is_forged { Fs.files[name_of(2)] = foreign_file(2) }
  report = check_against([receipt_of(3)])
  expect report.out_of_order == [OutOfOrder { name: name_of(9), belongs_at: 3 }]
  expect chained(report) == if is_forged { [4, 1] } else { [4, 2, 1] }
}

test "a covered header vouches for a moved file, which then vouches for the one before it" {
  Fs.files[name_of(4)] = foreign_file(4)
  move(2, 9)
  forge(1)
  report = check_against([receipt_of(3)])
  expect report.out_of_order == [OutOfOrder { name: name_of(9), belongs_at: 2 }]
  expect report.replaced == [replaced(3), replaced(1)]
}

test "a receipt covers the earlier files' headers, even one whose file breaks another receipt" {
  forge(1)
  another_logs = Receipt { ..receipt_of(2), hash: [7; 32] }
  report = check_against([another_logs, receipt_of(each(3, 4))])
  expect report.replaced == [replaced(2, :breaks_receipt), replaced(1)]
}

type Fate = untouched | forged | swapped_for_foreign | cut_back | added_to | overwritten | removed

fn meet(fate: Fate, number: Int) {
  name = name_of(number)
  match fate {
    :untouched => {}
    :forged => forge(number)
    :swapped_for_foreign => Fs.files[name] = foreign_file(number)
    :cut_back => Fs.files[name].truncate(137)
    :added_to => Fs.files[name].extend("not an entry")
    :overwritten => Fs.files[name] = "started backup\n".bytes
    :removed => remove(number)
  }
}

type Number = Int where 1 <= it <= 4

// A file of this log or of another, under the name of file 9.
data Extra { number: Number, is_foreign: Bool }

test "the file before one that matches a receipt is in the chain just if it's the true one" (
  fates: [Fate; 4],
  extra: Extra?,
  is_kept: [Bool; 4],
) {
  original = log_files(4)
  for at, fate in fates { meet(fate, at + 1) }
  if extra is some(file) {
    Fs.files[name_of(9)] = if file.is_foreign {
      foreign_file(file.number)
    } else {
      original[file.number - 1]
    }
  }

  receipts =
    [1, 2, 3, 4].filter(number => is_kept[number - 1]).map(number => receipt_of(number, 137))
  report = check_against(receipts)
  matched =
    receipts.filter(receipt => fates[receipt.number - 1] is :untouched | :cut_back | :added_to)
  for receipt in matched {
    before = receipt.number - 1
    file = Fs.files.get(name_of(before)) else continue
    is_true = file == original[before - 1]
    expect chained(report).has(before) == is_true
    expect report.replaced.any(each => each.name == name_of(before)) != is_true
  }

  // Matched receipts never change a verdict, and change nothing at all unless a file is accused.
  without = check_disk()
  with_matched = check_against(matched)
  expect with_matched.verdict() == without.verdict()
  if without.replaced == [] and without.out_of_order == [] {
    expect Report { ..with_matched, receipts: [] } == without
  }
}
