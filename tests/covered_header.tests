// A header that a matched receipt covers is believed, even if its file is replaced.

import logchain { OutOfOrder, Receipt, Replaced, ReplacedReason, Report }
import ./harm { Harm, harm_file }
import ./helpers {
  chained, check_against, check_disk, disk_with_log, first_entry_end, log_files, move, name_of,
  receipt_of, statuses,
}

with Fs, Disk, FileInfo, FileControl = disk_with_log(4)

fn replaced(number: Int, reason: ReplacedReason = :head_differs) -> Replaced {
  Replaced { name: name_of(number), reason }
}

test "a forged newest file doesn't get a forgery chained that a receipt covers" {
  harm_file(2, :rewrite)
  harm_file(4, :swap_for_foreign)
  report = check_against([receipt_of(3)])
  expect statuses(report) == [:matched] and report.verdict() == :tampered
  expect report.replaced == [replaced(3), replaced(2)] and chained(report) == [4, 1]
}

test "only the newest file's predecessor is blamed if no receipt covers a forgery" {
  harm_file(4, :swap_for_foreign)
  receipts = each(List<Receipt>(), [receipt_of(1)], [receipt_of(3)])
  if receipts != [receipt_of(3)] { harm_file(2, :rewrite) }
  report = check_against(receipts)
  expect report.replaced == [replaced(3)] and chained(report) == [4, 2, 1]
}

test "a file that was cut back to its receipt still vouches for the one before it" {
  Fs.files[name_of(3)].truncate(first_entry_end)
  is_text = each(false, true)
  harm_file(2, if is_text { :overwrite_with_text } else { :rewrite })
  report = check_against([receipt_of(3, first_entry_end)])
  expect statuses(report) == [:matched] and chained(report) == [4, 1] and report.unparsed == []
  expect report.replaced
    == [replaced(3), replaced(2, if is_text { :damaged(0) } else { :head_differs })]
}

test "a forged file keeps that reason if it breaks a receipt too" {
  harm_file(2, :rewrite)
  harm_file(4, :swap_for_foreign)
  expect check_against([receipt_of(2), receipt_of(3)]).replaced == [replaced(3), replaced(2)]
}

test "a covered header outranks a moved one that the next file vouches for" {
  harm_file(4, :swap_for_foreign)
  harm_file(9, :copy_in_foreign(3))
  if each(false, true) { Fs.files[name_of(3)].extend("not an entry") }
  is_forged = each(false, true)
  if is_forged { harm_file(2, :swap_for_foreign) }
  report = check_against([receipt_of(3)])
  expect report.out_of_order == [OutOfOrder { name: name_of(9), belongs_at: 3 }]
  expect chained(report) == if is_forged { [4, 1] } else { [4, 2, 1] }
}

test "a covered header vouches for a moved file, which then vouches for the one before it" {
  harm_file(4, :swap_for_foreign)
  move(2, 9)
  harm_file(1, :rewrite)
  report = check_against([receipt_of(3)])
  expect report.out_of_order == [OutOfOrder { name: name_of(9), belongs_at: 2 }]
  expect report.replaced == [replaced(3), replaced(1)]
}

test "a receipt covers the earlier files' headers, even one whose file breaks another receipt" {
  harm_file(1, :rewrite)
  another_logs = Receipt { ..receipt_of(2), hash: [7; 32] }
  report = check_against([another_logs, receipt_of(each(3, 4))])
  expect report.replaced == [replaced(2, :breaks_receipt), replaced(1)]
}

// These leave no file under another's name, and it's known of each whether a receipt for the first
// entry still matches.
type HarmInPlace = Harm
  where it is :leave_alone | :drop_last_entry | :append_text
    or it is :rewrite | :swap_for_foreign | :overwrite_with_text | :remove

// A file of this log or of another, which goes under the name of file 9.
type Extra = Harm where it is :copy_in(1..=4) | :copy_in_foreign(1..=4)

test "the file before one that matches a receipt is in the chain just if it's the true one" (
  harms: [HarmInPlace; 4],
  extra: Extra?,
  is_kept: [Bool; 4],
) {
  original = log_files(4)
  for at, harm in harms { harm_file(at + 1, harm) }
  if extra is some(harm) { harm_file(9, harm) }

  receipts = [1, 2, 3, 4]
    .filter(number => is_kept[number - 1])
    .map(number => receipt_of(number, first_entry_end))
  report = check_against(receipts)
  matched = receipts.filter(receipt => {
    harms[receipt.number - 1] is :leave_alone | :drop_last_entry | :append_text
  })

  for receipt in matched {
    before = receipt.number - 1
    file = Fs.files.get(name_of(before)) else continue
    is_true = file == original[before - 1]
    expect chained(report).has(before) == is_true
    expect report.replaced.any(each => each.name == name_of(before)) != is_true
  }

  // Matched receipts never change a verdict, and change nothing at all unless a file is accused.
  without = check_disk()
  with_matched = check_against(matched)
  expect with_matched.verdict() == without.verdict()
  if without.replaced == [] and without.out_of_order == [] {
    expect Report { ..with_matched, receipts: [] } == without
  }
}
