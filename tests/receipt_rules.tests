// The rules for receipts and expiry, tried on drawn changes to a log. The model only compares
// bytes.

import logchain { Gap, Receipt, ReceiptStatus, Report, Writer }
import system { FakeDisk }
import ./harm { Harm, Number, file_count, harm_file }
import ./helpers {
  check_against, check_disk, entry_size, first_entry_end, header_size, log_files, name_of, put_log,
  receipt_of, statuses,
}

with Fs, Disk, FileInfo, FileControl = FakeDisk.new()

type Kept = Int where 1 <= it <= file_count
type Entries = Int where 0 <= it <= 2

// None of these moves a file or makes a folder, which the model doesn't cover.
type ModeledHarm = Harm
  where it is :remove | :cut_to(_) | :flip_bit_at(_) | :append(_)
    or it is :copy_in(1..=6) | :swap_for_foreign | :rewrite_onward | :deny_reading

fn receipts_for(kept: [(Kept, Entries)]) -> List<Receipt> {
  kept.map(((number, entries)) => receipt_of(number, header_size + entries * entry_size))
}

fn expected_status(receipt: Receipt, expired: Int = 0) -> ReceiptStatus {
  if receipt.number <= expired and not Fs.files.has(receipt.file_name()) { return :expired }
  file = Fs.files.get(receipt.file_name()) else return :broken
  if Fs.denied.has(receipt.file_name()) { return :unread }
  original = log_files(file_count)
  if file.starts_with(original[receipt.number - 1][..receipt.size]) { :matched } else { :broken }
}

// Leaves out the files up to `expired`.
fn has_all_covered_bytes(receipt: Receipt, expired: Int = 0) -> Bool {
  for at, original in log_files(receipt.number - 1) {
    if at >= expired and Fs.files.get(name_of(at + 1)) != original { return false }
  }

  receipt.number <= expired or expected_status(receipt) == :matched
}

fn is_accused(report: Report, name: Str) -> Bool {
  report.replaced.any(file => file.name == name)
    or report.out_of_order.any(file => file.name == name)
}

test "whatever is done to a log, a check against receipts keeps its rules" (
  harms: List<(Number, ModeledHarm)>,
  kept: List<(Kept, Entries)>,
) {
  put_log(file_count)
  for (number, harm) in harms.first_items(5) { harm_file(number, harm) }
  receipts = receipts_for(kept.first_items(5))
  report = check_against(receipts)
  without = check_disk()

  expect statuses(report) == receipts.map(receipt => expected_status(receipt))
  if statuses(report).all(status => status == :matched) {
    expect report.verdict() == without.verdict()

    // The one exception is that a replaced file's header is believed if a receipt covers it.
    if not receipts.any(receipt => is_accused(without, receipt.file_name())) {
      expect Report { ..report, receipts: [] } == without
    }
  }

  if not receipts.all(receipt => has_all_covered_bytes(receipt)) {
    expect report.verdict() is :tampered | :unverified
  }

  anyway = check_against(receipts.filter(receipt => expected_status(receipt) == :matched))
  for checked in report.receipts {
    name = checked.receipt.file_name()
    expect not report.unparsed.any(file => file.name == name and file.reason is :stray)
    if checked.status is :broken {
      expect report.verdict() == :tampered
      expect is_accused(report, name) == Fs.files.has(name)
      if anyway.replaced.first_where(file => file.name == name) is some(file) {
        expect report.replaced.has(file)
      }

      if anyway.out_of_order.first_where(file => file.name == name) is some(file) {
        expect report.out_of_order.has(file)
      }
    }

    for number in 1..=checked.receipt.number {
      expect Fs.files.has(name_of(number))
        or report.out_of_order.any(file => file.belongs_at == number)
        or report.missing.any(gap => gap.first <= number <= gap.last)
    }
  }

  writer = Writer.resume(report) catch _ { return }
  expect receipts.all(receipt => receipt.number < writer.receipt().number)
}

test "whatever is done to a log, expiry excuses only the absence of the files up to its number" (
  harms: List<(Number, ModeledHarm)>,
  kept: List<(Kept, Entries)>,
  expired: Number,
  is_lost: [Bool; file_count],
) {
  for at, file in log_files(file_count) {
    if at >= expired or not is_lost[at] { Fs.files[name_of(at + 1)] = file }
  }

  receipts = receipts_for(kept.first_items(5))
  expect check_against(receipts, expired).verdict()
    == if Fs.files.is_empty() { :empty } else { :intact }

  for (number, harm) in harms.first_items(4) { harm_file(number, harm) }
  report = check_against(receipts, expired)
  expect statuses(report) == receipts.map(receipt => expected_status(receipt, expired))
  if not receipts.all(receipt => has_all_covered_bytes(receipt, expired)) {
    expect report.verdict() is :tampered | :unverified
  }

  unexpired = receipts.filter(receipt => expected_status(receipt, expired) != :expired)
  pruned = check_against(unexpired, expired)
  expect Report { ..report, receipts: pruned.receipts } == pruned

  // Unless the number takes in a stray, it only cuts down what's missing.
  untold = check_against(unexpired)
  if not untold.unparsed.any(file => file.reason is :stray) {
    missing = untold.missing
      .filter(gap => gap.last > expired)
      .map(gap => Gap { ..gap, first: max(gap.first, expired + 1) })
    expect pruned == Report { ..untold, missing, expired, new_receipt: pruned.new_receipt }
  }

  writer = Writer.resume(report) catch _ { return }
  expect receipts.all(receipt => receipt.number < writer.receipt().number)
  expect writer.receipt().number > expired or Fs.files.has(writer.file_name())
}

test "a misnamed file that breaks a receipt keeps its reason beside a forged newest file" {
  harm_file(3, :rewrite_onward)
  harm_file(3, :append([0, 0, 0, 0, 0, 0, 0, 1]))
  harm_file(1, :copy_in(3))
  replaced = check_against([receipt_of(1, header_size), receipt_of(4, header_size)]).replaced
  expect replaced.map(file => file.reason) == [:breaks_receipt, :wrong_number(3)]
}

test "a file that breaks a receipt keeps its reason, though its accuser is now replaced" {
  put_log(file_count)
  for number in [1, 3, 4] { harm_file(number, :swap_for_foreign) }
  harm_file(3, :cut_to(header_size))
  replaced = check_against([receipt_of(4, header_size), receipt_of(1, first_entry_end)]).replaced
  expect replaced.map(file => file.reason) == [:breaks_receipt, :head_differs, :head_differs]
}
