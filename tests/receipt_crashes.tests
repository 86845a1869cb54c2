// Receipts that are kept between crashes and power cuts. The writer appends its headers, since a
// cut can then leave a file in the most states.

import grants
import logchain { Receipt, Writer }
import system { FakeDisk }
import ./helpers { check_against, check_disk, statuses }
import ./writers { start_file, sync }

with Fs, Disk, FileInfo, FileControl = FakeDisk.new()

type Step = add(u16) | keep_receipt | rotate | kill | cut_power(u8)

// Checks the log, syncs it, keeps the report's receipt, and carries on.
fn carry_on(edit kept: List<Receipt>) -> Writer {
  logs = grants.fake_folder()
  report = check_against(kept)
  expect statuses(report).all(status => status == :matched) and report.verdict() != :tampered
  expect logchain.Report { ..report, receipts: [] } == check_disk()
  for name in Fs.files.keys() { sync(logs, name) }
  if report.new_receipt is some(receipt) { kept.push(receipt) }

  writer = Writer.resume(report)
  expect kept.all(receipt => receipt.number < writer.receipt().number)
  start_file(writer, :by_append)
  writer
}

test "a log matches every receipt for synced bytes, however it grows, rotates and crashes" (
  steps: List<Step>,
) {
  logs = grants.fake_folder()
  var kept = List<Receipt>(), writer = carry_on(edit kept)
  for step in steps.first_items(20) {
    match step {
      :add(size) => {
        logs.append(writer.file_name(), writer.next_entry(List.filled(Int(size) % 2000, u8('x'))))
      }
      :keep_receipt => {
        sync(logs, writer.file_name())
        kept.push(writer.receipt())
      }
      :rotate => {
        sync(logs, writer.file_name())
        writer.rotate()
        start_file(writer, :by_append)
      }
      :kill => writer = carry_on(edit kept)
      :cut_power(seed) => {
        Disk.restart(seed)
        writer = carry_on(edit kept)
      }
    }
  }

  _ = carry_on(edit kept)
}
