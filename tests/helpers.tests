// Builds logs on the fake disk, through the package's public names alone.

import grants
import logchain { FileNumber, Receipt, ReceiptStatus, Report, Writer }

pub fn name_of(number: Int) -> Text { "{number.zero_pad(8)}.log" }

// A log's files, oldest first. Each has two entries that mention the topic.
pub fn log_files(count: Int, topic: Str = "door") -> List<List<u8>> {
  var writer = Writer.new(), files = List<List<u8>>()
  for _ in 0..count {
    var file = writer.header_entry()
    file.extend(writer.next_entry("{topic} opened"))
    file.extend(writer.next_entry("{topic} closed"))
    files.push(file)
    writer.rotate()
  }

  files
}

// The receipt for the first `size` bytes of a file of `log_files`, taken from those bytes.
pub fn receipt_of(number: Int, size: Int = 189) -> Receipt {
  var hash: logchain.Hash = [0; 32]
  hash[..].copy_from(log_files(number)[number - 1][size - 33..size - 1])
  Receipt { number, size, hash }
}

pub fn check_disk(expired: FileNumber? = none) -> Report {
  logchain.check(grants.fake_folder().readable, expired)
}

pub fn check_against(receipts: [Receipt], expired: FileNumber? = none) -> Report {
  logchain.check_against(grants.fake_folder().readable, receipts, expired)
}

pub fn statuses(report: Report) -> List<ReceiptStatus> { report.receipts.map(each => each.status) }

pub fn chained(report: Report) -> List<Int> { report.chain.map(link => Int(link.number)) }
