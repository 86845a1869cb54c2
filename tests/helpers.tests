// Builds logs on the fake disk, through the package's public names alone.

import grants
import logchain { FileNumber, Receipt, ReceiptStatus, Report, Writer }
import system { FakeDisk }

with Fs, Disk, FileInfo, FileControl = FakeDisk.new()

// What each file of the usual log holds, and each file of a foreign one.
pub const usual_entries: List<Text> = ["door opened", "door closed"]
pub const foreign_entries: List<Text> = ["gate opened", "gate closed"]

// An entry takes 41 bytes more than its payload, which is 44 in a header and 11 in those entries.
pub const header_size = 85
pub const entry_size = 52
pub const first_entry_end = header_size + entry_size  // 137
pub const file_size = first_entry_end + entry_size    // 189

// A cut here tears the second entry.
pub const inside_last_entry = 150

pub fn name_of(number: Int) -> Text { "{number.zero_pad(8)}.log" }

// The bytes of a file that the writer has just started, once it has these entries.
pub fn file_from(edit writer: Writer, entries: [Text] = usual_entries) -> List<u8> {
  var file = writer.header_entry()
  for text in entries { file.extend(writer.next_entry(text)) }
  file
}

// The writer's next files, oldest first. Each has these entries.
pub fn files_from(edit writer: Writer, count: Int, entries: [Text]) -> List<List<u8>> {
  var files = List<List<u8>>()
  for _ in 0..count {
    files.push(file_from(edit writer, entries))
    writer.rotate()
  }

  files
}

// A log's files, oldest first.
pub fn log_files(count: Int, entries: [Text] = usual_entries) -> List<List<u8>> {
  var writer = Writer.new()
  files_from(edit writer, count, entries)
}

// A writer that has just started this file of the usual log.
pub fn writer_at(number: Int) -> Writer {
  var writer = Writer.new()
  _ = files_from(edit writer, number - 1, usual_entries)
  writer
}

pub fn true_file(number: Int) -> List<u8> { log_files(number)[number - 1] }

// A sound file of this number from another log. From file 2 on, its header differs too.
pub fn foreign_file(number: Int) -> List<u8> { log_files(number, foreign_entries)[number - 1] }

// The receipt for the first `size` bytes of a file of the usual log, taken from those bytes.
pub fn receipt_of(number: Int, size: Int = file_size) -> Receipt {
  // An entry ends in its hash and a line feed.
  var hash: logchain.Hash = [0; 32]
  hash[..].copy_from(true_file(number)[size - 33..size - 1])
  Receipt { number, size, hash }
}

pub fn disk_with_log(count: Int, entries: [Text] = usual_entries) -> FakeDisk {
  var disk = FakeDisk.new()
  for at, file in log_files(count, entries) { disk.files[name_of(at + 1)] = file }
  disk
}

pub fn put_log(count: Int, entries: [Text] = usual_entries) {
  for at, file in log_files(count, entries) { Fs.files[name_of(at + 1)] = file }
}

pub fn remove(number: Int) { _ = Fs.files.swap_remove(name_of(number)) }

// Gives the file another number's name, if it's there.
pub fn move(from: Int, to: Int) {
  if Fs.files.swap_remove(name_of(from)) is some(file) { Fs.files[name_of(to)] = file }
}

pub fn check_disk(expired: FileNumber? = none) -> Report {
  logchain.check(grants.fake_folder().readable, expired)
}

pub fn check_against(receipts: [Receipt], expired: FileNumber? = none) -> Report {
  logchain.check_against(grants.fake_folder().readable, receipts, expired)
}

pub fn statuses(report: Report) -> List<ReceiptStatus> { report.receipts.map(each => each.status) }

pub fn chained(report: Report) -> List<Int> { report.chain.map(link => Int(link.number)) }
