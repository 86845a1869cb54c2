// Checks a folder of rotated logs for files that were removed, swapped or rewritten.
//
// Each file begins with a header entry that records the hash of the previous file's head. `check`
// follows those from the newest file to the oldest, and `Writer` makes such files.

pub module

must be proved
must only panic explicitly

import grants
import io
import ./src/entry
import ./src/folder
import ./src/header
import ./src/log
import ./src/log_losses
import ./src/receipt
import ./src/report
import ./src/writer

pub type CoveredSize = receipt.CoveredSize

// Reports on every file in a log folder. It fails only if the folder can't be listed, or the task
// is canceled. A file that can't be read is reported as unparsed.
//
// The files up to and including number `expired` may be gone. Take that number from your own
// records and never from the folder, since whoever removes a file would then choose it.
pub fn check(logs: grants.Readable, expired: FileNumber? = none) -> Report fails io.Error
    uses files.read {
  // The top of src/folder.stet says where each rule is decided, and where it's claimed.
  claim if succeeds {
    folder.keeps_folder_rules(result, []) and result.clears_receipts() and result.expired == expired
  }

  claim every files: List<List<u8>> {
    if succeeds and folder.holds_only(files, []) { log.keeps_log_rules(result, files) }
  }

  claim every files: List<List<u8>> {
    every gone: List<Int> {
      if succeeds and folder.holds_only(files, gone) {
        log_losses.keeps_loss_rules(result, files, gone, [])
      }
    }
  }

  claim if fails error {
    error.reason is :canceled or grants.Readable.list_names failed _
  }

  folder.check(logs, [], expired)
}

// Checks the folder as `check` does, and also against receipts that were kept for it. The report's
// `receipts` says of each whether it's matched, unread, expired or broken. Each file is still read
// once.
pub fn check_against(
  logs: grants.Readable,
  receipts: [Receipt],
  expired: FileNumber? = none,
) -> Report fails io.Error uses files.read {
  // The top of src/folder.stet says where each rule is decided, and where it's claimed.
  claim if succeeds {
    folder.keeps_folder_rules(result, receipts) and result.expired == expired
  }

  claim every files: List<List<u8>> {
    every gone: List<Int> {
      if succeeds and folder.holds_only(files, gone) {
        log_losses.keeps_loss_rules(result, files, gone, receipts)
      }
    }
  }

  // `Writer.resume` starts after each file that the report has reached.
  claim if succeeds and folder.lists_no_name_twice() {
    every each in receipts { result.has_reached(each.number) }
  }

  claim if fails error {
    error.reason is :canceled or grants.Readable.list_names failed _
  }

  folder.check(logs, receipts, expired)
}

// Has the lists `chain`, `missing`, `out_of_order`, `replaced` and `unparsed`, a `verdict()` and
// a `receipt()`.
pub type Report = report.Report
pub type Verdict = report.Verdict
pub type Link = report.Link
pub type Gap = report.Gap
pub type OutOfOrder = report.OutOfOrder
pub type Replaced = report.Replaced
pub type ReplacedReason = report.ReplacedReason
pub type Unparsed = report.Unparsed
pub type UnparsedReason = report.UnparsedReason
pub type CheckedReceipt = report.CheckedReceipt
pub type ReceiptStatus = report.ReceiptStatus

// How far a log went, to keep somewhere else. It has a `text()`, which `Receipt.parse` reads back.
pub type Receipt = receipt.Receipt
pub type ReceiptError = receipt.ReceiptError

// A SHA-256 digest.
pub type Hash = entry.Hash

// A file's place in its log. The first file is number 1.
pub type FileNumber = header.FileNumber

// What a file's first entry records: its `number`, and the hash of the `previous` file's head.
pub type Header = header.Header
pub type HeaderError = header.HeaderError

// Reads the header entry at the start of a log file's bytes, and ignores whatever follows it.
pub fn decode_header(bytes: [u8]) -> Header fails HeaderError {
  // A length that overruns the bytes is refused, and so is anything else that isn't a header.
  claim if entry.size_of(bytes) > bytes.size { fails }
  claim succeeds == header.starts_with_header(bytes)
  claim if succeeds { header.is_header_of(result, bytes) }
  claim never panics

  header.decode(bytes)
}

// Makes the names and bytes of a log's files, for the program that writes them.
pub type Writer = writer.Writer
pub type WriteError = writer.WriteError
