// What a check of a folder returns.

must not panic

import system { FsError }
import ./entry { Hash }
import ./header { FileNumber }
import ./names
import ./receipt { Receipt, ReceiptError }

// Each file of the folder is in exactly one of the lists that hold names. Those run newest first.
pub data Report {
  chain: List<Link> = [],
  missing: List<Gap> = [],
  out_of_order: List<OutOfOrder> = [],
  replaced: List<Replaced> = [],
  unparsed: List<Unparsed> = [],
  // The head of each file that's unparsed as malformed, by its number, for a writer to record.
  malformed_heads: Map<Int, Hash> = Map(),
  receipts: List<CheckedReceipt> = [],  // those that the check was given, in their order
  new_receipt: Receipt? = none,         // what `receipt()` gives
  expired: FileNumber? = none,          // the last expired file, if the check was told of one
}

// A file that was accepted.
pub data Link {
  name: Text,
  number: FileNumber,
  previous: Hash?,  // what its header records, or none if a crash tore the header itself
  head: Hash,       // what the next file's header has to record
  torn_at: Int?,    // where its incomplete final entry starts, if it has one
}

// A run of numbers, with both ends included, that the log has reached and that have no file.
// None of them has expired.
pub data Gap { first: FileNumber, last: FileNumber }

// A file that the hashes tie to this log, but under another file's name.
pub data OutOfOrder { name: Text, belongs_at: FileNumber }

pub data Replaced { name: Text, reason: ReplacedReason }

pub type ReplacedReason =
  | head_differs              // The next file's header records another head.
  | altered_entry(Int)        // The complete entry at this offset doesn't match its hash.
  | wrong_number(FileNumber)  // Its header has this number, and it isn't that file, or is a copy.
  | emptied                   // It stops short of a whole header, and isn't the newest file.
  | damaged(Int)              // It won't parse from this offset, and another head is recorded.
  | not_first                 // It's file 1, but its header records a head before it.
  | breaks_receipt            // It no longer begins with the bytes that a receipt covers.

pub ReplacedReason is Shown {
  fn text(self) -> Text {
    match self {
      :head_differs => "its head isn't the one that the next file records"
      :altered_entry(at) => "the entry at byte {at} doesn't match its hash"
      :wrong_number(number) => "it's a copy of file {number}, or that file of another log"
      :emptied => "it has no whole header, and isn't the newest file"
      :damaged(at) => "its damage starts at byte {at}"
      :not_first => "it's file 1, but its header records a file before it"
      :breaks_receipt => "it doesn't begin with the bytes that a receipt covers"
    }
  }
}

pub data Unparsed { name: Text, reason: UnparsedReason }

pub type UnparsedReason =
  | not_a_log_name
  | not_a_file  // It's a folder, a link, a pipe or the like.
  | unreadable(FsError)
  | not_a_header          // Its first entry is sound, but holds something else.
  | malformed_entry(Int)  // What's at this offset is neither an entry nor a torn one.
  | stray                 // It has a log file's name, but lies beyond the log's end.

pub UnparsedReason is Shown {
  fn text(self) -> Text {
    match self {
      :not_a_log_name => "its name isn't a log file's"
      :not_a_file => "it isn't a regular file"
      :unreadable(reason) => "it can't be read ({reason})"
      :not_a_header => "its first entry isn't a header"
      :malformed_entry(at) => "the entry at byte {at} is malformed"
      :stray => "it's a stray, with a log file's name but beyond the log's end"
    }
  }
}

pub data CheckedReceipt { receipt: Receipt, status: ReceiptStatus }

pub type ReceiptStatus =
  | matched  // The file under that name still begins with the covered bytes.
  | unread   // What has that name can't be read or isn't a regular file, and is unparsed.
  | expired  // Its file has expired, and nothing has that name any more.
  | broken   // Anything else. The verdict is then tampered.

pub type Verdict =
  | intact      // Every file is in the chain, which runs down to file 1 but for expired files.
  | torn        // The same, but a crash left an incomplete entry. That isn't tampering.
  | empty       // There are no files, so none was written, or all expired or were removed.
  | unverified  // No tampering was found, but something couldn't be parsed.
  | tampered    // A file is missing, out of order or replaced.

pub fn Report.verdict(self) -> Verdict {
  claim (result is :intact | :torn | :empty) == @has_no_problems()
  claim (result is :tampered) == (@missing.size > 0 or @out_of_order.size > 0 or @replaced.size > 0)
  claim (result is :empty) == (@has_no_problems() and @chain.size == 0)
  claim (result is :torn)
    == (@has_no_problems() and any link in @chain { link.torn_at is not none })

  if @missing.size + @out_of_order.size + @replaced.size > 0 { return :tampered }
  if not @unparsed.is_empty() { return :unverified }
  if @chain.is_empty() { return :empty }
  if @chain.any(link => link.torn_at is not none) { :torn } else { :intact }
}

// Covers the newest file in the chain that has a whole header, up to its last complete entry. Sync
// that file before you keep the receipt, or a power cut could break it.
pub fn Report.receipt(self) -> Receipt fails ReceiptError {
  claim fails == (@is_tampered() or @new_receipt is none)
  claim if succeeds { @new_receipt == some(result) }

  if @verdict() is :tampered { fail :tampered }
  @new_receipt else fail :no_whole_header
}

// The rest of this file is only for claims.

pub spec fn Report.has_no_problems(self) -> Bool {
  @missing.size == 0 and @out_of_order.size == 0 and @replaced.size == 0 and @unparsed.size == 0
}

pub spec fn Report.accuses_any(self) -> Bool { @out_of_order.size > 0 or @replaced.size > 0 }

pub spec fn Report.is_tampered(self) -> Bool { @missing.size > 0 or @accuses_any() }

pub spec fn Report.clears_receipts(self) -> Bool {
  every each in @receipts { each.status is :matched | :expired }
}

pub spec fn Report.has_matched(self, number: Int) -> Bool {
  any each in @receipts { each.status is :matched and each.receipt.number == number }
}

pub spec fn Report.last_expired(self) -> Int { @expired else 0 }

pub spec fn Report.is_missing(self, number: Int) -> Bool {
  any gap in @missing { gap.first <= number <= gap.last }
}

pub spec fn Report.accuses(self, name: Text) -> Bool {
  @replaced.any(file => file.name == name) or @out_of_order.any(file => file.name == name)
}

// Whether the report accounts for the file of this number, and not as one whose header is torn.
pub spec fn Report.has_reached(self, number: Int) -> Bool {
  (every link in @chain { link.number != number or link.previous is not none })
    and (@is_missing(number)
      or number <= @last_expired()
      or @chain.any(link => link.number == number)
      or @out_of_order.any(file => file.belongs_at == number or names.is_name_of(file.name, number))
      or @replaced.any(file => names.is_name_of(file.name, number))
      or @unparsed.any(file => names.is_name_of(file.name, number)))
}

// How many times the report has a file of this name, in the chain or as a problem.
pub spec fn Report.times_listed(self, name: Text) -> Int {
  @chain.count(file => file.name == name)
    + @out_of_order.count(file => file.name == name)
    + @replaced.count(file => file.name == name)
    + @unparsed.count(file => file.name == name)
}
