// Makes the bytes of a log. Saving them is up to the caller.

must only panic explicitly

import ./entry { Hash, no_hash }
import ./header { FileNumber, Header }
import ./laws
import ./log
import ./names
import ./receipt { CoveredSize, Receipt }
import ./report { Report }
import ./scan

// It's unique because a copy would write entries that fork the chain.
pub unique type Writer {
  header: Header,
  size: CoveredSize,
  last_hash: Hash,
  // What the current file holds, if the caller saves `header_entry` and each `next_entry`.
  pub readonly written: ProofOnly<List<u8>>,
}
  claim header.encoding(@header).is_prefix_of(@written) and header.is_header_of(@header, @written)
  claim scan.ending_of(@written) is :clean and @size == @written.size
  claim @last_hash[..] == scan.stop_of(no_hash, @written).last_hash

pub type WriteError =
  | payload_too_large
  | out_of_file_numbers
  | newest_file_not_accepted
  | stray_file

pub WriteError is Shown {
  fn text(self) -> Text {
    match self {
      :payload_too_large => "an entry's payload has to be smaller than 4 GiB"
      :out_of_file_numbers => "the log has used its last file number"
      :newest_file_not_accepted =>
        "the log's newest file isn't in the chain, or is taken to have expired and is gone, "
          + "so nothing can follow it"
      :stray_file => "the report lists a stray file under a log's name, so move that file away"
    }
  }
}

// Starts a log, at file 1.
pub fn Writer.new() -> Writer {
  claim result.starts_file(1, no_hash)
  claim log.is_log([result.written])

  starting(Header { number: 1, previous: no_hash })
}

// Carries on the log that was just checked, in a new file, so that a torn entry stays as it was
// left. As with `rotate`, sync the last file first, even if it's malformed. If a crash tore the
// newest file's header, that file holds no entries, and the writer starts it again. It refuses
// while the folder has a stray, and if the last file is gone, even if that has expired. The caller
// has to keep other writers out, from before the check until its last write.
pub fn Writer.resume(checked: Report) -> Writer fails WriteError {
  // Whatever the report says, the new file is after all that it lists, but for a torn header.
  claim if succeeds {
    overwrites_nothing(header.number_of(result.written), checked)
  }

  // A check against a receipt has reached its file, so the new one comes after that.
  claim every number: FileNumber {
    if succeeds and checked.has_reached(number) { header.number_of(result.written) > number }
  }

  claim if succeeds { records_last_head(result.written, checked) }

  // The new header vouches for every byte of the file before it, whatever state that's in.
  claim every files: List<List<u8>> {
    if succeeds and log.keeps_log_rules(checked, files) {
      header.previous_of(result.written)
        == log.head_before(files, header.number_of(result.written) - 1)
    }
  }

  // A stray is never followed, nor left where a later file would be written over it.
  claim (fails :stray_file) == checked.unparsed.any(file => file.reason is :stray)

  // An untouched log can always be carried on, and is still a log.
  claim every files: List<List<u8>> {
    if log.is_log(files) and log.keeps_log_rules(checked, files) and checked.expired is none {
      succeeds
        and result.written.size == header.entry_size
        and log.is_log(log.without_torn_start(files) + [result.written])
    }
  }

  // No expired file's number is used again, unless that file is still there with a torn header.
  claim if succeeds {
    number = header.number_of(result.written)
    number > checked.last_expired()
      or checked.chain.first() is some(link) and link.number == number and link.previous is none
  }

  // Expiry doesn't stop a log whose newest file is there, and has its header.
  claim if checked.has_no_problems() and checked.chain.first() is some(newest) {
    is_last = checked.last_expired() <= newest.number < Int.max_value()
      and every link in checked.chain { link.number <= newest.number }
    if is_last and newest.previous is not none {
      succeeds and header.number_of(result.written) == newest.number + 1
    }
  }

  if checked.unparsed.any(file => file.reason is :stray) { fail :stray_file }
  highest = highest_number(checked)
  is_header_torn =
    checked.chain.first() is some(link) and link.number == highest and link.previous is none
  last_number = if is_header_torn { highest - 1 } else { highest }
  if last_number == 0 { return Writer.new() }

  // A power cut can leave a file that can't be parsed. That mustn't stop the log.
  if checked.malformed_heads.get(last_number) is some(head) { return following(last_number, head) }

  last = checked.chain.first_where(link => link.number == last_number)
    else fail :newest_file_not_accepted
  following(last.number, last.head)
}

// The name of the current file.
pub fn Writer.file_name(self) -> Text {
  claim names.is_name_of(result, header.number_of(@written))

  names.file_name(@header.number)
}

// The bytes that the current file begins with.
pub fn Writer.header_entry(self) -> List<u8> {
  claim result == @written[..header.entry_size]

  header.encode(@header).0
}

// Returns the bytes to append to the current file. Later entries depend on them, so if they can't
// be appended, stop using this writer.
pub fn Writer.next_entry(edit self, payload: [u8]) -> List<u8> fails WriteError {
  claim fails == (payload.size > entry.max_payload_size)
  claim if succeeds { result == entry.encoding(old @last_hash, payload) }
  claim if succeeds { @last_hash[..] == entry.hash_of(old @last_hash, payload) }
  claim @written == if succeeds { old @written + result } else { old @written }
  claim every earlier: List<List<u8>> {
    if log.is_log(earlier + [old @written]) { log.is_log(earlier + [@written]) }
  }

  if payload.size > entry.max_payload_size { fail :payload_too_large }
  (bytes, hash) = entry.encode(@last_hash, payload)
  proof laws.whole_entry_is_clean(@written, payload)
  proof scan.header_is_final(@header, @written, bytes)
  @size = @size.checked_add(bytes.size) else panic("no file holds 2^63 bytes")
  @last_hash = hash
  @written = proof_only(@written + bytes)
  bytes
}

// Covers the current file's header, and each entry since. Save and sync those before you keep the
// receipt, or a power cut could break it.
pub fn Writer.receipt(self) -> Receipt {
  claim result.size == @written.size and scan.matches(@written, result)

  Receipt { number: @header.number, size: @size, hash: @last_hash }
}

// Moves on to the next file. Sync the current one before you create that, since an older file
// that loses its end in a crash can't be told from one that someone cut.
pub fn Writer.rotate(edit self) fails WriteError {
  spec number = header.number_of(old @written)
  claim fails == (number == Int.max_value())
  claim if succeeds {
    @starts_file(number + 1, scan.head_of(old @written))
  } else {
    @written == old @written
  }

  claim every earlier: List<List<u8>> {
    if succeeds and log.is_log(earlier + [old @written]) {
      log.is_log(earlier + [old @written, @written])
    }
  }

  self = following(@header.number, entry.hash_after(@last_hash, []))
}

// Counts the files that weren't accepted too, since a writer mustn't overwrite evidence, and those
// that are missing or expired, since it mustn't give their numbers to others.
fn highest_number(checked: Report) -> Int {
  claim result >= checked.last_expired()
  claim is_above_rejected(result + 1, checked)
    and every link in checked.chain { link.number <= result }
  claim every gap in checked.missing { gap.last <= result }
  claim if checked.has_no_problems() {
    result == checked.last_expired() or any link in checked.chain { link.number == result }
  }

  rejected = checked.out_of_order.map(file => file.name)
    + checked.replaced.map(file => file.name)
    + checked.unparsed.map(file => file.name)

  numbers = rejected.filter_map(name => names.number_in(name))
    + checked.out_of_order.map(file => file.belongs_at)
    + checked.missing.map(gap => gap.last)
    + checked.chain.map(link => link.number)

  max(numbers.max() else 0, checked.expired else 0)
}

fn following(number: FileNumber, head: Hash) -> Writer fails WriteError {
  if number == Int.max_value() { fail :out_of_file_numbers }
  starting(Header { number: number + 1, previous: head })
}

fn starting(first: Header) -> Writer {
  claim result.starts_file(first.number, first.previous)

  (bytes, last_hash) = header.encode(first)
  Writer { header: first, size: bytes.size, last_hash, written: proof_only(bytes) }
}

// Whether the current file is just a header, which has this number and records this head.
pub spec fn Writer.starts_file(self, number: Int, previous: [u8]) -> Bool {
  @written.size == header.entry_size
    and header.number_of(@written) == number
    and header.previous_of(@written) == previous
}

spec fn overwrites_nothing(number: Int, report: Report) -> Bool {
  restarts = report.chain.first() is some(link) and link.number == number and link.previous is none
  above = if restarts { number + 1 } else { number }
  is_above_rejected(above, report) and every link in report.chain { link.number < above }
}

// The header records the head of the file before it, or zeros if there's none.
spec fn records_last_head(file: [u8], report: Report) -> Bool {
  if not header.starts_with_header(file) { return false }
  last = header.number_of(file) - 1
  if last == 0 { return header.previous_of(file) == no_hash[..] }
  if report.malformed_heads.get(last) is some(head) { return header.previous_of(file) == head[..] }
  any link in report.chain {
    link.number == last and link.head[..] == header.previous_of(file)
  }
}

// Whether this number is above that of every log file that has a problem.
spec fn is_above_rejected(number: Int, report: Report) -> Bool {
  (every file in report.out_of_order { is_above(number, file.name) and number > file.belongs_at })
    and (every file in report.replaced { is_above(number, file.name) })
    and every file in report.unparsed { is_above(number, file.name) }
}

spec fn is_above(number: Int, name: [u8]) -> Bool {
  every other: FileNumber {
    if names.is_name_of(name, other) { other < number }
  }
}
