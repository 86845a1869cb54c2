// A whole log, as the bytes of its files from the oldest on. This file is only for claims.

part log_lemmas

import ./chain { File }
import ./entry { Hash, no_hash }
import ./header
import ./heads
import ./names
import ./report { Link, Report }
import ./scan

// Whether these are files that a writer leaves, however often it crashes. Each is whole or torn,
// and its header has its number and the head of the one before. Only the newest may lack a header.
pub spec fn is_log(log: [List<u8>]) -> Bool {
  every at in 0..log.size { fits_in(log, at) }
}

pub spec fn fits_in(log: [List<u8>], at: Int) -> Bool {
  file = log.get(at) else return false
  scan.ends_soundly(file)
    and if header.starts_with_header(file) {
      header.number_of(file) == at + 1 and header.previous_of(file) == head_before(log, at)
    } else {
      at == log.size - 1 and scan.sound_size_of(file) == 0
    }
}

// Whether these are files that a writer leaves if power cuts may also make any of them malformed.
// The header after such a file records its head, or zeros if an earlier version wrote it.
pub spec fn is_log_with_damage(log: [List<u8>]) -> Bool {
  every at in 0..log.size { fits_in_with_damage(log, at) }
}

pub spec fn fits_in_with_damage(log: [List<u8>], at: Int) -> Bool {
  file = log.get(at) else return false
  if scan.ending_of(file) is :mismatch { return false }
  if not header.starts_with_header(file) { return is_malformed(file) or fits_in(log, at) }
  recorded = header.previous_of(file)
  header.number_of(file) == at + 1
    and (recorded == head_before(log, at)
      or at > 0 and is_malformed(log[at - 1]) and recorded == no_hash[..])
}

spec fn is_malformed(file: [u8]) -> Bool { scan.ending_of(file) is :malformed }

pub spec fn head_before(log: [List<u8>], at: Int) -> [u8] {
  if 0 < at <= log.size { scan.head_of(log[at - 1]) } else { no_hash[..] }
}

// The files that a writer carries on after. A newest one with no header is started again.
pub spec fn without_torn_start(log: [List<u8>]) -> [List<u8>] {
  if log.last() is some(newest) and not header.starts_with_header(newest) {
    log[..log.size - 1]
  } else {
    log
  }
}

// What a report has to say about a folder that holds just these files, which may be any bytes.
pub spec fn keeps_log_rules(report: Report, log: [List<u8>]) -> Bool {
  report.has_no_problems() == is_log(log)
    and chains_whole_log(report, log)
    and spares_damaged_log(report, log)
    and accuses_changed_bytes(report, log)
    and notices_changed_bytes(report, log)
    and chains_all_but_changed_file(report, log)
    and tears_only_empty_files(report, log)
    and has_true_heads(report, log)
}

// An untouched log's chain is its files, newest first.
pub spec fn chains_whole_log(report: Report, log: [List<u8>]) -> Bool {
  not is_log(log)
    or report.chain.size == log.size
      and every at, link in report.chain { is_link_of(link, log.size - at, log[log.size - at - 1]) }
}

// Power cuts alone never give the verdict tampered.
spec fn spares_damaged_log(report: Report, log: [List<u8>]) -> Bool {
  not is_log_with_damage(log) or not report.accuses_any() and report.missing.size == 0
}

// An old file whose bytes were changed in any way is replaced or out of order.
spec fn accuses_changed_bytes(report: Report, log: [List<u8>]) -> Bool {
  every at in 0..log.size {
    every original: List<u8> {
      if differs_from_original(log, at, original) { is_accused(report, at + 1) }
    }
  }
}

// Some file is accused even if all that's left of the later ones is the header that records this.
spec fn notices_changed_bytes(report: Report, log: [List<u8>]) -> Bool {
  every at in 0..log.size {
    every original: List<u8> {
      if differs_from_next_header(log, at, original) { report.accuses_any() }
    }
  }
}

spec fn differs_from_next_header(log: [List<u8>], at: Int, original: List<u8>) -> Bool {
  0 <= at < log.size - 1
    and log[at] != original
    and not heads.break_sha256(log[at], original)
    and header.starts_with_header(log[at + 1])
    and header.number_of(log[at + 1]) == at + 2
    and header.previous_of(log[at + 1]) == scan.head_of(original)
}

// If no other file was changed, those all stay in the chain.
spec fn chains_all_but_changed_file(report: Report, log: [List<u8>]) -> Bool {
  every at in 0..log.size {
    every original: List<u8> {
      if is_only_change(log, at, original) and not has_credible_forgery(report, log, at) {
        every other in 0..log.size { other == at or chains_bytes(report, other + 1, log[other]) }
      }
    }
  }
}

// A writer starts a file again if its header is reported as torn, so it mustn't hold an entry.
spec fn tears_only_empty_files(report: Report, log: [List<u8>]) -> Bool {
  every link in report.chain {
    link.previous is not none or log.get(link.number - 1) is some(file) and holds_no_entry(file)
  }
}

// Each head that a writer may take from the report is that of the file's bytes.
spec fn has_true_heads(report: Report, log: [List<u8>]) -> Bool {
  (every link in report.chain { is_head_of(link.head, link.number, log) })
    and every number, head in report.malformed_heads { is_head_of(head, number, log) }
}

spec fn is_head_of(head: Hash, number: Int, log: [List<u8>]) -> Bool {
  1 <= number <= log.size and head[..] == scan.head_of(log[number - 1])
}

spec fn holds_no_entry(file: [u8]) -> Bool {
  every at in header.entry_size..file.size { file[at] == 0 }
}

// Whether this file differs from the `original` that the next header records, while the later files
// are untouched. The earlier ones may hold anything.
spec fn differs_from_original(log: [List<u8>], at: Int, original: List<u8>) -> Bool {
  0 <= at < log.size - 1
    and log[at] != original
    and not heads.break_sha256(log[at], original)
    and header.starts_with_header(log[at + 1])
    and (every later in at + 1..log.size { fits_in(log.with_item_at(at, original), later) })
}

spec fn is_only_change(log: [List<u8>], at: Int, original: List<u8>) -> Bool {
  differs_from_original(log, at, original) and is_log(log.with_item_at(at, original))
}

// The two forgeries that can get another file blamed: a sound file that claims to be or to follow a
// newest one with no header, and one whose header has its own number but another head, if it's
// damaged or matches a receipt.
spec fn has_credible_forgery(report: Report, log: [List<u8>], at: Int) -> Bool {
  require 0 <= at < log.size

  file = log[at]
  not header.starts_with_header(log[log.size - 1]) and claims_number_above(file, log.size - 1)
    or (not scan.ends_soundly(file) or report.has_matched(at + 1))
      and header.starts_with_header(file)
      and header.number_of(file) == at + 1
      and header.previous_of(file) != head_before(log, at)
}

spec fn claims_number_above(file: [u8], number: Int) -> Bool {
  scan.ends_soundly(file) and header.starts_with_header(file) and header.number_of(file) > number
}

spec fn is_accused(report: Report, number: Int) -> Bool {
  any name: Text { names.is_name_of(name, number) and report.accuses(name) }
}

// Whether the chain has this file under this number, with its true head and any tear.
pub spec fn chains_bytes(report: Report, number: Int, file: [u8]) -> Bool {
  any link in report.chain { is_link_of(link, number, file) }
}

spec fn is_link_of(link: Link, number: Int, file: [u8]) -> Bool {
  has_header = header.starts_with_header(file)
  link.number == number
    and names.is_name_of(link.name, number)
    and link.head[..] == scan.head_of(file)
    and (link.previous is not none) == has_header
    and if has_header and scan.ending_of(file) is :clean {
      link.torn_at is none
    } else {
      link.torn_at is some(at) and at == scan.sound_size_of(file)
    }
}
