// What receipts show of a whole log, as the bytes of its files. This file is only for claims.

import ./chain { File }
import ./header
import ./heads
import ./kept
import ./log
import ./receipt { Receipt }
import ./report { Report }
import ./scan
import ./strays

// What a check against receipts has to say about a folder that holds just these files.
pub spec fn is_report_on(report: Report, files: [List<u8>], receipts: [Receipt]) -> Bool {
  judges_each(report, files, receipts)
    and (if report.matches_all() { log.is_report_on(report, files) } else { report.is_tampered() })
    and notices_any_loss(report, files, receipts)
    and gives_true_receipt(report, files)
}

spec fn judges_each(report: Report, files: [List<u8>], receipts: [Receipt]) -> Bool {
  report.receipts.size == receipts.size and every at, each in report.receipts {
    each.receipt == receipts[at]
      and if matches(files, each.receipt) {
        each.status is :matched
      } else {
        each.status is :broken
      }
  }
}

spec fn matches(files: [List<u8>], receipt: Receipt) -> Bool {
  receipt.number <= files.size and scan.matches(files[receipt.number - 1], receipt)
}

// If any byte that a receipt covers is changed or gone, the report has a problem.
spec fn notices_any_loss(report: Report, files: [List<u8>], receipts: [Receipt]) -> Bool {
  every receipt in receipts {
    every original: List<List<u8>> {
      if is_covered_by(original, receipt) and has_lost_any(files, original) {
        not report.has_no_problems()
      }
    }
  }
}

// Whether these are the bytes that a receipt was given for: the earlier files, of which power cuts
// may have left some malformed, and then the start of its own.
spec fn is_covered_by(original: [List<u8>], receipt: Receipt) -> Bool {
  original.size == receipt.number
    and log.is_log_with_damage(original)
    and original[original.size - 1].size == receipt.size
    and scan.gives(original[original.size - 1], receipt)
}

// Whether the files no longer begin with those bytes, short of a collision of SHA-256. The later
// files, and the rest of the last covered one, may hold anything.
spec fn has_lost_any(files: [List<u8>], original: [List<u8>]) -> Bool {
  last = original.size - 1
  if last < 0 { return false }
  if files.size <= last or files[last].size < original[last].size { return true }
  start = files[last][..original[last].size]
  (start != original[last] or any at in 0..last { files[at] != original[at] })
    and not heads.break_sha256(original[last], start)
    and every at in 0..last { not heads.break_sha256(original[at], files[at]) }
}

// The report's receipt is for all the complete entries of the chain's newest file that has a
// header.
pub spec fn gives_true_receipt(report: Report, files: [List<u8>]) -> Bool {
  if report.is_tampered() { return report.new_receipt is none }
  link = report.chain.first_where(each => each.previous is not none)
    else return report.new_receipt is none
  report.new_receipt is some(receipt)
    and receipt.number == link.number
    and matches(files, receipt)
    and scan.gives(files[receipt.number - 1], receipt)
}

// Whether each scanned file has noted just the receipts for its name that its bytes match.
pub spec fn are_matches_of(found: [File], files: [List<u8>], receipts: [Receipt]) -> Bool {
  every file in found {
    every receipt: Receipt {
      file.matched.has(receipt)
        == (receipts.has(receipt)
          and receipt.number == chain.number_of(file)
          and matches(files, receipt))
    }
  }
}

pub proof fn rules_carry_over(
  report: Report,
  found: [File],
  files: [List<u8>],
  receipts: [Receipt],
) {
  require log.are_scans_of(found, files), are_matches_of(found, files, receipts)
  require kept.is_report_on(report, found, receipts)

  claim is_report_on(report, files, receipts)

  if report.matches_all() {
    strays.none_without_a_gap(report, found, files.size)
    log.rules_carry_over(report, found, files)
  }

  if report.has_no_problems() {
    prove every receipt in receipts {
      every original: List<List<u8>> {
        if is_covered_by(original, receipt) { not has_lost_any(files, original) }
      }
    } by {
      matched_log_lost_nothing(files, original, receipt)
    }
  }

  receipt_carries_over(report, found, files)
}

proof fn receipt_carries_over(report: Report, found: [File], files: [List<u8>]) {
  require log.are_scans_of(found, files), chain.has_true_receipt(report, found)
  require chain.chains_only_sound_files(report, found)

  claim gives_true_receipt(report, files)

  if not report.is_tampered()
      and report.chain.first_where(each => each.previous is not none) is some(link) {
    if report.new_receipt is some(receipt) {
      scan.own_receipt_is_matched(files[link.number - 1], receipt)
    }
  }
}

// A receipt's hash fixes the bytes of its own file, and their header fixes the earlier files.
proof fn matched_log_lost_nothing(files: [List<u8>], original: [List<u8>], receipt: Receipt) {
  require log.is_log(files), matches(files, receipt), is_covered_by(original, receipt)

  claim not has_lost_any(files, original)

  last = original.size - 1
  start = files[last][..receipt.size]
  if has_lost_any(files, original) {
    prove scan.head_of(original[last]) == scan.head_of(start)
    if start != original[last] {
      heads.different_files_have_different_heads(original[last], start)
    }

    earlier_files_are_same(files, original, last)
  }
}

proof fn earlier_files_are_same(files: [List<u8>], original: [List<u8>], at: Int) {
  require log.is_log(files),
    log.is_log_with_damage(original),
    0 <= at < min(files.size, original.size)
  require header.starts_with_header(files[at]), header.starts_with_header(original[at])
  require header.previous_of(files[at]) == header.previous_of(original[at])
  require every earlier in 0..at { not heads.break_sha256(original[earlier], files[earlier]) }

  claim every earlier in 0..at { files[earlier] == original[earlier] }
  decreases at

  if at > 0 {
    if original[at - 1] != files[at - 1] {
      heads.different_files_have_different_heads(original[at - 1], files[at - 1])
    }

    earlier_files_are_same(files, original, at - 1)
  }
}
