// A log that may have lost files or bytes: which losses a receipt shows, and which ones expiry
// excuses. This file is only for claims.

import ./chain { File }
import ./header
import ./heads
import ./log
import ./receipt { Receipt }
import ./receipt_status
import ./report { Report }
import ./scan
import ./strays

// What a check against receipts has to say about a folder that holds just these files, but for
// those whose numbers are in `gone`.
pub spec fn keeps_loss_rules(
  report: Report,
  files: [List<u8>],
  gone: [Int],
  receipts: [Receipt],
) -> Bool {
  judges_each(report, files, gone, receipts)
    and (report.clears_receipts() or report.is_tampered())
    and (not report.clears_receipts() or gone.size > 0 or log.keeps_log_rules(report, files))
    and notices_any_loss(report, files, gone, receipts)
    and spares_expired_log(report, files, gone)
    and gives_true_receipt(report, files, gone)
}

spec fn judges_each(report: Report, files: [List<u8>], gone: [Int], receipts: [Receipt]) -> Bool {
  report.receipts.size == receipts.size and every at, each in report.receipts {
    number = each.receipt.number
    each.receipt == receipts[at]
      and if matches(files, gone, each.receipt) {
        each.status is :matched
      } else if number <= report.last_expired() and not is_there(number, files, gone) {
        each.status is :expired
      } else {
        each.status is :broken
      }
  }
}

spec fn is_there(number: Int, files: [List<u8>], gone: [Int]) -> Bool {
  1 <= number <= files.size and not gone.has(number)
}

spec fn matches(files: [List<u8>], gone: [Int], receipt: Receipt) -> Bool {
  is_there(receipt.number, files, gone) and scan.matches(files[receipt.number - 1], receipt)
}

// If any byte that a receipt covers is changed or gone, in a file that hasn't expired, the report
// has a problem.
spec fn notices_any_loss(
  report: Report,
  files: [List<u8>],
  gone: [Int],
  receipts: [Receipt],
) -> Bool {
  every receipt in receipts {
    every original: List<List<u8>> {
      if is_covered_by(original, receipt)
          and has_lost_any(files, gone, original, report.last_expired()) {
        not report.has_no_problems()
      }
    }
  }
}

// A log that has only lost expired files is never accused, and has no problems unless a power cut
// left a file malformed.
spec fn spares_expired_log(report: Report, files: [List<u8>], gone: [Int]) -> Bool {
  if report.clears_receipts() and (every number in gone { number <= report.last_expired() }) {
    (not log.is_log_with_damage(files) or not report.is_tampered())
      and (not log.is_log(files) or report.has_no_problems())
  } else {
    true
  }
}

// Whether these are the bytes that a receipt was given for: the earlier files, of which power cuts
// may have left some malformed, and then the start of its own.
spec fn is_covered_by(original: [List<u8>], receipt: Receipt) -> Bool {
  original.size == receipt.number
    and log.is_log_with_damage(original)
    and original[original.size - 1].size == receipt.size
    and scan.gives(original[original.size - 1], receipt)
}

// Whether the files after the `expired` ones no longer begin with those bytes, short of a collision
// of SHA-256. The later files, and the rest of the last covered one, may hold anything.
spec fn has_lost_any(files: [List<u8>], gone: [Int], original: [List<u8>], expired: Int) -> Bool {
  last = original.size - 1
  if not 0 <= expired <= last { return false }
  if any number in expired + 1..=original.size { gone.has(number) } { return true }
  if files.size <= last or files[last].size < original[last].size { return true }
  start = files[last][..original[last].size]
  (start != original[last] or any at in expired..last { files[at] != original[at] })
    and not heads.break_sha256(original[last], start)
    and every at in expired..last { not heads.break_sha256(original[at], files[at]) }
}

// The report's receipt is for all the complete entries of the chain's newest file that has a
// header.
pub spec fn gives_true_receipt(report: Report, files: [List<u8>], gone: [Int]) -> Bool {
  if report.is_tampered() { return report.new_receipt is none }
  link = report.chain.first_where(each => each.previous is not none)
    else return report.new_receipt is none
  report.new_receipt is some(receipt)
    and receipt.number == link.number
    and matches(files, gone, receipt)
    and scan.gives(files[receipt.number - 1], receipt)
}

// Whether each scanned file has noted just the receipts for its name that its bytes match.
pub spec fn are_matches_of(found: [File], files: [List<u8>], receipts: [Receipt]) -> Bool {
  every file in found {
    every receipt: Receipt {
      file.matched.has(receipt)
        == (receipts.has(receipt)
          and receipt.number == chain.number_of(file)
          and receipt.number <= files.size
          and scan.matches(files[receipt.number - 1], receipt))
    }
  }
}

pub proof fn loss_rules_follow(
  report: Report,
  found: [File],
  files: [List<u8>],
  gone: [Int],
  receipts: [Receipt],
) {
  require log.are_scans_of(found, files, gone), are_matches_of(found, files, receipts)
  require receipt_status.keeps_receipt_rules(report, found, receipts)

  claim keeps_loss_rules(report, files, gone, receipts)

  expired = report.last_expired()
  prove judges_each(report, files, gone, receipts)
  if report.clears_receipts() and (every number in gone { number <= expired }) {
    strays.none_without_a_gap(report, found, files.size, expired)
    log.rest_is_spared(report, found, files, gone, expired)
    if gone.size == 0 {
      log.whole_log_ignores_expiry(report, found, files, expired)

      // The report lists as matched whatever a file has noted as matched.
      prove every file in found {
        if file.matched.first() is some(receipt) {
          receipts.has(receipt)
            and receipt.number == chain.number_of(file)
            and matches(files, gone, receipt)
        }
      }

      log.log_rules_follow(report, found, files)
    }
  }

  if report.has_no_problems() {
    prove every receipt in receipts {
      every original: List<List<u8>> {
        if is_covered_by(original, receipt) and receipt.number > expired {
          not has_lost_any(files, gone, original, expired)
        }
      }
    } by {
      prove every number in expired + 1..=receipt.number {
        any file in found { chain.number_of(file) == number }
      }

      untouched_files_are_linked(found, files, gone, expired, receipt)
      matched_log_lost_nothing(files, gone, original, expired, receipt)
    }
  }

  receipt_carries_over(report, found, files, gone)
}

proof fn receipt_carries_over(report: Report, found: [File], files: [List<u8>], gone: [Int]) {
  require log.are_scans_of(found, files, gone), chain.has_true_receipt(report, found)
  require chain.chains_only_sound_files(report, found)

  claim gives_true_receipt(report, files, gone)

  if not report.is_tampered()
      and report.chain.first_where(each => each.previous is not none) is some(link) {
    if report.new_receipt is some(receipt) {
      scan.own_receipt_is_matched(files[link.number - 1], receipt)
    }
  }
}

// Whether each file after the `expired` ones, up to number `last`, is there and has a header, which
// records the head of the one before unless that has expired.
spec fn are_linked(files: [List<u8>], gone: [Int], expired: Int, last: Int) -> Bool {
  0 <= expired < last <= files.size
    and (every number in expired + 1..=last { not gone.has(number) })
    and (every at in expired..last { header.starts_with_header(files[at]) })
    and every at in expired + 1..last {
      header.previous_of(files[at]) == scan.head_of(files[at - 1])
    }
}

proof fn untouched_files_are_linked(
  found: [File],
  files: [List<u8>],
  gone: [Int],
  expired: Int,
  receipt: Receipt,
) {
  require log.are_scans_of(found, files, gone), chain.is_untouched(found, expired)
  require 0 <= expired < receipt.number, matches(files, gone, receipt)
  require every number in expired + 1..=receipt.number {
    any file in found { chain.number_of(file) == number }
  }

  claim are_linked(files, gone, expired, receipt.number)
}

// A receipt's hash fixes the bytes of its own file, and their header fixes the earlier files.
proof fn matched_log_lost_nothing(
  files: [List<u8>],
  gone: [Int],
  original: [List<u8>],
  expired: Int,
  receipt: Receipt,
) {
  require are_linked(files, gone, expired, receipt.number)
  require matches(files, gone, receipt), is_covered_by(original, receipt)

  claim not has_lost_any(files, gone, original, expired)

  last = original.size - 1
  start = files[last][..receipt.size]
  if has_lost_any(files, gone, original, expired) {
    // The receipt's hash gives both the same head.
    prove scan.head_of(original[last]) == scan.head_of(start)
    if start != original[last] {
      heads.different_files_have_different_heads(original[last], start)
    }

    earlier_files_are_same(files, gone, original, expired, last)
  }
}

proof fn earlier_files_are_same(
  files: [List<u8>],
  gone: [Int],
  original: [List<u8>],
  expired: Int,
  at: Int,
) {
  require are_linked(files, gone, expired, at + 1), log.is_log_with_damage(original)
  require at < original.size, header.starts_with_header(original[at])
  require header.previous_of(files[at]) == header.previous_of(original[at])
  require every earlier in expired..at { not heads.break_sha256(original[earlier], files[earlier]) }

  claim every earlier in expired..at { files[earlier] == original[earlier] }
  decreases at

  if at > expired {
    if original[at - 1] != files[at - 1] {
      heads.different_files_have_different_heads(original[at - 1], files[at - 1])
    }

    earlier_files_are_same(files, gone, original, expired, at - 1)
  }
}
