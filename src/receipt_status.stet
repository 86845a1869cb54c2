// Gives each receipt that a caller kept its status, and has the files judged in the light of those.

must only panic explicitly

import ./chain { File, Known }
import ./header { FileNumber }
import ./names
import ./receipt { Receipt }
import ./report { CheckedReceipt, Report }
import ./strays

pub fn report_with_receipts(files: [File], receipts: [Receipt], expired: FileNumber?) -> Report {
  spec are_matches_true = every file in files { has_own_matches(file) }
  claim result.expired == expired
  claim if are_matches_true { keeps_receipt_rules(result, files, receipts) }
  claim if are_matches_true and are_named_once(files) {
    every each in receipts { result.has_reached(each.number) }
  }

  checked = judge(receipts, files, expired else 0)

  // An expired receipt changes nothing in a report. If it counted here, a newest file with a torn
  // header could pass for an older one, and be accused.
  unexpired =
    checked.filter_map(each => if each.status is :expired { none } else { each.receipt.number })
  known = Known {
    reach: reach_of(unexpired),
    broken: broken_numbers(checked),
    expired: expired else 0,
  }

  prove if are_matches_true and checked.all(each => each.status is :matched | :expired) {
    chain.adds_nothing(known, files)
  }

  report = Report { ..strays.report_with_strays(files, known), expired }
  prove chain.heeds_receipts(report, files, known)
  prove every each in checked { is_heeded(each, report, files) } by {
    receipt_is_heeded(each, report, files, known)
  }

  prove every each in checked {
    if are_matches_true and are_named_once(files) { report.has_reached(each.receipt.number) }
  } by {
    receipt_is_reached(each, report, files, known)
  }

  Report { ..report, receipts: checked }
}

// How far receipts for these files show that the log has reached, which is 0 if there are none.
pub fn reach_of(numbers: [FileNumber]) -> Int {
  claim result >= 0 and every number in numbers { number <= result }
  claim result == 0 or any number in numbers { number == result }

  numbers.max() else 0
}

fn judge(receipts: [Receipt], files: [File], expired: Int) -> List<CheckedReceipt> {
  claim are_judged(result, receipts, files, expired)

  var matched = Set<Receipt>(), unread = Set<Int>(), lingering = Set<Int>()
  for file in files {
    matched.extend(file.matched)
    if file.contents is :skipped(some(number), _) { unread.add(number) }
    if file.contents is :scanned(number, _) and number <= expired { lingering.add(number) }
  }

  receipts.map(receipt => CheckedReceipt {
    receipt,
    status: if matched.has(receipt) {
      :matched
    } else if unread.has(receipt.number) {
      :unread
    } else if receipt.number <= expired and not lingering.has(receipt.number) {
      :expired
    } else {
      :broken
    },
  })
}

fn broken_numbers(checked: [CheckedReceipt]) -> Set<Int> {
  claim every number: Int {
    result.has(number)
      == any each in checked { each.status is :broken and each.receipt.number == number }
  }

  Set.of(checked.filter(each => each.status is :broken).map(each => Int(each.receipt.number)))
}

// The claims above are written in terms of these definitions.

pub spec fn keeps_receipt_rules(report: Report, files: [File], receipts: [Receipt]) -> Bool {
  are_judged(report.receipts, receipts, files, report.last_expired())
    and chain.is_faithful(report, files)
    and chain.has_true_receipt(report, files)
    and chain.believes_covered_headers(report, files)
    and (not report.clears_receipts()
      or strays.keeps_stray_rules(report, files, report.last_expired()))
    and (every gap in report.missing { gap.first > report.last_expired() })
    and every each in report.receipts {
      is_heeded(each, report, files) and is_reached(each.receipt.number, report, files)
    }
}

// Each receipt has its status, in the order given.
spec fn are_judged(
  checked: [CheckedReceipt],
  receipts: [Receipt],
  files: [File],
  expired: Int,
) -> Bool {
  checked.size == receipts.size and every at, each in checked {
    each.receipt == receipts[at] and is_judged(each, files, expired)
  }
}

spec fn is_judged(checked: CheckedReceipt, files: [File], expired: Int) -> Bool {
  if is_matched(checked.receipt, files) { return checked.status is :matched }
  if is_skipped(checked.receipt.number, files) { return checked.status is :unread }
  if is_expired(checked.receipt.number, files, expired) { return checked.status is :expired }
  checked.status is :broken
}

spec fn is_expired(number: Int, files: [File], expired: Int) -> Bool {
  number <= expired and every file in files { chain.number_of(file) != number }
}

spec fn is_matched(receipt: Receipt, files: [File]) -> Bool {
  any file in files { file.matched.has(receipt) }
}

spec fn is_skipped(number: Int, files: [File]) -> Bool {
  any file in files {
    file.contents is :skipped(some(named), _) and named == number
  }
}

// Only a matched or expired receipt leaves a report free of problems. A broken one makes it
// tampered, and gets the file under its name accused, if there is one.
spec fn is_heeded(checked: CheckedReceipt, report: Report, files: [File]) -> Bool {
  match checked.status {
    :matched | :expired => true
    :unread => not report.has_no_problems()
    :broken => report.is_tampered() and every file in files {
      chain.number_of(file) != checked.receipt.number or report.accuses(file.name)
    }
  }
}

// Each number up to this one is missing, unless it has expired, or a file has that name or belongs
// there.
spec fn is_reached(last: Int, report: Report, files: [File]) -> Bool {
  every number in report.last_expired() + 1..=last {
    report.is_missing(number) or chain.is_filled(number, report, files)
  }
}

pub spec fn has_own_matches(file: File) -> Bool {
  every receipt in file.matched { chain.is_headed(file, receipt.number) }
}

// Whether each log file has the name of its number, and no other file has that too.
pub spec fn are_named_once(files: [File]) -> Bool {
  every file in files {
    number = chain.number_of(file)
    number == 0
      or names.is_name_of(file.name, number)
        and every other in files { chain.number_of(other) != number or other == file }
  }
}

proof fn receipt_is_heeded(checked: CheckedReceipt, report: Report, files: [File], known: Known) {
  spec number = checked.receipt.number

  require chain.is_faithful(report, files), chain.heeds_receipts(report, files, known)
  require is_judged(checked, files, known.expired)
  require number <= known.reach or checked.status is :expired
  require checked.status is not :broken or known.broken.has(number)

  claim is_heeded(checked, report, files)
}

proof fn receipt_is_reached(checked: CheckedReceipt, report: Report, files: [File], known: Known) {
  spec number = checked.receipt.number

  require chain.is_faithful(report, files), chain.heeds_receipts(report, files, known)
  require is_judged(checked, files, known.expired)
  require number <= known.reach or checked.status is :expired
  require checked.status is not :broken or known.broken.has(number)
  require known.expired == report.last_expired()
  require are_named_once(files), every file in files { has_own_matches(file) }

  claim report.has_reached(number)
}
