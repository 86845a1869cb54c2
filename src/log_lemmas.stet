// Why the rules for scanned files give those for a log's bytes.

part of log

// Whether `files` has a scan of each of the log's files, under its name, and nothing else. Those
// whose numbers are in `gone` are left out.
pub spec fn are_scans_of(files: [File], log: [List<u8>], gone: [Int]) -> Bool {
  files.all_distinct(chain.number_of)
    and (every file in files {
      is_scan_in(file, log) and not gone.has(chain.number_of(file))
    })
    and every number in 1..=log.size {
      gone.has(number) or any file in files { chain.number_of(file) == number }
    }
}

pub spec fn are_matches_reported(files: [File], report: Report) -> Bool {
  every file in files {
    file.matched.size == 0 or report.has_matched(chain.number_of(file))
  }
}

spec fn is_scan_in(file: File, log: [List<u8>]) -> Bool {
  :scanned(number, found) = file.contents else return false
  number <= log.size
    and names.is_name_of(file.name, number)
    and log[number - 1].size < scan.max_hashed_size
    and scan.is_scan_of(found, log[number - 1])
}

// Where no file is gone, the expired number makes no difference.
pub proof fn whole_log_ignores_expiry(
  report: Report,
  files: [File],
  log: [List<u8>],
  expired: Int,
) {
  require are_scans_of(files, log, []),
    chain.keeps_chain_rules(report, files, expired),
    expired >= 0

  claim chain.keeps_chain_rules(report, files, 0)

  prove every number in 1..=log.size {
    any file in files { chain.number_of(file) == number }
  }
}

pub proof fn rest_is_spared(
  report: Report,
  files: [File],
  log: [List<u8>],
  gone: [Int],
  expired: Int,
) {
  require are_scans_of(files, log, gone), chain.keeps_chain_rules(report, files, expired)
  require expired >= 0, every number in gone { number <= expired }

  claim if is_log(log) { report.has_no_problems() }
  claim if is_log_with_damage(log) { not report.is_tampered() }

  if is_log(log) { log_is_untouched(files, log, gone, expired) }
  if is_log_with_damage(log) { damaged_log_is_spared(report, files, log, gone, expired) }
}

pub proof fn log_rules_follow(report: Report, files: [File], log: [List<u8>]) {
  require are_scans_of(files, log, []), chain.keeps_chain_rules(report, files, 0)
  require are_matches_reported(files, report)

  claim keeps_log_rules(report, log)

  prove report.has_no_problems() == is_log(log) by {
    if is_log(log) { log_is_untouched(files, log, [], 0) }
    if chain.is_untouched(files, 0) { untouched_is_log(files, log) }
  }

  prove chains_whole_log(report, log) by {
    if is_log(log) { whole_log_is_chained(report, files, log) }
  }

  if is_log_with_damage(log) { damaged_log_is_spared(report, files, log, [], 0) }
  changed_files_are_accused(report, files, log)
  changed_files_are_noticed(report, files, log)
  other_files_are_chained(report, files, log)

  // A torn first entry has a header's length or none, so only zeros can follow where that ends.
  prove every file in log {
    if scan.ends_soundly(file) and scan.sound_size_of(file) == 0 { holds_no_entry(file) }
  }
}

proof fn damaged_log_is_spared(
  report: Report,
  files: [File],
  log: [List<u8>],
  gone: [Int],
  expired: Int,
) {
  require are_scans_of(files, log, gone), chain.keeps_chain_rules(report, files, expired)
  require is_log_with_damage(log), expired >= 0, every number in gone { number <= expired }

  claim not report.accuses_any() and report.missing.size == 0

  prove every each in files { chain.claimed_number(each) == chain.number_of(each) }

  if report.missing.size > 0 {
    prove report.is_missing(report.missing[0].first)
    prove expired < report.missing[0].first <= log.size
    prove any file in files { chain.number_of(file) == report.missing[0].first }
  }

  prove every file in files { not report.replaced.any(each => each.name == file.name) } by {
    file_is_spared(report, files, log, gone, expired, file)
  }
}

// A sound file is in the chain, and so in no other list. No header gives grounds against the rest.
proof fn file_is_spared(
  report: Report,
  files: [File],
  log: [List<u8>],
  gone: [Int],
  expired: Int,
  file: File,
) {
  require are_scans_of(files, log, gone), chain.keeps_chain_rules(report, files, expired)
  require files.has(file)
  require every each in files { fits_in_with_damage(log, chain.number_of(each) - 1) }

  claim not report.replaced.any(each => each.name == file.name)

  prove every each in files {
    each.name != file.name or chain.number_of(each) == chain.number_of(file)
  }

  prove every each in files { each.name != file.name or each == file }
  prove files.count(each => each.name == file.name) == 1
  prove report.times_listed(file.name) == 1

  if is_malformed(log[chain.number_of(file) - 1]) {
    prove every other in files {
      if chain.recorded_head(other, chain.number_of(file)) is some(head) {
        chain.is_malformed_with(head, file)
      }
    }
  } else {
    prove chain.is_as_written(file)
    prove every other in files {
      not chain.has_sound_header(file) or not chain.disputes(other, file)
    }

    prove chain.is_upheld(file, files) or chain.is_newest(file, files)
    prove chain.is_chained(report, file)
  }
}

proof fn changed_files_are_accused(report: Report, files: [File], log: [List<u8>]) {
  require are_scans_of(files, log, []), chain.keeps_chain_rules(report, files, 0)

  claim accuses_changed_bytes(report, log)

  prove every at in 0..log.size {
    every original: List<u8> {
      if differs_from_original(log, at, original) { is_accused(report, at + 1) }
    }
  } by {
    changed_file_is_accused(report, files, log, at, original)
  }
}

proof fn changed_files_are_noticed(report: Report, files: [File], log: [List<u8>]) {
  require are_scans_of(files, log, []), chain.keeps_chain_rules(report, files, 0)

  claim notices_changed_bytes(report, log)

  prove every at in 0..log.size {
    every original: List<u8> {
      if differs_from_next_header(log, at, original) { report.accuses_any() }
    }
  } by {
    heads.different_files_have_different_heads(log[at], original)
    prove chain.starts_as_named(file_numbered(files, log, at + 2), files)
    prove chain.differs_from_record(
      file_numbered(files, log, at + 1),
      file_numbered(files, log, at + 2),
    )
  }
}

proof fn other_files_are_chained(report: Report, files: [File], log: [List<u8>]) {
  require are_scans_of(files, log, []), chain.keeps_chain_rules(report, files, 0)
  require are_matches_reported(files, report)

  claim chains_all_but_changed_file(report, log)

  prove every at in 0..log.size {
    every original: List<u8> {
      every other in 0..log.size {
        if is_only_change(log, at, original)
            and not has_credible_forgery(report, log, at)
            and other != at {
          chains_bytes(report, other + 1, log[other])
        }
      }
    }
  } by {
    other_file_is_chained(report, files, log, at, original, other)
  }
}

proof fn whole_log_is_chained(report: Report, files: [File], log: [List<u8>]) {
  require are_scans_of(files, log, []), chain.keeps_chain_rules(report, files, 0), is_log(log)

  claim chains_whole_log(report, log)

  prove every at in 0..log.size { chains_bytes(report, at + 1, log[at]) } by {
    file_of_log_is_chained(report, files, log, at)
  }

  prove every number in 1..=log.size {
    any link in report.chain { link.number == number }
  } by {
    prove chains_bytes(report, number, log[number - 1])
  }

  numbers_count_down(report.chain, log.size)
}

// Falling numbers that cover 1 to `top`, and nothing above it, are just those.
proof fn numbers_count_down(links: [Link], top: Int) {
  require top >= 0, every link in links { link.number <= top }
  require every at in 1..links.size { links[at].number < links[at - 1].number }
  require every number in 1..=top {
    any link in links { link.number == number }
  }

  claim links.size == top and every at, link in links { link.number == top - at }
  decreases links.size

  if top > 0 { numbers_count_down(links[1..], top - 1) }
}

proof fn file_of_log_is_chained(report: Report, files: [File], log: [List<u8>], at: Int) {
  require are_scans_of(files, log, []), chain.keeps_chain_rules(report, files, 0)
  require is_log(log), 0 <= at < log.size

  claim chains_bytes(report, at + 1, log[at])

  file = file_numbered(files, log, at + 1)
  prove every each in files { fits_in(log, chain.number_of(each) - 1) }
  prove chain.is_upheld(file, files) or chain.is_newest(file, files)
}

proof fn changed_file_is_accused(
  report: Report,
  files: [File],
  log: [List<u8>],
  at: Int,
  original: List<u8>,
) {
  require are_scans_of(files, log, []), chain.keeps_chain_rules(report, files, 0)
  require differs_from_original(log, at, original)

  claim is_accused(report, at + 1)

  file = file_numbered(files, log, at + 1)
  heads.different_files_have_different_heads(log[at], original)
  prove fits_in(log.with_item_at(at, original), at + 1)
  prove chain.differs_from_record(file, file_numbered(files, log, at + 2))
  prove every each in files {
    chain.number_of(each) <= at + 1
      or fits_in(log.with_item_at(at, original), chain.number_of(each) - 1)
  }

  prove every number in 1..=log.size {
    any each in files { chain.number_of(each) == number }
  }

  prove every each in files { chain.number_of(each) <= log.size }

  prove every older in files {
    every newer in files {
      chain.number_of(older) <= at + 1
        or chain.number_of(newer) <= at + 1
        or chain.agree(newer, older)
    }
  }

  prove chain.is_changed(file, files)
}

proof fn other_file_is_chained(
  report: Report,
  files: [File],
  log: [List<u8>],
  at: Int,
  original: List<u8>,
  other: Int,
) {
  require are_scans_of(files, log, []), chain.keeps_chain_rules(report, files, 0)
  require are_matches_reported(files, report)
  require is_only_change(log, at, original), not has_credible_forgery(report, log, at)
  require 0 <= other < log.size, other != at

  claim chains_bytes(report, other + 1, log[other])

  file = file_numbered(files, log, other + 1)
  changed = file_numbered(files, log, at + 1)
  others_are_untouched(files, log, at, original)
  if chain.disputes(changed, file) and other < log.size - 1 {
    changed_file_is_refuted(report, files, log, at, original, other)
  }

  if other < log.size - 1 {
    prove chain.is_upheld(file, files)
  } else {
    prove chain.is_newest(file, files)
  }

  link_carries_over(report, file, log)
}

proof fn others_are_untouched(files: [File], log: [List<u8>], at: Int, original: List<u8>) {
  require are_scans_of(files, log, []), 0 <= at < log.size, is_log(log.with_item_at(at, original))

  claim every file in files { chain.number_of(file) == at + 1 or chain.is_as_written(file) }
  claim every newer in files {
    every older in files {
      chain.number_of(newer) == at + 1
        or chain.number_of(older) == at + 1
        or not chain.disputes(newer, older)
    }
  }

  prove every each in files {
    fits_in(log.with_item_at(at, original), chain.number_of(each) - 1)
  }
}

// The changed file can only dispute another by a header that's shown to be false.
proof fn changed_file_is_refuted(
  report: Report,
  files: [File],
  log: [List<u8>],
  at: Int,
  original: List<u8>,
  other: Int,
) {
  require are_scans_of(files, log, []),
    is_only_change(log, at, original),
    not has_credible_forgery(report, log, at)
  require 0 <= other < log.size - 1, other != at, are_matches_reported(files, report)

  spec changed = file_numbered(files, log, at + 1)

  require chain.disputes(changed, file_numbered(files, log, other + 1))

  claim chain.is_refuted(changed, files) and not chain.has_matched_header(changed)

  others_are_untouched(files, log, at, original)
  heads.different_files_have_different_heads(log[at], original)

  // The true file of that number refutes it, or else the one after the changed file does.
  number = if other + 1 == at { at + 2 } else { other + 2 }
  prove chain.has_sound_header(changed) and number <= log.size
  prove fits_in(log.with_item_at(at, original), number - 1)
  prove chain.is_undisputed(file_numbered(files, log, number), files)
}

proof fn link_carries_over(report: Report, file: File, log: [List<u8>]) {
  require is_scan_in(file, log), chain.is_chained(report, file)

  claim chains_bytes(report, chain.number_of(file), log[chain.number_of(file) - 1])
}

proof fn log_is_untouched(files: [File], log: [List<u8>], gone: [Int], expired: Int) {
  require are_scans_of(files, log, gone), is_log(log)
  require expired >= 0, every number in gone { number <= expired }

  claim chain.is_untouched(files, expired)

  prove every file in files {
    number = chain.number_of(file) - 1
    number <= expired or 1 <= number <= log.size and not gone.has(number)
  }
}

proof fn untouched_is_log(files: [File], log: [List<u8>]) {
  require are_scans_of(files, log, []), chain.is_untouched(files, 0)

  claim is_log(log)

  prove every at in 0..log.size { fits_in(log, at) }
}

spec fn file_numbered(files: [File], log: [List<u8>], number: Int) -> File {
  require are_scans_of(files, log, []), 1 <= number <= log.size

  claim files.has(result) and chain.number_of(result) == number and is_scan_in(result, log)

  files[files.find_where(file => chain.number_of(file) == number) else 0]
}
