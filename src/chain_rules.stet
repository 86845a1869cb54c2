// What a report has to say about the files that were read. The claims are written in these terms.

part of chain

// These hold unless the receipts add something to the folder, as `adds_nothing` says. The files up
// to `expired` may be gone.
pub spec fn keeps_chain_rules(report: Report, files: [File], expired: Int) -> Bool {
  is_faithful(report, files)
    and report.has_no_problems() == is_untouched(files, expired)
    and accuses_changed_files(report, files)
    and notices_contradictions(report, files)
    and misses_removed_files(report, files, expired)
    and misses_no_others(report, files, expired)
    and chains_upheld_files(report, files)
    and chains_newest_file(report, files)
    and accuses_with_grounds(report, files, Set())
    and has_true_malformed_heads(report, files)
}

// Whatever the receipts say, the report has just these files, and its chain is true to them.
pub spec fn is_faithful(report: Report, files: [File]) -> Bool {
  lists_each_once(report, files)
    and chains_only_sound_files(report, files)
    and is_linked(report.chain)
}

// No file is left out, listed twice or made up.
pub spec fn lists_each_once(report: Report, files: [File]) -> Bool {
  every name: Text {
    report.times_listed(name) == files.count(file => file.name == name)
  }
}

pub spec fn chains_only_sound_files(report: Report, files: [File]) -> Bool {
  every link in report.chain {
    any file in files { is_link_for(link, file) }
  }
}

// However an old file was changed, it's reported as replaced or out of order.
spec fn accuses_changed_files(report: Report, files: [File]) -> Bool {
  every file in files {
    if is_changed(file, files) { report.accuses(file.name) }
  }
}

// Whatever state the later files are in, such a change gets some file accused.
spec fn notices_contradictions(report: Report, files: [File]) -> Bool {
  every file in files {
    if is_contradicted(file, files) { report.accuses_any() }
  }
}

// A number is missing if no file has it, by its name or its header, while a later file remains,
// unless it has expired.
spec fn misses_removed_files(report: Report, files: [File], expired: Int) -> Bool {
  every number: Int {
    is_gone = every file in files { number_of(file) != number and claimed_number(file) != number }
    has_later = any file in files { number_of(file) > number and claimed_number(file) > number }
    if number > expired and is_gone and has_later { report.is_missing(number) }
  }
}

// A moved file counts where it belongs, and any other under its name. Nothing above them is
// missing, and nothing that has expired.
spec fn misses_no_others(report: Report, files: [File], expired: Int) -> Bool {
  (every gap in report.missing { gap.first <= gap.last })
    and (every moved in report.out_of_order { not report.is_missing(moved.belongs_at) })
    and (every file in files {
      not report.is_missing(number_of(file)) or is_listed_as_moved(report, file)
    })
    and every number: Int {
      if report.is_missing(number) {
        number > expired
          and any file in files { number_of(file) > number or claimed_number(file) > number }
      }
    }
}

// Trouble with some files doesn't cost the others their place in the chain.
spec fn chains_upheld_files(report: Report, files: [File]) -> Bool {
  every file in files {
    if is_upheld(file, files) { is_chained(report, file) }
  }
}

// The newest file is in the chain, whole or torn, whatever state the older ones are in.
spec fn chains_newest_file(report: Report, files: [File]) -> Bool {
  every file in files {
    if is_as_written(file) and is_newest(file, files) { is_chained(report, file) }
  }
}

// Each accusation fits what was found in that file. So a torn entry is never a mismatch, and a file
// that a power cut left malformed isn't accused unless some header records another head for it.
// The only other grounds are a receipt for one of the `broken` numbers.
spec fn accuses_with_grounds(report: Report, files: [File], broken: Set<Int>) -> Bool {
  (every moved in report.out_of_order {
    any file in files { is_moved(moved, file) }
  })
    and every replaced in report.replaced {
      any file in files {
        file.name == replaced.name
          and (is_true_of(replaced.reason, file, files)
            or replaced.reason is :breaks_receipt and broken.has(number_of(file)))
      }
    }
}

spec fn has_true_malformed_heads(report: Report, files: [File]) -> Bool {
  every number, head in report.malformed_heads {
    any file in files { number_of(file) == number and is_malformed_with(head, file) }
  }
}

pub spec fn is_malformed_with(head: Hash, file: File) -> Bool {
  file.contents is :scanned(_, scan) and scan.ending is :malformed and scan.head == head
}

spec fn is_moved(moved: OutOfOrder, file: File) -> Bool {
  moved.name == file.name
    and moved.belongs_at == claimed_number(file)
    and moved.belongs_at != number_of(file)
}

spec fn is_true_of(reason: ReplacedReason, file: File, files: [File]) -> Bool {
  :scanned(number, scan) = file.contents else return false
  match reason {
    :head_differs => has_sound_header(file) and claimed_number(file) == number
    :altered_entry(at) => scan.ending is :mismatch and at == scan.sound_size
    :wrong_number(claimed) => claimed == claimed_number(file) and claimed != number
    :emptied => is_as_written(file) and scan.header is none
    :damaged(at) => (scan.ending is :malformed or scan.header is none and scan.sound_size > 0)
      and at == (if scan.header is none { 0 } else { scan.sound_size })
      and any other in files {
        recorded_head(other, number) is some(head) and not is_malformed_with(head, file)
      }
    :not_first => number == 1
      and has_sound_header(file)
      and scan.header is some(header)
      and header.previous != no_hash
    :breaks_receipt => false  // The files alone give no grounds for that.
  }
}

// The head that this file's header records for the file of that number, if it records one.
pub spec fn recorded_head(file: File, number: Int) -> Hash? {
  :scanned(_, scan) = file.contents else return none
  header = scan.header else return none
  if header.number == number + 1 and header.previous != no_hash { header.previous } else { none }
}

// Whether the files are what a writer leaves, however often it crashes: one sound file for each
// number from 1 up, each of which records the head of the one before. Any up to `expired` may be
// gone.
pub spec fn is_untouched(files: [File], expired: Int) -> Bool {
  files.all_distinct(number_of)
    and (every file in files {
      is_as_written(file) and has_predecessor(file, files, expired)
    })
    and every newer in files {
      every older in files { agree(newer, older) }
    }
}

pub spec fn is_as_written(file: File) -> Bool {
  :scanned(number, scan) = file.contents else return false
  if scan.ending is not :clean | :torn { return false }
  header = scan.header else return scan.sound_size <= 0
  header.number == number and (number > 1 or header.previous == no_hash)
}

spec fn has_predecessor(file: File, files: [File], expired: Int) -> Bool {
  1 <= number_of(file) <= expired + 1
    or any other in files { number_of(other) == number_of(file) - 1 }
}

// A file that has a later one has a header, and its head is what the very next file records.
pub spec fn agree(newer: File, older: File) -> Bool {
  :scanned(newer_number, newer_scan) = newer.contents else return false
  :scanned(older_number, older_scan) = older.contents else return false
  if newer_number <= older_number { return true }
  if older_scan.header is none { return false }
  header = newer_scan.header else return true
  newer_number > older_number + 1 or header.previous == older_scan.head
}

// Whether this is a sound file under the wrong name, or the later files are untouched and record
// some other file in its place.
pub spec fn is_changed(file: File, files: [File]) -> Bool {
  if claimed_number(file) != number_of(file) { return true }
  is_untouched_from(number_of(file) + 1, files)
    and any next in files { differs_from_record(file, next) }
}

// Whether the next file has its own header, and that records some other file in this one's place.
pub spec fn is_contradicted(file: File, files: [File]) -> Bool {
  any next in files {
    starts_as_named(next, files) and differs_from_record(file, next)
  }
}

// Whether this is the only file of its name, and its header has that number, whatever follows it.
pub spec fn starts_as_named(file: File, files: [File]) -> Bool {
  file.contents is :scanned(number, scan)
    and scan.header?.number == number
    and every other in files { number_of(other) != number or other == file }
}

// Whether `next` records a head for this file, and the file was read and is neither a sound one
// with its own number and that head, nor a malformed one with that head.
pub spec fn differs_from_record(file: File, next: File) -> Bool {
  :scanned(number, scan) = file.contents else return false
  :scanned(next_number, next_scan) = next.contents else return false
  recorded = next_scan.header?.previous else return false
  next_number == number + 1
    and recorded != no_hash
    and not (is_as_written(file) and scan.header is not none and scan.head == recorded)
    and not is_malformed_with(recorded, file)
}

// Whether the files from this name up are as a writer left them, and none of them was moved to an
// earlier name from between the others.
spec fn is_untouched_from(first: Int, files: [File]) -> Bool {
  every file in files {
    if number_of(file) >= first {
      is_as_written(file) and every other in files {
        if number_of(other) >= first {
          agree(other, file) and (number_of(other) != number_of(file) or other == file)
        }
      }
    } else {
      claimed_number(file) < first or not is_skipped_name(claimed_number(file), files)
    }
  }
}

// Whether no file has this name, though one has a later name.
spec fn is_skipped_name(number: Int, files: [File]) -> Bool {
  (every file in files { number_of(file) != number })
    and any file in files { number_of(file) > number }
}

// Whether this is a sound file with its own header, and each header that records another head for
// it is in a file that's itself shown to be false, and that matches no receipt.
pub spec fn is_upheld(file: File, files: [File]) -> Bool {
  has_own_header(file, files) and every other in files {
    not disputes(other, file) or is_refuted(other, files) and not has_matched_header(other)
  }
}

pub spec fn is_undisputed(file: File, files: [File]) -> Bool {
  has_own_header(file, files) and every other in files { not disputes(other, file) }
}

spec fn has_own_header(file: File, files: [File]) -> Bool {
  is_as_written(file)
    and has_sound_header(file)
    and every other in files { number_of(other) != number_of(file) or other == file }
}

pub spec fn has_sound_header(file: File) -> Bool {
  file.contents is :scanned(_, scan) and scan.ending is :clean | :torn and scan.header is not none
}

// Whether `newer` counts as the next file, and its header records some other head than `older`'s.
pub spec fn disputes(newer: File, older: File) -> Bool {
  :scanned(_, newer_scan) = newer.contents else return false
  :scanned(_, older_scan) = older.contents else return false
  header = newer_scan.header else return false
  header.number == claimed_number(newer)
    and header.number == claimed_number(older) + 1
    and header.previous != older_scan.head
}

// Whether this is a sound file, and an undisputed one has its number or disputes it.
pub spec fn is_refuted(file: File, files: [File]) -> Bool {
  has_sound_header(file) and any other in files {
    is_undisputed(other, files)
      and (number_of(other) == claimed_number(file) and other != file or disputes(other, file))
  }
}

// Whether every other file has a lower name, and also a lower header if this one has none.
pub spec fn is_newest(file: File, files: [File]) -> Bool {
  every other in files {
    other == file
      or number_of(other) < number_of(file)
        and (has_sound_header(file) or claimed_number(other) < number_of(file))
  }
}

pub spec fn is_chained(report: Report, file: File) -> Bool {
  any link in report.chain { is_link_for(link, file) }
}

spec fn is_listed_as_moved(report: Report, file: File) -> Bool {
  any moved in report.out_of_order { is_moved(moved, file) }
}

// The number in a sound file's header, or in the name of any other.
pub spec fn claimed_number(file: File) -> Int {
  :scanned(number, scan) = file.contents else return number_of(file)
  if scan.ending is :clean | :torn and scan.header is some(header) { header.number } else { number }
}

pub spec fn number_of(file: File) -> Int {
  match file.contents {
    :scanned(number, _) => number
    :skipped(number, _) => number else 0
  }
}

pub spec fn is_link_for(link: Link, file: File) -> Bool {
  :scanned(number, scan) = file.contents else return false
  is_whole = scan.ending is :clean and scan.header is not none
  is_as_written(file)
    and link.name == file.name
    and link.number == number
    and link.previous == scan.header?.previous
    and link.head == scan.head
    and (if is_whole { link.torn_at is none } else { link.torn_at == scan.sound_size })
}

// Only the first file may lack a header. The numbers fall, and wherever they fall by one, the newer
// file records the older one's head.
pub spec fn is_linked(chain: [Link]) -> Bool {
  every at in 1..chain.size {
    newer = chain[at - 1]
    older = chain[at]
    older.previous is not none
      and older.number < newer.number
      and (older.number < newer.number - 1
        or newer.previous is none
        or newer.previous == older.head)
  }
}

// Whether the receipts add nothing to the folder: none is broken, and the highest one's file has
// its own header.
pub spec fn adds_nothing(known: Known, files: [File]) -> Bool {
  known.broken.size == 0
    and (known.reach == 0 or any file in files { is_headed(file, known.reach) })
}

pub spec fn is_headed(file: File, number: Int) -> Bool {
  file.contents is :scanned(named, scan) and named == number and scan.header?.number == number
}

// What the receipts and the expired number do to a report. This holds whatever they say.
pub spec fn heeds_receipts(report: Report, files: [File], known: Known) -> Bool {
  accuses_with_grounds(report, files, known.broken)
    and believes_covered_headers(report, files)
    and (every link in report.chain { not known.broken.has(link.number) })
    and (every file in files {
      number_of(file) > known.reach or is_placed(file, report, known)
    })
    and (every gap in report.missing { gap.first > known.expired })
    and every number in known.expired + 1..=known.reach {
      report.is_missing(number) or is_filled(number, report, files)
    }
}

// If a file matches a receipt, its header is believed, whatever became of the rest of it. So no
// other file than the one that it records is chained before it, and one that was read is accused.
pub spec fn believes_covered_headers(report: Report, files: [File]) -> Bool {
  every next in files {
    if has_matched_header(next) and starts_as_named(next, files) {
      (every link in report.chain { not is_at_odds(link, next) }) and every file in files {
        not differs_from_record(file, next) or report.accuses(file.name)
      }
    }
  }
}

pub spec fn has_matched_header(file: File) -> Bool {
  file.matched.size > 0 and is_headed(file, number_of(file))
}

// Whether this is the link for the file just before `next`, whose header records another head.
spec fn is_at_odds(link: Link, next: File) -> Bool {
  next.contents is :scanned(number, scan)
    and link.number == number - 1
    and scan.header?.previous != link.head
}

// A file that breaks a receipt is accused, and any other is in the chain or is a problem.
pub spec fn is_placed(file: File, report: Report, known: Known) -> Bool {
  report.accuses(file.name)
    or not known.broken.has(number_of(file))
      and (is_chained(report, file) or report.unparsed.any(each => each.name == file.name))
}

pub spec fn is_filled(number: Int, report: Report, files: [File]) -> Bool {
  (any file in files { number_of(file) == number })
    or any moved in report.out_of_order { moved.belongs_at == number }
}

pub spec fn has_true_receipt(report: Report, files: [File]) -> Bool {
  is_receipt_for(report.new_receipt, report, files)
}

// It's that of the newest file in the chain that has a header, unless the verdict is tampered.
spec fn is_receipt_for(receipt: Receipt?, report: Report, files: [File]) -> Bool {
  if report.is_tampered() { return receipt is none }
  link = report.chain.first_where(each => each.previous is not none) else return receipt is none
  any file in files { number_of(file) == link.number and receipt == file.receipt() }
}
