// Reads a log folder. No other module touches the disk.
//
// A check has four layers. Each calls the next, and its rules build on the next one's.
//
//   1. `check`, here, lists the folder and scans each file. Its rules are `keeps_folder_rules`.
//   2. `receipt_status.report_with_receipts` gives each receipt its status. Its rules are
//      `keeps_receipt_rules`, in that file.
//   3. `strays.report_with_strays` finds the log's end, and sets aside what's beyond it. Its rules
//      are `keeps_stray_rules`, in that file.
//   4. `chain.rebuild` places the other files, and finds the missing ones. Its rules are
//      `keeps_chain_rules` and `heeds_receipts`, in chain_rules.stet. Which header it
//      believes is decided in chain_belief.stet.
//
// Those rules are about the files' scans. Two more sets follow from them and are about a log's
// bytes, with no code of their own: `log.keeps_log_rules` for a log that has all its files, and
// `log_losses.keeps_loss_rules` for receipts and for a log that has lost some.

must only panic explicitly

import grants { Readable }
import io
import ./chain { Contents, File }
import ./header { FileNumber }
import ./log
import ./log_losses
import ./matcher { Matcher }
import ./names
import ./receipt { Receipt }
import ./receipt_status
import ./report { Report, UnparsedReason }
import ./scan { Scan }
import ./strays

const chunk_size = 1 << 18

pub fn check(folder: Readable, receipts: [Receipt] = [], expired: FileNumber? = none) -> Report
    fails io.Error {
  claim if succeeds {
    any listed: List<Text> {
      is_listing(listed) and every name: Text { result.times_listed(name) == listed.count_of(name) }
    }
  }

  claim if succeeds {
    keeps_folder_rules(result, receipts) and result.expired == expired
  }

  claim every bytes: List<List<u8>> {
    every gone: List<Int> {
      if succeeds and holds_only(bytes, gone) {
        log_losses.keeps_loss_rules(result, bytes, gone, receipts)
      }
    }
  }

  claim if succeeds and lists_no_name_twice() {
    every each in receipts { result.has_reached(each.number) }
  }

  claim if fails error { error.reason is :canceled or Readable.list_names failed _ }

  // `list` would leave out a name that it can't look up, and the report has to mention each one.
  first = folder.list_names(".")
  second = folder.list_names(".")
  by_number = receipts.group_by(each => each.number)
  prove is_grouping_of(by_number, receipts)
  var found = List<File>()
  for at, name in second {
    invariant every other: Text {
      found.count(file => file.name == other) == second[..at].count_of(other)
    }

    invariant are_read_from(found, second[..at], receipts)

    found.push(read_file(folder, name, by_number))
  }

  prove every file in found {
    is_read_from(file.contents, file.name) and has_true_matches(file, receipts)
  }

  prove every bytes: List<List<u8>> {
    every gone: List<Int> {
      if holds_only(bytes, gone) {
        log.are_scans_of(found, bytes, gone) and log_losses.are_matches_of(found, bytes, receipts)
      }
    }
  }

  prove if lists_no_name_twice() { receipt_status.are_named_once(found) }

  // Every receipt counts here, since none has a status until the files are settled. One that turns
  // out to have expired makes no difference, as it reaches no further than the expired number.
  reach = max(receipt_status.reach_of(by_number.keys()), expired else 0)
  files = without_latecomers(found, first, reach)
  spec listed = files.map(file => file.name)
  prove every name: Text {
    listed.count_of(name) == files.count(file => file.name == name)
  }

  prove is_listing(listed)
  prove are_read_from(files, listed, receipts)
  prove if lists_no_name_twice() { receipt_status.are_named_once(files) }

  prove every file in files { receipt_status.has_own_matches(file) }
  checked = receipt_status.report_with_receipts(files, receipts, expired)
  prove receipt_status.keeps_receipt_rules(checked, files, receipts)
  prove every bytes: List<List<u8>> {
    every gone: List<Int> {
      if holds_only(bytes, gone) { log_losses.keeps_loss_rules(checked, bytes, gone, receipts) }
    }
  } by {
    log_losses.loss_rules_follow(checked, files, bytes, gone, receipts)
  }

  checked
}

// A listing may pass over a file that's created while it runs, and still have the next one. So the
// first only finds the log's newest file, and the second has all that were created before that. A
// later file that the first listing lacked is left for the next check, unless a receipt or the
// expired number shows that the log had reached it.
fn without_latecomers(take files: List<File>, first_listing: [Text], reach: Int) -> List<File> {
  claim every file in result { files.has(file) }
  claim every name: Text {
    count = result.count(file => file.name == name)
    count == files.count(file => file.name == name) or count == 0 and not first_listing.has(name)
  }

  claim if files.all(file => first_listing.has(file.name)) { identical(result, files) }

  early_names = Set.of(first_listing)
  if files.all(file => early_names.has(file.name)) { return files }
  early = files.filter(file => early_names.has(file.name))

  // A stray isn't the newest file, and a latecomer's header can't make it one.
  end = strays.end_of_run(max(strays.last_with_header(early), reach), files)
  newest = early.filter_map(file => file.name_number()).filter(number => number <= end).max() else 0
  last = max(newest, reach)
  files.filter(file => early_names.has(file.name) or (names.number_in(file.name) else 0) <= last)
}

fn read_file(folder: Readable, name: Str, by_number: Map<FileNumber, List<Receipt>>) -> File
    fails io.Error {
  claim if succeeds { result.name == name and is_read_from(result.contents, name) }
  claim every receipts: List<Receipt> {
    if succeeds and is_grouping_of(by_number, receipts) { has_true_matches(result, receipts) }
  }

  claim if fails error { error.reason is :canceled }

  number = names.number_in(name) else return skipped(name, none, :not_a_log_name)
  read_log(folder, name, number, by_number.get(number) else []) catch error {
    if error.reason is :canceled { fail error }  // That says nothing about the file.
    skipped(name, number, :unreadable(error.reason))
  }
}

fn read_log(folder: Readable, name: Str, number: FileNumber, receipts: [Receipt]) -> File
    fails io.Error {
  // A pipe could block the check forever, and a link could make two names of one file.
  stat = folder.stat(name) else return skipped(name, number, :unreadable(:missing))
  if stat.kind is not :file { return skipped(name, number, :not_a_file) }
  size = Size.of(stat.size) else return skipped(name, number, :unreadable(:too_large))
  (found, matched) = scan_file(folder, name, size, receipts)
  File { name, contents: :scanned(number, found), matched }
}

fn skipped(name: Str, number: FileNumber?, reason: UnparsedReason) -> File {
  File { name, contents: :skipped(number, reason) }
}

// A proof can't see what `read_with` passes on, so this asks for each chunk by its offset. It stops
// once it's past `size`, or a file that keeps growing would keep the check from ending.
fn scan_file(folder: Readable, name: Str, size: Size, receipts: [Receipt]) -> (Scan, List<Receipt>)
    fails io.Error {
  claim fails == any Readable.read_bytes_at(_, path, _, _) failed _ { path == name }
  claim every bytes: List<u8> {
    if succeeds and bytes.size == size and reads_agree(name, bytes) {
      scan.is_scan_of(result.0, bytes) and every each: Receipt {
        result.1.has(each) == (receipts.has(each) and scan.matches(bytes, each))
      }
    }
  }

  claim if succeeds {
    every each in result.1 {
      receipts.has(each) and result.0.header?.number == each.number
    }
  }

  var matcher = Matcher.new(receipts), at: Size = 0
  loop {
    invariant at <= size and Readable.read_bytes_at never failed _
    invariant every bytes: List<u8> {
      if bytes.size == size and reads_agree(name, bytes) { matcher.scanner.seen == bytes[..at] }
    }

    decreases size - at

    chunk = folder.read_bytes_at(name, at, chunk_size)
    matcher.push(at, chunk)
    if chunk.size < chunk_size or at + chunk_size > size { return matcher.finish() }

    at += chunk_size
  }
}

// The claims above are written in terms of these definitions.

// Whether the report keeps its rules for the files that the folder listed, as they were read.
pub spec fn keeps_folder_rules(report: Report, receipts: [Receipt]) -> Bool {
  any listed: List<Text> {
    is_listing(listed) and any files: List<File> {
      are_read_from(files, listed, receipts)
        and receipt_status.keeps_receipt_rules(report, files, receipts)
    }
  }
}

// Whether the folder listed these names. One may be left out only if it wasn't in every listing.
spec fn is_listing(listed: [Text]) -> Bool {
  any Readable.list_names(_, path) returned whole {
    path == "." and every name: Text {
      listed.count_of(name) == whole.count_of(name)
        or not listed.has(name)
          and any Readable.list_names(_, _) returned other { not other.has(name) }
    }
  }
}

// Whether the folder listed just these files, as numbers 1 and up but for those in `gone`, and gave
// all of their bytes.
pub spec fn holds_only(files: [List<u8>], gone: [Int]) -> Bool {
  every Readable.list_names(_, _) returned listed { is_listing_of(listed, files, gone) }
}

spec fn is_listing_of(listed: [Text], files: [List<u8>], gone: [Int]) -> Bool {
  listed.all_distinct(name => name)
    and (every name in listed {
      any number in 1..=files.size {
        names.is_name_of(name, number)
          and not gone.has(number)
          and holds(name, files[number - 1])
          and not is_unreadable(name)
      }
    })
    and every number in 1..=files.size {
      gone.has(number) or any name in listed { names.is_name_of(name, number) }
    }
}

pub spec fn lists_no_name_twice() -> Bool {
  every Readable.list_names(_, _) returned listed { listed.all_distinct(name => name) }
}

spec fn is_grouping_of(by_number: Map<FileNumber, List<Receipt>>, receipts: [Receipt]) -> Bool {
  (every each in receipts {
    by_number.get(each.number) is some(group) and group.has(each)
  })
    and every number, group in by_number {
      every each in group { receipts.has(each) and each.number == number }
    }
}

// A file has noted just the receipts for its name that its bytes match.
spec fn has_true_matches(file: File, receipts: [Receipt]) -> Bool {
  receipt_status.has_own_matches(file) and match file.contents {
    :scanned(number, _) => every bytes: List<u8> {
      if holds(file.name, bytes) {
        every each: Receipt {
          file.matched.has(each)
            == (receipts.has(each) and each.number == number and scan.matches(bytes, each))
        }
      }
    }
    :skipped(_, _) => true
  }
}

spec fn are_read_from(files: [File], listed: [Text], receipts: [Receipt]) -> Bool {
  files.size == listed.size and every at, file in files {
    file.name == listed[at]
      and is_read_from(file.contents, file.name)
      and has_true_matches(file, receipts)
  }
}

// A log file is scanned unless the disk wouldn't give it, and its scan is that of its bytes.
spec fn is_read_from(contents: Contents, name: [u8]) -> Bool {
  match contents {
    :scanned(number, found) => names.is_name_of(name, number) and every bytes: List<u8> {
      if holds(name, bytes) { scan.is_scan_of(found, bytes) }
    }
    :skipped(some(number), _) => names.is_name_of(name, number) and is_unreadable(name)
    :skipped(none, _) => every number: FileNumber { not names.is_name_of(name, number) }
  }
}

// Whether all that the disk has said of this name agrees with a regular file of these bytes.
spec fn holds(name: [u8], bytes: [u8]) -> Bool {
  reads_agree(name, bytes)
    and every Readable.stat(_, path) returned answer {
      path != name or answer is some(stat) and stat.kind is :file and stat.size == bytes.size
    }
}

spec fn reads_agree(name: [u8], bytes: [u8]) -> Bool {
  every Readable.read_bytes_at(_, path, at, size) returned chunk {
    path != name or chunk == bytes[min(at, bytes.size)..min(at + size, bytes.size)]
  }
}

spec fn is_unreadable(name: [u8]) -> Bool {
  (any Readable.stat(_, path) failed _ { path == name })
    or (any Readable.read_bytes_at(_, path, _, _) failed _ { path == name })
    or any Readable.stat(_, path) returned answer {
      path == name
        and not (answer is some(stat) and stat.kind is :file and 0 <= stat.size <= 1 << 56)
    }
}
