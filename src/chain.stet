// Rebuilds the chain from what was found in a folder, and decides where each file belongs.

must only panic explicitly

part chain_lemmas

import ./entry { Hash, no_hash }
import ./gaps
import ./header { FileNumber }
import ./report { Link, OutOfOrder, Replaced, ReplacedReason, Report, Unparsed, UnparsedReason }
import ./scan { Scan }

pub data File { name: Text, contents: Contents }

// The number is the one in the file's name.
pub type Contents = scanned(FileNumber, Scan) | skipped(FileNumber?, UnparsedReason)

type Place =
  | linked(Link)
  | out_of_order(FileNumber)
  | replaced(ReplacedReason)
  | unparsed(UnparsedReason)

// The oldest file that the walk has believed so far, and the head that it says comes before it.
data Witness { number: FileNumber, previous: Hash? }

// What the walk needs to know of the whole folder.
data Survey { highest_name: Int, heads: Set<Hash> }

pub fn classify(files: [File]) -> Report {
  // No file is left out, listed twice or made up.
  claim every name: Text {
    result.times_listed(name) == files.count(file => file.name == name)
  }

  // The chain holds only sound files under their own names, and neighbors in it agree.
  claim every link in result.chain {
    any file in files { is_link_for(link, file) }
  }

  claim is_linked(result.chain)

  // An untouched log is never accused, torn or not, and no other folder gets a clean report.
  claim result.has_no_problems() == is_untouched(files)

  // However an old file was changed, it's reported as replaced or out of order.
  claim every file in files {
    if is_changed(file, files) { result.accuses(file.name) }
  }

  // A removed file is missing, and one that's there isn't, whatever state it's in.
  claim misses_removed_files(result, files)
  claim misses_no_others(result, files)

  // Trouble with some files doesn't cost the others their place in the chain.
  claim every file in files {
    if is_upheld(file, files) { is_chained(result, file) }
  }

  // The newest file is in the chain, whole or torn, whatever state the older ones are in.
  claim every file in files {
    if is_as_written(file) and is_newest(file, files) { is_chained(result, file) }
  }

  sorted = files.sorted_by(walking_order)
  survey = survey_of(files)
  proof order_is_ignored(sorted, files)
  prove if is_untouched(sorted) { is_newest_first(sorted) }
  prove is_in_walking_order(sorted)
  proof disputes_ignore_order(files, sorted)
  prove every file in files {
    if is_changed(file, files) { is_changed(file, sorted) }
  }

  walk(sorted, survey)
}

fn walk(files: [File], survey: Survey) -> Report {
  claim every name: Text {
    result.times_listed(name) == files.count(file => file.name == name)
  }

  claim every link in result.chain {
    any file in files { is_link_for(link, file) }
  }

  claim is_linked(result.chain)

  spec is_surveyed = is_highest(survey.highest_name, files)
  spec should_pass = is_surveyed and is_untouched(files) and is_newest_first(files)
  claim if should_pass { result.has_no_problems() }
  claim if is_surveyed and result.has_no_problems() { is_untouched(files) }

  spec is_ordered = is_in_walking_order(files)
  claim every file in files {
    if is_ordered and is_changed(file, files) { result.accuses(file.name) }
  }

  claim misses_removed_files(result, files)
  claim misses_no_others(result, files)

  claim every file in files {
    if is_ordered and is_upheld(file, files) { is_chained(result, file) }
  }

  claim every file in files {
    if is_ordered and is_surveyed and is_as_written(file) and is_newest(file, files) {
      is_chained(result, file)
    }
  }

  var report = Report {}, witness: Witness? = none, present = List<FileNumber>()

  // The numbers for which a believed header records a head. The witness alone can't tell, since it
  // moves on if a file's original turns up under another name.
  var vouched_for = Set<Int>()
  for at, file in files {
    invariant is_linked(report.chain)

    // The witness is the chain's last link, or an older file.
    invariant if report.chain.last() is some(link) {
      witness is some(later)
        and later.number <= link.number
        and (later.number < link.number or later.previous == link.previous)
    }

    invariant if should_pass { report.has_no_problems() }

    // Until there's a problem, the chain, the numbers and the witness just follow the files.
    invariant if report.has_no_problems() {
      is_chain_of(report.chain, files[..at], survey.highest_name)
        and present.size == at
        and (every i in 0..at { present[i] == number_of(files[i]) })
        and if report.chain.last() is some(link) {
          witness is some(later) and later.number == link.number and later.previous == link.previous
        } else {
          witness is none
        }
    }

    // The witness comes from a file that's been placed, and no untouched file goes unbelieved.
    invariant if witness is some(later) {
      any each in files[..at] {
        is_source_of(later, each) and not (is_ordered and is_refuted(each, files))
      }
    }

    invariant every each in files[..at] {
      if is_ordered and is_upheld(each, files) {
        is_chained(report, each) and is_believed(each, witness, vouched_for)
      }
    }

    invariant every each in files[..at] {
      if is_ordered and is_surveyed and is_as_written(each) and is_newest(each, files) {
        is_chained(report, each)
      }
    }

    invariant every each in files[..at] {
      if is_ordered and is_untouched_from(number_of(each), files) {
        is_believed(each, witness, vouched_for)
      }
    }

    // Each file fills the number in its name or the one in its header.
    invariant every number in present {
      any each in files[..at] { number == number_of(each) or number == claimed_number(each) }
    }

    invariant every moved in report.out_of_order { present.has(moved.belongs_at) }
    invariant every each in files[..at] {
      number_of(each) == 0 or present.has(number_of(each)) or is_listed_as_moved(report, each)
    }

    place = place_of(file, witness, vouched_for, survey)
    if witness_from(file, place, witness) is some(next) {
      witness = next
      if next.previous is some(head) and head != no_hash { vouched_for.add(next.number - 1) }
    }

    if number_filled_by(file, place) is some(number) { present.push(number) }
    record(edit report, file.name, place)
  }

  report.missing = gaps.below(present)

  // There's no gap exactly when each file has a predecessor.
  prove if report.missing.size > 0 { gaps.is_in_gap(report.missing, report.missing[0].first) }
  prove if should_pass { report.missing.size == 0 } by {
    if report.missing.size > 0 { lower_numbers_exist(files, report.missing[0].first) }
  }

  prove if is_surveyed and report.has_no_problems() { is_untouched(files) } by {
    prove every file in files {
      number_of(file) == 1
        or not gaps.is_in_gap(report.missing, number_of(file) - 1)
          and present.has(number_of(file) - 1)
    }

    whole_chain_is_untouched(report.chain, files, survey.highest_name)
  }

  report
}

fn record(edit report: Report, name: Str, place: Place) {
  match place {
    :linked(link) => report.chain.push(link)
    :out_of_order(belongs_at) => report.out_of_order.push(OutOfOrder { name, belongs_at })
    :replaced(reason) => report.replaced.push(Replaced { name, reason })
    :unparsed(reason) => report.unparsed.push(Unparsed { name, reason })
  }
}

fn survey_of(files: [File]) -> Survey {
  claim is_highest(result.highest_name, files)

  var survey = Survey { highest_name: 0, heads: Set() }
  for file in files {
    survey.highest_name = max(survey.highest_name, file.name_number() else 0)
    if file.contents is :scanned(_, scan) and scan.is_sound() { survey.heads.add(scan.head) }
  }

  survey
}

// Newest first, going by the header of a sound file and the name of any other. Of the files that
// claim one number, a sound one with the right name gets the first chance, and then other sound
// ones.
fn walking_order(file: File) -> (Int, Int) {
  if file.contents is :scanned(named, scan) and scan.is_sound() and scan.header is some(header) {
    return (-header.number, if header.number == named { 0 } else { 1 })
  }

  (-(file.name_number() else 0), 2)
}

fn place_of(file: File, witness: Witness?, vouched_for: Set<Int>, survey: Survey) -> Place {
  (named, scan) = match file.contents {
    :scanned(number, found) => (number, found)
    :skipped(_, reason) => return :unparsed(reason)
  }

  if scan.ending is :mismatch { return :replaced(:altered_entry(scan.sound_size)) }
  if parse_failure(scan) is some(reason) {
    // A power cut can leave a file that doesn't parse, but then the writer records no head for it.
    if not vouched_for.has(named) { return :unparsed(reason) }
    return :replaced(:damaged(if scan.header is none { 0 } else { scan.sound_size }))
  }

  header = scan.header else {
    // A crash during a rotation can leave the new file with less than a header.
    is_last = named == survey.highest_name and witness is none
    return if is_last { :linked(link_for(file.name, named, scan)) } else { :replaced(:emptied) }
  }

  expected = head_expected_of(header.number, witness)
  fits = is_free(header.number, witness) and (expected is none or expected == scan.head)
  if header.number == named {
    if not fits { return :replaced(:head_differs) }
    if named == 1 and header.previous != no_hash { return :replaced(:not_first) }
    return :linked(link_for(file.name, named, scan))
  }

  // A file from another log has a number too, so it takes a hash to show that this one was moved.
  is_tied_to_log = expected is not none or survey.heads.has(header.previous)
  if fits and is_tied_to_log {
    :out_of_order(header.number)
  } else {
    :replaced(:wrong_number(header.number))
  }
}

fn parse_failure(scan: Scan) -> UnparsedReason? {
  if scan.ending is :malformed { return :malformed_entry(scan.sound_size) }
  if scan.header is none and scan.sound_size > 0 { :not_a_header } else { none }
}

// A file that was put in another's place isn't believed, or it would get an older one blamed too.
// One that's damaged after its header is, so that its damage can't hide a change to an older one.
fn witness_from(file: File, place: Place, witness: Witness?) -> Witness? {
  :scanned(named, scan) = file.contents else return none
  previous = scan.header?.previous
  match place {
    :linked(_) => Witness { number: named, previous }
    :out_of_order(number) => Witness { number, previous }
    :replaced(_) | :unparsed(_) => {
      if scan.is_sound() or scan.header?.number != named or not is_free(named, witness) {
        return none
      }

      Witness { number: named, previous }
    }
  }
}

// A moved file doesn't count under its name, so renumbering the later files can't hide a removal.
fn number_filled_by(file: File, place: Place) -> FileNumber? {
  if place is :out_of_order(number) { number } else { file.name_number() }
}

// Whether the walk has yet to give this number to a file.
fn is_free(number: FileNumber, witness: Witness?) -> Bool {
  if witness is some(later) { number < later.number } else { true }
}

// Returns none at the newest file, and wherever the file just after this one is gone or not
// believed.
fn head_expected_of(number: FileNumber, witness: Witness?) -> Hash? {
  later = try witness
  if later.number - 1 == number { later.previous } else { none }
}

fn link_for(name: Str, number: FileNumber, scan: Scan) -> Link {
  is_torn = scan.ending is :torn or scan.header is none
  torn_at: Int? = if is_torn { scan.sound_size } else { none }
  Link { name, number, previous: scan.header?.previous, head: scan.head, torn_at }
}

fn File.name_number(self) -> FileNumber? {
  match @contents {
    :scanned(number, _) => number
    :skipped(number, _) => number
  }
}

// The claims above are written in terms of these definitions.

// Whether the files are what a writer leaves, however often it crashes: one sound file for each
// number from 1 up, each of which records the head of the one before.
pub spec fn is_untouched(files: [File]) -> Bool {
  files.all_distinct(number_of)
    and (every file in files { is_as_written(file) and has_predecessor(file, files) })
    and every newer in files {
      every older in files { agree(newer, older) }
    }
}

spec fn is_as_written(file: File) -> Bool {
  :scanned(number, scan) = file.contents else return false
  if scan.ending is not :clean | :torn { return false }
  header = scan.header else return scan.sound_size <= 0
  header.number == number and (number > 1 or header.previous == no_hash)
}

spec fn has_predecessor(file: File, files: [File]) -> Bool {
  number_of(file) == 1 or any other in files { number_of(other) == number_of(file) - 1 }
}

// A file that has a later one has a header, and its head is what the very next file records.
spec fn agree(newer: File, older: File) -> Bool {
  :scanned(newer_number, newer_scan) = newer.contents else return false
  :scanned(older_number, older_scan) = older.contents else return false
  if newer_number <= older_number { return true }
  if older_scan.header is none { return false }
  header = newer_scan.header else return true
  newer_number > older_number + 1 or header.previous == older_scan.head
}

// Whether this is a sound file under the wrong name, or the later files are untouched and record
// some other file in its place.
spec fn is_changed(file: File, files: [File]) -> Bool {
  if claimed_number(file) != number_of(file) { return true }
  is_untouched_from(number_of(file) + 1, files)
    and any next in files { differs_from_record(file, next) }
}

// Whether `next` records a head for this file, and the file was read and isn't a sound one with
// its own number and that head.
spec fn differs_from_record(file: File, next: File) -> Bool {
  :scanned(number, scan) = file.contents else return false
  :scanned(next_number, next_scan) = next.contents else return false
  recorded = next_scan.header?.previous else return false
  next_number == number + 1
    and recorded != no_hash
    and not (is_as_written(file) and scan.header is not none and scan.head == recorded)
}

// Whether the files from this number up are as a writer left them. A sound file counts as one of
// them if either its name or its header says so.
spec fn is_untouched_from(first: Int, files: [File]) -> Bool {
  every file in files {
    if max(number_of(file), claimed_number(file)) >= first {
      is_as_written(file) and every other in files {
        if number_of(other) >= first {
          agree(other, file) and (number_of(other) != number_of(file) or other == file)
        }
      }
    }
  }
}

// Whether this is a sound file with its own header, and each header that records another head for
// it is in a file that's itself shown to be false.
spec fn is_upheld(file: File, files: [File]) -> Bool {
  has_own_header(file, files)
    and every other in files { not disputes(other, file) or is_refuted(other, files) }
}

spec fn is_undisputed(file: File, files: [File]) -> Bool {
  has_own_header(file, files) and every other in files { not disputes(other, file) }
}

spec fn has_own_header(file: File, files: [File]) -> Bool {
  is_as_written(file)
    and has_sound_header(file)
    and every other in files { number_of(other) != number_of(file) or other == file }
}

spec fn has_sound_header(file: File) -> Bool {
  file.contents is :scanned(_, scan) and scan.ending is :clean | :torn and scan.header is not none
}

// Whether `newer` counts as the next file, and its header records some other head than `older`'s.
spec fn disputes(newer: File, older: File) -> Bool {
  :scanned(_, newer_scan) = newer.contents else return false
  :scanned(_, older_scan) = older.contents else return false
  header = newer_scan.header else return false
  header.number == claimed_number(newer)
    and header.number == claimed_number(older) + 1
    and header.previous != older_scan.head
}

// Whether this is a sound file, and an undisputed one has its number or disputes it.
spec fn is_refuted(file: File, files: [File]) -> Bool {
  has_sound_header(file) and any other in files {
    is_undisputed(other, files)
      and (number_of(other) == claimed_number(file) and other != file or disputes(other, file))
  }
}

// Whether every other file has a lower number, by both its name and its header.
spec fn is_newest(file: File, files: [File]) -> Bool {
  every other in files {
    other == file or max(number_of(other), claimed_number(other)) < number_of(file)
  }
}

spec fn is_chained(report: Report, file: File) -> Bool {
  any link in report.chain { is_link_for(link, file) }
}

// A number is missing if no file has it, by its name or its header, while a later file remains.
spec fn misses_removed_files(report: Report, files: [File]) -> Bool {
  every number: Int {
    is_gone = every file in files { number_of(file) != number and claimed_number(file) != number }
    has_later = any file in files { number_of(file) > number and claimed_number(file) > number }
    if number >= 1 and is_gone and has_later { report.is_missing(number) }
  }
}

// A moved file counts where it belongs, and any other under its name. Nothing above them is
// missing.
spec fn misses_no_others(report: Report, files: [File]) -> Bool {
  (every moved in report.out_of_order { not report.is_missing(moved.belongs_at) })
    and (every file in files {
      not report.is_missing(number_of(file)) or is_listed_as_moved(report, file)
    })
    and every number: Int {
      if report.is_missing(number) {
        number >= 1
          and any file in files { number_of(file) > number or claimed_number(file) > number }
      }
    }
}

spec fn is_listed_as_moved(report: Report, file: File) -> Bool {
  claimed_number(file) != number_of(file) and any moved in report.out_of_order {
    moved.name == file.name and moved.belongs_at == claimed_number(file)
  }
}

// The number in a sound file's header, or in the name of any other.
spec fn claimed_number(file: File) -> Int {
  :scanned(number, scan) = file.contents else return number_of(file)
  if scan.ending is :clean | :torn and scan.header is some(header) { header.number } else { number }
}

spec fn number_of(file: File) -> Int {
  match file.contents {
    :scanned(number, _) => number
    :skipped(number, _) => number else 0
  }
}

pub spec fn is_link_for(link: Link, file: File) -> Bool {
  :scanned(number, scan) = file.contents else return false
  is_whole = scan.ending is :clean and scan.header is not none
  is_as_written(file)
    and link.name == file.name
    and link.number == number
    and link.previous == scan.header?.previous
    and link.head == scan.head
    and (if is_whole { link.torn_at is none } else { link.torn_at == scan.sound_size })
}

// Only the first file may lack a header. The numbers fall, and wherever they fall by one, the newer
// file records the older one's head.
pub spec fn is_linked(chain: [Link]) -> Bool {
  every at in 1..chain.size {
    newer = chain[at - 1]
    older = chain[at]
    older.previous is not none
      and older.number < newer.number
      and (older.number < newer.number - 1
        or newer.previous is none
        or newer.previous == older.head)
  }
}
