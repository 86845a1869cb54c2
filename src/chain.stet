// Rebuilds the chain from what was found in a folder, and decides where each file belongs.

must only panic explicitly

part chain_lemmas, chain_rules

import ./entry { Hash, no_hash }
import ./gaps
import ./header { FileNumber }
import ./receipt { Receipt }
import ./report { Link, OutOfOrder, Replaced, ReplacedReason, Report, Unparsed, UnparsedReason }
import ./scan { Scan }

// `matched` has the receipts for this name whose bytes the file begins with.
pub data File { name: Text, contents: Contents, matched: List<Receipt> = [] }

// The number is the one in the file's name.
pub type Contents = scanned(FileNumber, Scan) | skipped(FileNumber?, UnparsedReason)

type Place =
  | linked(Link)
  | out_of_order(FileNumber)
  | replaced(ReplacedReason)
  | unparsed(UnparsedReason)

// The oldest file that the walk has believed so far, and the head that it says comes before it.
// It's anchored if it's under its own name, or the next file is anchored and records its head.
data Witness { number: FileNumber, previous: Hash?, is_anchored: Bool }

// What the receipts say of the log, by the numbers of their files, and how far it has expired.
pub data Known {
  reach: Int = 0,  // the highest
  broken: Set<Int> = Set(),
  expired: Int = 0,  // the last file that may be gone
} where reach >= 0 and expired >= 0

// What the walk needs to know of the whole folder. The highest name may be a receipt's.
data Survey {
  highest_name: Int,
  heads: Set<Hash> = Set(),
  // The header of each file that matches a receipt, by the number of the file before it.
  matched_witnesses: Map<Int, Witness> = Map(),
  // The heads of the earlier files that those receipts cover, through one header after another.
  covered_heads: Set<Hash> = Set(),
}

pub fn rebuild(files: [File], known: Known = Known {}) -> Report {
  claim if adds_nothing(known, files) { keeps_chain_rules(result, files, known.expired) }
  claim is_faithful(result, files)
  claim heeds_receipts(result, files, known)
  claim has_true_receipt(result, files)

  sorted = files.sorted_by(walking_order)
  survey = survey_of(sorted, known.reach)
  proof order_is_ignored(sorted, files, known.expired)
  prove if is_untouched(sorted, known.expired) { is_newest_first(sorted) }
  prove is_in_walking_order(sorted)
  proof disputes_ignore_order(files, sorted)
  proof changes_ignore_order(files, sorted)
  report = walk(sorted, survey, known, accused_anyway(sorted, survey, known))

  // These steps only keep the proof quick.
  proof belief_ignores_order(report, sorted, files)
  prove heeds_receipts(report, files, known)
  spec is_plain = adds_nothing(known, files)
  prove if is_plain {
    adds_nothing(known, sorted) and is_highest(survey.highest_name, sorted)
  }

  prove if is_plain { misses_no_others(report, files, known.expired) }
  prove if is_plain { accuses_with_grounds(report, files, Set()) }
  prove if is_plain { chains_newest_file(report, files) }
  prove if is_plain {
    report.has_no_problems() == is_untouched(files, known.expired)
  }

  new_receipt = receipt_for(report, files)
  Report { ..report, new_receipt }
}

fn receipt_for(report: Report, files: [File]) -> Receipt? {
  proved require chains_only_sound_files(report, files)

  claim is_receipt_for(result, report, files)

  if report.verdict() is :tampered { return none }
  link = try report.chain.first_where(each => each.previous is not none)
  file = try files.first_where(each => each.name_number() == link.number)
  file.receipt()
}

// What each file would be accused of if no receipt were broken. One that breaks a receipt keeps
// that.
fn accused_anyway(files: [File], survey: Survey, known: Known) -> Map<Text, Place> {
  proved require are_matched_witnesses(survey.matched_witnesses, files)

  claim are_accusations(result, files)

  var accused = Map<Text, Place>()
  if known.broken.is_empty() { return accused }
  report = walk(files, survey, Known { reach: known.reach }, Map())
  for file in report.out_of_order { accused[file.name] = :out_of_order(file.belongs_at) }
  for file in report.replaced { accused[file.name] = :replaced(file.reason) }
  accused
}

fn walk(files: [File], survey: Survey, known: Known, accused: Map<Text, Place>) -> Report {
  proved require are_accusations(accused, files)
  proved require are_matched_witnesses(survey.matched_witnesses, files)

  claim is_faithful(result, files)
  claim has_true_malformed_heads(result, files)
  claim heeds_receipts(result, files, known)

  spec is_plain = adds_nothing(known, files)
  claim if is_plain { misses_removed_files(result, files, known.expired) }
  claim if is_plain { misses_no_others(result, files, known.expired) }

  spec is_surveyed = is_plain and is_highest(survey.highest_name, files)
  spec should_pass = is_surveyed and is_untouched(files, known.expired) and is_newest_first(files)
  claim if should_pass { result.has_no_problems() }
  claim if is_surveyed and result.has_no_problems() { is_untouched(files, known.expired) }

  spec is_ordered = is_plain and is_in_walking_order(files)
  claim if is_ordered { accuses_changed_files(result, files) }
  claim if is_ordered { notices_contradictions(result, files) }
  claim if is_ordered { chains_upheld_files(result, files) }
  claim if is_ordered and is_surveyed { chains_newest_file(result, files) }

  var report = Report {}, witness: Witness? = none, present = List<FileNumber>()

  // The head that a believed header records for each number. The witness alone can't tell, since it
  // moves on if a file's original turns up under another name.
  var recorded_heads = Map<Int, Hash>()
  for at, file in files {
    invariant lists_each_once(report, files[..at])
    invariant is_linked(report.chain)
    invariant has_passed(witness, report.chain)

    invariant if should_pass { report.has_no_problems() }

    // Until there's a problem, the chain, the numbers and the witness just follow the files.
    invariant if report.has_no_problems() {
      is_chain_of(report.chain, files[..at], survey.highest_name)
        and present.size == at
        and (every i in 0..at { present[i] == number_of(files[i]) })
        and if report.chain.last() is some(link) {
          witness is some(later) and later.number == link.number and later.previous == link.previous
        } else {
          witness is none
        }
    }

    // The witness comes from a file that's been placed, and never from one that's refuted.
    invariant if witness is some(later) {
      any each in files[..at] {
        is_source_of(later, each) and not (is_ordered and is_refuted(each, files))
      }
    }

    // An anchored one is under its own name, or is older than some file's name.
    invariant if witness is some(later) and later.is_anchored {
      (any each in files { number_of(each) > later.number }) or any each in files[..at] {
        number_of(each) == later.number and is_source_of(later, each)
      }
    }

    // So no false header costs an upheld file its place, and it's believed in its turn.
    invariant every each in files[..at] {
      if is_ordered and is_upheld(each, files) {
        is_chained(report, each) and is_believed(each, witness, recorded_heads)
      }
    }

    invariant every each in files[..at] {
      if is_ordered and is_surveyed and is_as_written(each) and is_newest(each, files) {
        is_chained(report, each)
      }
    }

    // No untouched file goes unbelieved, so a change to the one before it is caught.
    invariant every each in files[..at] {
      if is_ordered and is_untouched_from(number_of(each), files) {
        is_believed(each, witness, recorded_heads)
      }
    }

    invariant every each in files[..at] {
      if is_ordered and is_changed(each, files) { report.accuses(each.name) }
    }

    // Until a file is accused, each is under its own name, and each such header is believed.
    invariant every each in files[..at] {
      if is_ordered and not report.accuses_any() {
        claimed_number(each) == number_of(each)
          and not is_contradicted(each, files)
          and (not starts_as_named(each, files) or is_believed(each, witness, recorded_heads))
      }
    }

    // A malformed file is only called damaged if some header records another head for it.
    invariant accuses_with_grounds(report, files, known.broken)
    invariant every number, head in recorded_heads {
      any each in files { recorded_head(each, number) == head }
    }

    invariant has_true_malformed_heads(report, files)

    // Each file fills the number in its name or the one in its header.
    invariant every number in present {
      any each in files { number == number_of(each) or number == claimed_number(each) }
    }

    invariant every each in files[..at] {
      if is_plain {
        number_of(each) == 0 or present.has(number_of(each)) or present.has(claimed_number(each))
      }
    }

    invariant every moved in report.out_of_order { present.has(moved.belongs_at) }
    invariant every each in files[..at] {
      if is_plain {
        number_of(each) == 0 or present.has(number_of(each)) or is_listed_as_moved(report, each)
      }
    }

    invariant every number in present { is_filled(number, report, files) }
    invariant every each in files[..at] { is_placed(each, report, known) }
    invariant every link in report.chain { not known.broken.has(link.number) }

    // A header is heeded if its file matches a receipt, wherever that file comes in the walk.
    invariant every next in files {
      if has_matched_header(next) and starts_as_named(next, files) {
        (every link in report.chain { not is_at_odds(link, next) }) and every each in files[..at] {
          not differs_from_record(each, next) or report.accuses(each.name)
        }
      }
    }

    heard = overruled(witness_against(file, witness), file, report.chain, survey)
    usual = place_of(file, heard, recorded_heads, survey)
    prove every next in files {
      if has_matched_header(next) and starts_as_named(next, files) {
        heeds_header(usual, file, next)
      }
    } by {
      matched_header_is_heeded(file, next, files, witness, report, recorded_heads, survey)
    }

    named = file.name_number() else 0
    place = if known.broken.has(named) {
      accused.get(file.name) else :replaced(:breaks_receipt)
    } else {
      usual
    }

    // A sound file that breaks a receipt may be a forgery, unless another one covers its header.
    is_doubted = known.broken.has(named)
      and usual is :linked(link)
      and file.matched.is_empty()
      and not survey.covered_heads.has(link.head)

    // The file that records a changed one's head comes earlier in the walk.
    prove every next in files {
      if is_ordered and claimed_number(next) > claimed_number(file) { files[..at].has(next) }
    }

    prove if is_ordered and is_changed(file, files) { place is :replaced(_) | :out_of_order(_) }
    if not is_doubted and witness_from(file, usual, heard) is some(next) {
      witness = next
      if next.previous is some(head) and head != no_hash { recorded_heads[next.number - 1] = head }
    }

    if number_filled_by(file, place) is some(number) { present.push(number) }
    if place is :unparsed(:malformed_entry(_)) and file.contents is :scanned(number, scan) {
      report.malformed_heads[number] = scan.head
    }

    record(edit report, file.name, place)
  }

  report.missing = gaps.below(present, known.reach, known.expired)

  // There's no gap exactly when each file has a predecessor.
  prove if report.missing.size > 0 { gaps.is_in_gap(report.missing, report.missing[0].first) }
  prove if should_pass { report.missing.size == 0 } by {
    if report.missing.size > 0 {
      lower_numbers_exist(files, report.missing[0].first, known.expired)
    }
  }

  prove if is_surveyed and report.has_no_problems() { is_untouched(files, known.expired) } by {
    prove every file in files {
      1 <= number_of(file) <= known.expired + 1
        or not gaps.is_in_gap(report.missing, number_of(file) - 1)
          and present.has(number_of(file) - 1)
    }

    whole_chain_is_untouched(report.chain, files, survey.highest_name, known.expired)
  }

  report
}

fn record(edit report: Report, name: Str, place: Place) {
  match place {
    :linked(link) => report.chain.push(link)
    :out_of_order(belongs_at) => report.out_of_order.push(OutOfOrder { name, belongs_at })
    :replaced(reason) => report.replaced.push(Replaced { name, reason })
    :unparsed(reason) => report.unparsed.push(Unparsed { name, reason })
  }
}

// Takes the files in the order of the walk.
fn survey_of(files: [File], reach: Int) -> Survey {
  claim if reach == 0 or any file in files { number_of(file) == reach } {
    is_highest(result.highest_name, files)
  }

  claim are_matched_witnesses(result.matched_witnesses, files)

  var survey = Survey { highest_name: reach }
  for file in files {
    survey.highest_name = max(survey.highest_name, file.name_number() else 0)
    :scanned(number, scan) = file.contents else continue
    if scan.ending is not :mismatch { survey.heads.add(scan.head) }

    previous = scan.header?.previous else continue
    is_matched = not file.matched.is_empty() and scan.header?.number == number
    if is_matched {
      survey.matched_witnesses[number - 1] = Witness { number, previous, is_anchored: true }
    }

    if (is_matched or survey.covered_heads.has(scan.head)) and previous != no_hash {
      survey.covered_heads.add(previous)
    }
  }

  survey
}

// Newest first, going by the header of a sound file and the name of any other. Of the files that
// claim one number, a sound one with the right name gets the first chance, and then other sound
// ones.
fn walking_order(file: File) -> (Int, Int) {
  if file.contents is :scanned(named, scan) and scan.is_sound() and scan.header is some(header) {
    return (-header.number, if header.number == named { 0 } else { 1 })
  }

  (-(file.name_number() else 0), 2)
}

// Anyone can make a header that claims to follow a file. So it takes an anchored one to get a file
// blamed that has its own header, or a forgery could hide a change to the file before that.
fn witness_against(file: File, witness: Witness?) -> Witness? {
  later = try witness
  :scanned(named, scan) = file.contents else return later
  outranks = not later.is_anchored and scan.header?.number == named and named <= later.number
  if outranks { none } else { later }
}

// If the next file matches a receipt, its header has the last word, though that file is replaced,
// or a moved one took its place. If it's in the chain, it's the witness already.
fn overruled(witness: Witness?, file: File, chain: [Link], survey: Survey) -> Witness? {
  number = -walking_order(file).0
  matched = survey.matched_witnesses.get(number) else return witness
  is_next_in_chain = chain.last()?.number == matched.number
  if is_next_in_chain or not is_free(number, witness) { witness } else { matched }
}

fn place_of(
  file: File,
  witness: Witness?,
  recorded_heads: Map<Int, Hash>,
  survey: Survey,
) -> Place {
  (named, scan) = match file.contents {
    :scanned(number, found) => (number, found)
    :skipped(_, reason) => return :unparsed(reason)
  }

  if scan.ending is :mismatch { return :replaced(:altered_entry(scan.sound_size)) }
  if parse_failure(scan) is some(reason) {
    // A power cut can leave a file malformed. The writer then records its head, or once left zeros.
    recorded =
      survey.matched_witnesses.get(named)?.previous else recorded_heads.get(named) else no_hash
    if recorded == no_hash or scan.ending is :malformed and recorded == scan.head {
      return :unparsed(reason)
    }

    return :replaced(:damaged(if scan.header is none { 0 } else { scan.sound_size }))
  }

  header = scan.header else {
    // A crash during a rotation can leave the new file with less than a header.
    is_last = named == survey.highest_name and witness is none
    return if is_last { :linked(link_for(file.name, named, scan)) } else { :replaced(:emptied) }
  }

  expected = head_expected_of(header.number, witness)
  fits = is_free(header.number, witness) and (expected is none or expected == scan.head)
  if header.number == named {
    if not fits { return :replaced(:head_differs) }
    if named == 1 and header.previous != no_hash { return :replaced(:not_first) }
    return :linked(link_for(file.name, named, scan))
  }

  // A file from another log has a number too, so it takes a hash to show that this one was moved.
  is_tied_to_log = expected is not none or survey.heads.has(header.previous)
  if fits and is_tied_to_log {
    :out_of_order(header.number)
  } else {
    :replaced(:wrong_number(header.number))
  }
}

fn parse_failure(scan: Scan) -> UnparsedReason? {
  if scan.ending is :malformed { return :malformed_entry(scan.sound_size) }
  if scan.header is none and scan.sound_size > 0 { :not_a_header } else { none }
}

// A file that was put in another's place isn't believed, or it would get an older one blamed too.
// One that's damaged after its header is, so that its damage can't hide a change to an older one.
fn witness_from(file: File, place: Place, witness: Witness?) -> Witness? {
  :scanned(named, scan) = file.contents else return none
  previous = scan.header?.previous
  match place {
    :linked(_) => Witness { number: named, previous, is_anchored: true }
    :out_of_order(number) => {
      is_anchored = witness is some(later)
        and later.is_anchored
        and head_expected_of(number, witness) is not none
      Witness { number, previous, is_anchored }
    }
    :replaced(_) | :unparsed(_) => {
      if scan.is_sound() or scan.header?.number != named or not is_free(named, witness) {
        return none
      }

      Witness { number: named, previous, is_anchored: true }
    }
  }
}

// A moved file doesn't count under its name, so renumbering the later files can't hide a removal.
fn number_filled_by(file: File, place: Place) -> FileNumber? {
  if place is :out_of_order(number) { number } else { file.name_number() }
}

// Whether the walk has yet to give this number to a file.
fn is_free(number: Int, witness: Witness?) -> Bool {
  if witness is some(later) { number < later.number } else { true }
}

// Returns none at the newest file, and wherever the file just after this one is gone or not
// believed.
fn head_expected_of(number: FileNumber, witness: Witness?) -> Hash? {
  later = try witness
  if later.number - 1 == number { later.previous } else { none }
}

fn link_for(name: Str, number: FileNumber, scan: Scan) -> Link {
  is_torn = scan.ending is :torn or scan.header is none
  torn_at: Int? = if is_torn { scan.sound_size } else { none }
  Link { name, number, previous: scan.header?.previous, head: scan.head, torn_at }
}

pub fn File.name_number(self) -> FileNumber? {
  match @contents {
    :scanned(number, _) => number
    :skipped(number, _) => number
  }
}

pub fn File.receipt(self) -> Receipt? {
  :scanned(_, scan) = @contents else return none
  scan.receipt()
}
