// Rebuilds the chain from what was found in a folder, and decides where each file belongs.

must only panic explicitly

part chain_belief, chain_lemmas, chain_rules, chain_walk_proof

import ./entry { Hash, no_hash }
import ./gaps
import ./header { FileNumber }
import ./receipt { Receipt }
import ./report { Link, OutOfOrder, Replaced, ReplacedReason, Report, Unparsed, UnparsedReason }
import ./scan { Scan }

// `matched` has the receipts for this name whose bytes the file begins with.
pub data File { name: Text, contents: Contents, matched: List<Receipt> = [] }

// The number is the one in the file's name.
pub type Contents = scanned(FileNumber, Scan) | skipped(FileNumber?, UnparsedReason)

type Place =
  | linked(Link)
  | out_of_order(FileNumber)
  | replaced(ReplacedReason)
  | unparsed(UnparsedReason)

// What the receipts say of the log, by the numbers of their files, and how far it has expired.
pub data Known {
  reach: Int = 0,  // the highest
  broken: Set<Int> = Set(),
  expired: Int = 0,  // the last file that may be gone
} where reach >= 0 and expired >= 0

// What the walk needs to know of the whole folder.
data Survey {
  last_number: Int,          // the highest that's in a file's name, or that the receipts reach
  heads: Set<Hash> = Set(),  // those of all the files, which tie a moved one to the log
}

// Reports on a log's files, among which there are no strays.
pub fn rebuild(files: [File], known: Known = Known {}) -> Report {
  claim if adds_nothing(known, files) { keeps_chain_rules(result, files, known.expired) }
  claim is_faithful(result, files)
  claim heeds_receipts(result, files, known)
  claim has_true_receipt(result, files)

  sorted = files.sorted_by(walking_order)
  survey = survey_of(sorted, known.reach)
  proof order_is_ignored(sorted, files, known.expired)
  prove if is_untouched(sorted, known.expired) { is_newest_first(sorted) }
  prove is_in_walking_order(sorted)
  proof disputes_ignore_order(files, sorted)
  proof changes_ignore_order(files, sorted)
  report = walk(sorted, survey, known, accused_anyway(sorted, survey, known))

  // These steps only keep the proof quick.
  proof belief_ignores_order(report, sorted, files)
  prove heeds_receipts(report, files, known)
  spec is_plain = adds_nothing(known, files)
  prove if is_plain {
    adds_nothing(known, sorted) and is_highest(survey.last_number, sorted)
  }

  prove if is_plain { misses_no_others(report, files, known.expired) }
  prove if is_plain { accuses_with_grounds(report, files, Set()) }
  prove if is_plain { chains_newest_file(report, files) }
  prove if is_plain {
    report.has_no_problems() == is_untouched(files, known.expired)
  }

  new_receipt = receipt_for(report, files)
  Report { ..report, new_receipt }
}

fn receipt_for(report: Report, files: [File]) -> Receipt? {
  proved require chains_only_sound_files(report, files)

  claim is_receipt_for(result, report, files)

  if report.verdict() is :tampered { return none }
  link = try report.chain.first_where(each => each.previous is not none)
  file = try files.first_where(each => each.name_number() == link.number)
  file.receipt()
}

// What each file would be accused of if no receipt were broken. One that breaks a receipt keeps
// that.
fn accused_anyway(files: [File], survey: Survey, known: Known) -> Map<Text, Place> {
  claim are_accusations(result, files)

  var accused = Map<Text, Place>()
  if known.broken.is_empty() { return accused }
  report = walk(files, survey, Known { reach: known.reach }, Map())
  for file in report.out_of_order { accused[file.name] = :out_of_order(file.belongs_at) }
  for file in report.replaced { accused[file.name] = :replaced(file.reason) }
  accused
}

// Places each file in turn, from the newest to the oldest. Its proof is in chain_walk_proof.stet.
fn walk(files: [File], survey: Survey, known: Known, accused: Map<Text, Place>) -> Report {
  proved require are_accusations(accused, files)

  claim is_faithful(result, files) and has_true_malformed_heads(result, files)
  claim heeds_receipts(result, files, known)
  claim if adds_nothing(known, files) { keeps_walk_rules(result, files, survey, known.expired) }

  spec is_in_order = is_ordered(files, known)
  var report = Report {}, belief = Belief.from_receipts(files), present = List<FileNumber>()
  for at, file in files {
    invariant has_listed(report, files[..at], files, known)
    invariant has_true_witnesses(belief, files) and has_passed(belief.latest, report.chain)
    invariant if belief.latest is some(later) { is_credible(later, files[..at], files, known) }
    invariant if is_in_order { believes_untouched_files(belief, files[..at], files) }
    invariant if is_in_order { has_chained(report, belief, files[..at], files, survey) }
    invariant if is_in_order { has_accused(report, belief, files[..at], files) }
    invariant has_counted(present, report, files[..at], files, known)
    invariant has_followed(report, belief, present, files[..at], files, survey, known)

    proof next_file_is_judged_rightly(files, at, belief, report, survey, known)

    // The headers give the file its usual place, which only a broken receipt can change.
    witness = belief.witness_for(file, report.chain)
    usual = place_of(file, witness, belief, survey)
    breaks_receipt = known.broken.has(file.name_number() else 0)
    belief.hear(file, usual, witness, breaks_receipt)

    place = if breaks_receipt {
      accused.get(file.name) else :replaced(:breaks_receipt)
    } else {
      usual
    }

    if number_filled_by(file, place) is some(number) { present.push(number) }
    record(edit report, file, place)
  }

  report.missing = gaps.below(present, known.reach, known.expired)
  proof gaps_settle_verdict(report, present, files, survey, known)
  report
}

fn record(edit report: Report, file: File, place: Place) {
  match place {
    :linked(link) => report.chain.push(link)
    :out_of_order(belongs_at) =>
      report.out_of_order.push(OutOfOrder { name: file.name, belongs_at })
    :replaced(reason) => report.replaced.push(Replaced { name: file.name, reason })
    :unparsed(reason) => report.unparsed.push(Unparsed { name: file.name, reason })
  }

  if place is :unparsed(:malformed_entry(_)) and file.contents is :scanned(number, scan) {
    report.malformed_heads[number] = scan.head
  }
}

fn survey_of(files: [File], reach: Int) -> Survey {
  claim if reach == 0 or any file in files { number_of(file) == reach } {
    is_highest(result.last_number, files)
  }

  var survey = Survey { last_number: reach }
  for file in files {
    survey.last_number = max(survey.last_number, file.name_number() else 0)
    if file.contents is :scanned(_, scan) and scan.ending is not :mismatch {
      survey.heads.add(scan.head)
    }
  }

  survey
}

// Newest first. Of the files that claim one number, a sound one with the right name gets the first
// chance, and then other sound ones.
fn walking_order(file: File) -> (Int, Int) {
  rank = match sound_header_number(file) {
    some(number) => if number == file.name_number() { 0 } else { 1 }
    none => 2
  }

  (-walking_number(file), rank)
}

// The walk goes by the header of a sound file, and the name of any other.
fn walking_number(file: File) -> Int { sound_header_number(file) else file.name_number() else 0 }

fn sound_header_number(file: File) -> FileNumber? {
  :scanned(_, scan) = file.contents else return none
  if scan.is_sound() { scan.header?.number } else { none }
}

fn place_of(file: File, witness: Witness?, belief: Belief, survey: Survey) -> Place {
  (named, scan) = match file.contents {
    :scanned(number, found) => (number, found)
    :skipped(_, reason) => return :unparsed(reason)
  }

  if scan.ending is :mismatch { return :replaced(:altered_entry(scan.sound_size)) }
  if parse_failure(scan) is some(reason) {
    // A power cut can leave a file malformed. The writer then records its head, or once left zeros.
    recorded = belief.head_recorded_for(named)
    if recorded == no_hash or scan.ending is :malformed and recorded == scan.head {
      return :unparsed(reason)
    }

    return :replaced(:damaged(if scan.header is none { 0 } else { scan.sound_size }))
  }

  header = scan.header else {
    // A crash during a rotation can leave the new file with less than a header.
    is_last = named == survey.last_number and witness is none
    return if is_last { :linked(link_for(file.name, named, scan)) } else { :replaced(:emptied) }
  }

  expected = head_expected_of(header.number, witness)
  fits = is_free(header.number, witness) and (expected is none or expected == scan.head)
  if header.number == named {
    if not fits { return :replaced(:head_differs) }
    if named == 1 and header.previous != no_hash { return :replaced(:not_first) }
    return :linked(link_for(file.name, named, scan))
  }

  // A file from another log has a number too, so it takes a hash to show that this one was moved.
  is_tied_to_log = expected is not none or survey.heads.has(header.previous)
  if fits and is_tied_to_log {
    :out_of_order(header.number)
  } else {
    :replaced(:wrong_number(header.number))
  }
}

fn parse_failure(scan: Scan) -> UnparsedReason? {
  if scan.ending is :malformed { return :malformed_entry(scan.sound_size) }
  if scan.header is none and scan.sound_size > 0 { :not_a_header } else { none }
}

// A moved file doesn't count under its name, so renumbering the later files can't hide a removal.
fn number_filled_by(file: File, place: Place) -> FileNumber? {
  if place is :out_of_order(number) { number } else { file.name_number() }
}

fn link_for(name: Str, number: FileNumber, scan: Scan) -> Link {
  is_torn = scan.ending is :torn or scan.header is none
  torn_at: Int? = if is_torn { scan.sound_size } else { none }
  Link { name, number, previous: scan.header?.previous, head: scan.head, torn_at }
}

pub fn File.name_number(self) -> FileNumber? {
  match @contents {
    :scanned(number, _) => number
    :skipped(number, _) => number
  }
}

pub fn File.receipt(self) -> Receipt? {
  :scanned(_, scan) = @contents else return none
  scan.receipt()
}
