// What the walk promises, and what holds at each of its steps. There, `done` is the files that it
// has placed so far.

part of chain

// These hold where the receipts add nothing to the folder. Some also need the files to be in order,
// or the survey to be of these files, which `rebuild` sees to.
spec fn keeps_walk_rules(report: Report, files: [File], survey: Survey, expired: Int) -> Bool {
  is_surveyed = is_highest(survey.last_number, files)
  misses_removed_files(report, files, expired)
    and misses_no_others(report, files, expired)
    and (not should_pass(files, survey, expired) or report.has_no_problems())
    and (not (is_surveyed and report.has_no_problems()) or is_untouched(files, expired))
    and (not is_in_walking_order(files)
      or accuses_changed_files(report, files)
        and notices_contradictions(report, files)
        and chains_upheld_files(report, files)
        and (not is_surveyed or chains_newest_file(report, files)))
}

spec fn should_pass(files: [File], survey: Survey, expired: Int) -> Bool {
  is_highest(survey.last_number, files) and is_untouched(files, expired) and is_newest_first(files)
}

spec fn is_ordered(files: [File], known: Known) -> Bool {
  adds_nothing(known, files) and is_in_walking_order(files)
}

// Each file so far is in the report once, in a place that it has earned.
spec fn has_listed(report: Report, done: [File], files: [File], known: Known) -> Bool {
  lists_each_once(report, done)
    and chains_only_sound_files(report, files)
    and is_linked(report.chain)
    and report.missing.size == 0
    and accuses_with_grounds(report, files, known.broken)
    and has_true_malformed_heads(report, files)
    and (every each in done { is_placed(each, report, known) })
    and (every link in report.chain { not known.broken.has(link.number) })
    // A header is heeded if its file matches a receipt, wherever that file comes in the walk.
    and every next in files {
      if has_matched_header(next) and starts_as_named(next, files) {
        (every link in report.chain { not is_at_odds(link, next) }) and every each in done {
          not differs_from_record(each, next) or report.accuses(each.name)
        }
      }
    }
}

// The witness comes from a file that's been placed, and never from one that's refuted. An anchored
// one is under its own name, or is older than some file's name.
spec fn is_credible(witness: Witness, done: [File], files: [File], known: Known) -> Bool {
  (any each in done {
    is_source_of(witness, each) and not (is_ordered(files, known) and is_refuted(each, files))
  })
    and (not witness.is_anchored
      or (any each in files { number_of(each) > witness.number })
      or any each in done {
        number_of(each) == witness.number and is_source_of(witness, each)
      })
}

// No untouched file goes unbelieved, so a change to the one before it is caught.
spec fn believes_untouched_files(belief: Belief, done: [File], files: [File]) -> Bool {
  every each in done {
    if is_untouched_from(number_of(each), files) { is_believed(each, belief) }
  }
}

// No false header costs an upheld file or the newest its place, and it's believed in its turn.
spec fn has_chained(
  report: Report,
  belief: Belief,
  done: [File],
  files: [File],
  survey: Survey,
) -> Bool {
  (every each in done {
    if is_upheld(each, files) { is_chained(report, each) and is_believed(each, belief) }
  })
    and every each in done {
      if is_highest(survey.last_number, files) and is_as_written(each) and is_newest(each, files) {
        is_chained(report, each)
      }
    }
}

// Each changed file is accused. Until any file is, each is under its own name, and each such header
// is believed.
spec fn has_accused(report: Report, belief: Belief, done: [File], files: [File]) -> Bool {
  (every each in done {
    if is_changed(each, files) { report.accuses(each.name) }
  })
    and every each in done {
      if not report.accuses_any() {
        claimed_number(each) == number_of(each)
          and not is_contradicted(each, files)
          and (not starts_as_named(each, files) or is_believed(each, belief))
      }
    }
}

// Each file fills the number in its name or the one in its header.
spec fn has_counted(
  present: [FileNumber],
  report: Report,
  done: [File],
  files: [File],
  known: Known,
) -> Bool {
  (every number in present {
    any each in files { number == number_of(each) or number == claimed_number(each) }
  })
    and (every number in present { is_filled(number, report, files) })
    and (every moved in report.out_of_order { present.has(moved.belongs_at) })
    and every each in done {
      if adds_nothing(known, files) and number_of(each) != 0 and not present.has(number_of(each)) {
        present.has(claimed_number(each)) and is_listed_as_moved(report, each)
      }
    }
}

// An untouched log has no problem. Until there is one, the chain, the numbers and the witness just
// follow the files.
spec fn has_followed(
  report: Report,
  belief: Belief,
  present: [FileNumber],
  done: [File],
  files: [File],
  survey: Survey,
  known: Known,
) -> Bool {
  if not report.has_no_problems() {
    return not (adds_nothing(known, files) and should_pass(files, survey, known.expired))
  }

  is_chain_of(report.chain, done, survey.last_number)
    and are_numbers_of(present, done)
    and if report.chain.last() is some(link) {
      belief.latest is some(later)
        and later.number == link.number
        and later.previous == link.previous
    } else {
      belief.latest is none
    }
}

spec fn are_numbers_of(present: [FileNumber], files: [File]) -> Bool {
  present.size == files.size and every at in 0..files.size { present[at] == number_of(files[at]) }
}

spec fn is_accusation(place: Place) -> Bool { place is :replaced(_) | :out_of_order(_) }

// Whether the file's place goes by what `next` records of the file before it.
spec fn heeds_header(place: Place, file: File, next: File) -> Bool {
  not (place is :linked(link) and is_at_odds(link, next))
    and (not differs_from_record(file, next) or is_accusation(place))
}

// What follows for the next file from what's believed so far.
proof fn next_file_is_judged_rightly(
  files: [File],
  at: Int,
  belief: Belief,
  report: Report,
  survey: Survey,
  known: Known,
) {
  require 0 <= at < files.size, chains_only_sound_files(report, files)
  require has_true_witnesses(belief, files), has_passed(belief.latest, report.chain)
  require if belief.latest is some(later) { is_credible(later, files[..at], files, known) }
  require not is_ordered(files, known) or believes_untouched_files(belief, files[..at], files)
  require not is_ordered(files, known) or has_chained(report, belief, files[..at], files, survey)

  spec file = files[at]
  spec witness = belief.witness_for(file, report.chain)
  spec place = place_of(file, witness, belief, survey)
  spec heard = as_witness(file, place, witness)

  // The file that records this one's head came earlier in the walk.
  claim every next in files {
    if is_in_walking_order(files) and claimed_number(next) > claimed_number(file) {
      files[..at].has(next)
    }
  }

  // A header is heeded if its file matches a receipt.
  claim every next in files {
    if has_matched_header(next) and starts_as_named(next, files) { heeds_header(place, file, next) }
  }

  // A changed file is accused, and an untouched or upheld one is linked, unless it was listed
  // twice.
  claim if is_ordered(files, known) and is_changed(file, files) { is_accusation(place) }
  claim if is_ordered(files, known) and is_untouched_from(number_of(file), files) {
    is_believed(file, belief) or place is :linked(_)
  }

  claim if is_ordered(files, known) and is_upheld(file, files) {
    files[..at].has(file) or place is :linked(_)
  }

  // Once a file's header is believed, only an older one can be heard. So it stays believed.
  claim every each in files {
    if is_believed(each, belief) and starts_as_named(each, files) { comes_before(heard, each) }
  }
}

// Where the walk found no problem, there's no gap exactly when each file has a predecessor.
proof fn gaps_settle_verdict(
  report: Report,
  present: [FileNumber],
  files: [File],
  survey: Survey,
  known: Known,
) {
  spec is_whole =
    report.replaced.size == 0 and report.out_of_order.size == 0 and report.unparsed.size == 0

  require is_linked(report.chain)
  require not is_whole
    or is_chain_of(report.chain, files, survey.last_number) and are_numbers_of(present, files)
  require every gap in report.missing { gap.first <= gap.last }
  require every number: Int {
    gaps.is_in_gap(report.missing, number)
      == (number > known.expired
        and not present.has(number)
        and (number <= known.reach or present.any(other => other > number)))
  }

  claim if is_whole and adds_nothing(known, files) and is_untouched(files, known.expired) {
    report.missing.size == 0
  }

  claim if report.has_no_problems() { is_untouched(files, known.expired) }

  if report.missing.size > 0 {
    prove gaps.is_in_gap(report.missing, report.missing[0].first)
    if is_untouched(files, known.expired) {
      lower_numbers_exist(files, report.missing[0].first, known.expired)
    }
  }

  if report.has_no_problems() {
    prove every file in files {
      1 <= number_of(file) <= known.expired + 1
        or not gaps.is_in_gap(report.missing, number_of(file) - 1)
          and present.has(number_of(file) - 1)
    }

    whole_chain_is_untouched(report.chain, files, survey.last_number, known.expired)
  }
}
