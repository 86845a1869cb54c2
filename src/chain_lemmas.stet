// Why the walk finds no problem exactly when the log is untouched.

part of chain

spec fn is_newest_first(files: [File]) -> Bool {
  every older in 0..files.size {
    every newer in 0..older { number_of(files[newer]) > number_of(files[older]) }
  }
}

spec fn is_in_walking_order(files: [File]) -> Bool {
  every older in 0..files.size {
    every newer in 0..older { may_precede(files[newer], files[older]) }
  }
}

spec fn may_precede(first: File, second: File) -> Bool {
  claimed_number(first) > claimed_number(second)
    or claimed_number(first) == claimed_number(second)
      and (is_at_home(first) or not is_at_home(second))
}

spec fn is_at_home(file: File) -> Bool {
  has_sound_header(file) and claimed_number(file) == number_of(file)
}

spec fn is_source_of(witness: Witness, file: File) -> Bool {
  :scanned(_, scan) = file.contents else return false
  witness.number == claimed_number(file)
    and witness.previous == scan.header?.previous
    and (scan.header is none or scan.header?.number == witness.number)
}

// Whether the witness is the chain's last link, or an older file.
spec fn has_passed(witness: Witness?, chain: [Link]) -> Bool {
  link = chain.last() else return true
  witness is some(later)
    and later.number <= link.number
    and (later.number < link.number or later.is_anchored and later.previous == link.previous)
    and (later.number < link.number - 1 or later.is_anchored or link.previous is none)
}

// Whether the walk has taken in what this file's header records, if it has one.
spec fn is_believed(file: File, witness: Witness?, recorded_heads: Map<Int, Hash>) -> Bool {
  :scanned(number, scan) = file.contents else return true
  recorded = scan.header?.previous else return true
  later = witness else return false
  (later.number < number or later.number == number and later.previous == recorded)
    and (later.number < number - 1 or later.is_anchored)
    and (recorded == no_hash or recorded_heads.get(number - 1) == recorded)
}

// Whether these are the headers of the files that match a receipt, by the number before each.
spec fn are_matched_witnesses(witnesses: Map<Int, Witness>, files: [File]) -> Bool {
  (every number, witness in witnesses {
    witness.number == number + 1
      and witness.is_anchored
      and any file in files { has_matched_header(file) and is_source_of(witness, file) }
  })
    and every file in files {
      not has_matched_header(file) or witnesses.has(number_of(file) - 1)
    }
}

spec fn is_highest(number: Int, files: [File]) -> Bool {
  (every file in files { number_of(file) <= number })
    and (number == 0 or any file in files { number_of(file) == number })
}

// Whether the chain has a link for each of the files, in their order.
spec fn is_chain_of(chain: [Link], files: [File], highest_name: Int) -> Bool {
  chain.size == files.size and every at, link in chain {
    is_link_for(link, files[at]) and (link.previous is not none or link.number == highest_name)
  }
}

proof fn order_is_ignored(a: [File], b: [File], expired: Int) {
  claim if is_permutation(a, b) and is_untouched(a, expired) { is_untouched(b, expired) }
}

proof fn disputes_ignore_order(a: [File], b: [File]) {
  require is_permutation(a, b)

  claim every file in a {
    if is_upheld(file, a) { is_upheld(file, b) }
  }
}

proof fn changes_ignore_order(a: [File], b: [File]) {
  require is_permutation(a, b)

  claim every file in a {
    if is_changed(file, a) { is_changed(file, b) }
  }

  claim every file in a {
    if is_contradicted(file, a) { is_contradicted(file, b) }
  }
}

proof fn belief_ignores_order(report: Report, a: [File], b: [File]) {
  require is_permutation(a, b), believes_covered_headers(report, a)

  claim believes_covered_headers(report, b)
}

proof fn lower_numbers_exist(files: [File], number: Int, expired: Int) {
  require every file in files { has_predecessor(file, files, expired) }

  claim every file in files {
    if expired < number <= number_of(file) {
      any other in files { number_of(other) == number }
    }
  }

  prove every file in files {
    if expired < number <= number_of(file) {
      any other in files { number_of(other) == number }
    }
  } by {
    if expired < number <= number_of(file) { count_down(files, number_of(file), number, expired) }
  }
}

proof fn count_down(files: [File], high: Int, low: Int, expired: Int) {
  require every file in files { has_predecessor(file, files, expired) }
  require expired < low <= high, any file in files { number_of(file) == high }

  claim any file in files { number_of(file) == low }
  decreases high - low

  if low < high { count_down(files, high - 1, low, expired) }
}

proof fn whole_chain_is_untouched(chain: [Link], files: [File], highest_name: Int, expired: Int) {
  require is_linked(chain), is_chain_of(chain, files, highest_name)
  require every file in files { has_predecessor(file, files, expired) }

  claim is_untouched(files, expired)

  prove every older in 0..chain.size {
    every newer in 0..older { chain[newer].number - chain[older].number >= older - newer }
  }
}

// Whether each of these is an accusation that fits a file of that name.
spec fn are_accusations(accused: Map<Text, Place>, files: [File]) -> Bool {
  every name, place in accused {
    any file in files { file.name == name and is_accusation_of(place, file, files) }
  }
}

spec fn is_accusation_of(place: Place, file: File, files: [File]) -> Bool {
  match place {
    :out_of_order(number) => number == claimed_number(file) and number != number_of(file)
    :replaced(reason) => is_true_of(reason, file, files)
    :linked(_) | :unparsed(_) => false
  }
}

// Whether the file's place goes by what `next` records of the file before it.
spec fn heeds_header(place: Place, file: File, next: File) -> Bool {
  not (place is :linked(link) and is_at_odds(link, next))
    and (not differs_from_record(file, next) or place is :replaced(_) | :out_of_order(_))
}

proof fn matched_header_is_heeded(
  file: File,
  next: File,
  files: [File],
  witness: Witness?,
  report: Report,
  recorded_heads: Map<Int, Hash>,
  survey: Survey,
) {
  require are_matched_witnesses(survey.matched_witnesses, files)
  require files.has(next), has_matched_header(next), starts_as_named(next, files)
  require chains_only_sound_files(report, files), has_passed(witness, report.chain)

  claim heeds_header(
    place_of(
      file,
      overruled(witness_against(file, witness), file, report.chain, survey),
      recorded_heads,
      survey,
    ),
    file,
    next,
  )
}
