// The terms and lemmas that the proofs of `rebuild` and the walk are built from.

part of chain

spec fn is_newest_first(files: [File]) -> Bool {
  every older in 0..files.size {
    every newer in 0..older { number_of(files[newer]) > number_of(files[older]) }
  }
}

spec fn is_in_walking_order(files: [File]) -> Bool {
  every older in 0..files.size {
    every newer in 0..older { may_precede(files[newer], files[older]) }
  }
}

spec fn may_precede(first: File, second: File) -> Bool {
  claimed_number(first) > claimed_number(second)
    or claimed_number(first) == claimed_number(second)
      and (is_at_home(first) or not is_at_home(second))
}

spec fn is_at_home(file: File) -> Bool {
  has_sound_header(file) and claimed_number(file) == number_of(file)
}

spec fn is_source_of(witness: Witness, file: File) -> Bool {
  :scanned(_, scan) = file.contents else return false
  witness.number == claimed_number(file)
    and witness.previous == scan.header?.previous
    and (scan.header is none or scan.header?.number == witness.number)
}

// Whether the witness is the chain's last link, or an older file.
spec fn has_passed(witness: Witness?, chain: [Link]) -> Bool {
  link = chain.last() else return true
  witness is some(later)
    and later.number <= link.number
    and (later.number < link.number or later.is_anchored and later.previous == link.previous)
    and (later.number < link.number - 1 or later.is_anchored or link.previous is none)
}

// Whether the walk has taken in what this file's header records, if it has one.
spec fn is_believed(file: File, belief: Belief) -> Bool {
  :scanned(number, scan) = file.contents else return true
  recorded = scan.header?.previous else return true
  later = belief.latest else return false
  (later.number < number or later.number == number and later.previous == recorded)
    and (later.number < number - 1 or later.is_anchored)
    and (recorded == no_hash or belief.witnesses.get(number - 1)?.previous == recorded)
}

// Whether the witness, if there is one, is older than this file, and anchored if it's just before.
spec fn comes_before(witness: Witness?, file: File) -> Bool {
  older = witness else return true
  older.number < number_of(file) - 1 or older.number == number_of(file) - 1 and older.is_anchored
}

spec fn is_starting_belief(belief: Belief, files: [File]) -> Bool {
  belief.latest is none and has_true_witnesses(belief, files)
}

// Each witness is some file's header, and the matched ones are just those of the files that match a
// receipt.
spec fn has_true_witnesses(belief: Belief, files: [File]) -> Bool {
  (every number, witness in belief.witnesses {
    witness.number == number + 1
      and (witness.is_anchored or not witness.is_matched)
      and any file in files {
        is_source_of(witness, file) and (has_matched_header(file) or not witness.is_matched)
      }
  })
    and every file in files {
      not has_matched_header(file) or belief.witnesses.get(number_of(file) - 1)?.is_matched == true
    }
}

spec fn is_highest(number: Int, files: [File]) -> Bool {
  (every file in files { number_of(file) <= number })
    and (number == 0 or any file in files { number_of(file) == number })
}

// Whether the chain has a link for each of the files, in their order.
spec fn is_chain_of(chain: [Link], files: [File], last_number: Int) -> Bool {
  chain.size == files.size and every at, link in chain {
    is_link_for(link, files[at]) and (link.previous is not none or link.number == last_number)
  }
}

proof fn order_is_ignored(a: [File], b: [File], expired: Int) {
  claim if is_permutation(a, b) and is_untouched(a, expired) { is_untouched(b, expired) }
}

proof fn disputes_ignore_order(a: [File], b: [File]) {
  require is_permutation(a, b)

  claim every file in a {
    if is_upheld(file, a) { is_upheld(file, b) }
  }
}

proof fn changes_ignore_order(a: [File], b: [File]) {
  require is_permutation(a, b)

  claim every file in a {
    if is_changed(file, a) { is_changed(file, b) }
  }

  claim every file in a {
    if is_contradicted(file, a) { is_contradicted(file, b) }
  }
}

proof fn belief_ignores_order(report: Report, a: [File], b: [File]) {
  require is_permutation(a, b), believes_covered_headers(report, a)

  claim believes_covered_headers(report, b)
}

proof fn lower_numbers_exist(files: [File], number: Int, expired: Int) {
  require every file in files { has_predecessor(file, files, expired) }

  claim every file in files {
    if expired < number <= number_of(file) {
      any other in files { number_of(other) == number }
    }
  }

  prove every file in files {
    if expired < number <= number_of(file) {
      any other in files { number_of(other) == number }
    }
  } by {
    if expired < number <= number_of(file) { count_down(files, number_of(file), number, expired) }
  }
}

proof fn count_down(files: [File], high: Int, low: Int, expired: Int) {
  require every file in files { has_predecessor(file, files, expired) }
  require expired < low <= high, any file in files { number_of(file) == high }

  claim any file in files { number_of(file) == low }
  decreases high - low

  if low < high { count_down(files, high - 1, low, expired) }
}

proof fn whole_chain_is_untouched(chain: [Link], files: [File], last_number: Int, expired: Int) {
  require is_linked(chain), is_chain_of(chain, files, last_number)
  require every file in files { has_predecessor(file, files, expired) }

  claim is_untouched(files, expired)

  prove every older in 0..chain.size {
    every newer in 0..older { chain[newer].number - chain[older].number >= older - newer }
  }
}

// Whether each of these is an accusation that fits a file of that name.
spec fn are_accusations(accused: Map<Text, Place>, files: [File]) -> Bool {
  every name, place in accused {
    any file in files { file.name == name and is_accusation_of(place, file, files) }
  }
}

spec fn is_accusation_of(place: Place, file: File, files: [File]) -> Bool {
  match place {
    :out_of_order(number) => number == claimed_number(file) and number != number_of(file)
    :replaced(reason) => is_true_of(reason, file, files)
    :linked(_) | :unparsed(_) => false
  }
}
