// Finds where a log ends, and keeps what lies beyond that out of its chain.

must only panic explicitly

import ./chain { File, Known }
import ./report { Report, Unparsed }

// Reports the strays as unparsed, and the other files as if the strays weren't there.
pub fn report_with_strays(files: [File], known: Known) -> Report {
  spec is_plain = chain.adds_nothing(known, files)
  spec expired = known.expired
  claim if is_plain { keeps_stray_rules(result, files, expired) }
  claim chain.is_faithful(result, files)
  claim chain.heeds_receipts(result, files, known)
  claim chain.has_true_receipt(result, files)

  // A receipt counts as a valid header under its file's name, and so does the expired number.
  end = end_of_run(max(last_with_header(files), max(known.reach, known.expired)), files)
  prove if is_plain { is_past_end(end + 1, files) }
  prove if is_plain {
    every file in files {
      is_stray(file, files, expired) == (chain.number_of(file) > end)
    }
  }

  prove if chain.is_untouched(files, expired) { files.all(file => chain.number_of(file) <= end) }

  strays = unparsed_after(end, files)
  prove if is_plain {
    strays.size == files.count(file => is_stray(file, files, expired))
  }

  prove if is_plain and strays.size == 0 {
    identical(files.filter(file => not is_stray(file, files, expired)), files)
  }

  if strays.is_empty() { return chain.rebuild(files, known) }  // That saves a copy of them all.

  others = files.filter(file => (file.name_number() else 0) <= end)
  prove if is_plain {
    identical(others, files.filter(file => not is_stray(file, files, expired)))
  }

  prove if is_plain { chain.adds_nothing(known, others) }
  rest = chain.rebuild(others, known)
  prove if is_plain { lists_strays(strays, files, expired) }
  prove (strays + rest.unparsed)[..strays.size] == strays
  prove (strays + rest.unparsed)[strays.size..] == rest.unparsed
  prove every name: Text {
    files.count(file => file.name == name)
      == strays.count(file => file.name == name) + others.count(file => file.name == name)
  }

  Report { ..rest, unparsed: strays + rest.unparsed }
}

fn unparsed_after(end: Int, files: [File]) -> List<Unparsed> {
  spec beyond = files.filter(file => chain.number_of(file) > end)
  claim result.size == beyond.size
  claim every file in beyond { result.has(Unparsed { name: file.name, reason: :stray }) }
  claim every name: Text {
    result.count(file => file.name == name) == beyond.count(file => file.name == name)
  }

  files
    .filter(file => (file.name_number() else 0) > end)
    .sorted_by(file => -(file.name_number() else 0))
    .map(file => Unparsed { name: file.name, reason: :stray })
}

// The highest name whose file begins with a valid header, or 0 if there's none.
pub fn last_with_header(files: [File]) -> Int {
  claim result >= 0
    and every file in files { chain.number_of(file) <= result or not has_header(file) }
  claim result == 0 or any file in files { chain.number_of(file) == result and has_header(file) }

  var last = 0
  for file in files {
    if file.contents is :scanned(number, scan) and scan.header is not none {
      last = max(last, number)
    }
  }

  last
}

// The last of the names that follow `start` with no gap, or `start` if none does.
pub fn end_of_run(start: Int, files: [File]) -> Int {
  require start >= 0

  claim result >= start and every file in files { chain.number_of(file) != result + 1 }
  claim every number in start..result {
    any file in files { chain.number_of(file) == number + 1 }
  }

  numbers = files.filter_map(file => file.name_number()).sorted()
  var end = start
  for at, number in numbers {
    invariant end >= start and every other in numbers[..at] { other != end + 1 }

    if number - 1 == end { end = number }
  }

  end
}

// The claims above are written in terms of these definitions.

// The strays come first among the unparsed files, and the rest is a report on the other files.
pub spec fn keeps_stray_rules(report: Report, files: [File], expired: Int) -> Bool {
  count = files.count(file => is_stray(file, files, expired))
  count <= report.unparsed.size
    and lists_strays(report.unparsed[..count], files, expired)
    and chain.keeps_chain_rules(
      Report { ..report, unparsed: report.unparsed[count..] },
      files.filter(file => not is_stray(file, files, expired)),
      expired,
    )
    and chain.lists_each_once(report, files)
    and report.has_no_problems() == chain.is_untouched(files, expired)
}

spec fn lists_strays(listed: [Unparsed], files: [File], expired: Int) -> Bool {
  every file in files {
    if is_stray(file, files, expired) { listed.has(Unparsed { name: file.name, reason: :stray }) }
  }
}

// Whether some number below this file's has no file, and is above `expired` and every file that has
// a header.
pub spec fn is_stray(file: File, files: [File], expired: Int) -> Bool {
  any gap in expired + 1..chain.number_of(file) { is_past_end(gap, files) }
}

spec fn is_past_end(gap: Int, files: [File]) -> Bool {
  every file in files {
    chain.number_of(file) != gap and (chain.number_of(file) < gap or not has_header(file))
  }
}

spec fn has_header(file: File) -> Bool {
  file.contents is :scanned(_, scan) and scan.header is not none
}

// Where the names have no gap above `expired`, the chain's rules are about all of the files.
pub proof fn none_without_a_gap(report: Report, files: [File], count: Int, expired: Int) {
  require keeps_stray_rules(report, files, expired)
  require every file in files { chain.number_of(file) <= count }
  require every number in expired + 1..=count {
    any file in files { chain.number_of(file) == number }
  }

  claim chain.keeps_chain_rules(report, files, expired)

  prove files.count(file => is_stray(file, files, expired)) == 0
}
