// Finds where a log ends, and keeps what lies beyond that out of its chain.

must only panic explicitly

import ./chain { File }
import ./report { Report, Unparsed }

// The claims are written in terms of these definitions.

// The strays come first among the unparsed files, and the rest is a report on the other files.
pub spec fn is_report_on(report: Report, files: [File]) -> Bool {
  count = files.count(file => is_stray(file, files))
  count <= report.unparsed.size
    and lists_strays(report.unparsed[..count], files)
    and chain.is_report_on(
      Report { ..report, unparsed: report.unparsed[count..] },
      files.filter(file => not is_stray(file, files)),
    )
    and chain.lists_each_once(report, files)
    and report.has_no_problems() == chain.is_untouched(files)
}

spec fn lists_strays(listed: [Unparsed], files: [File]) -> Bool {
  every file in files {
    if is_stray(file, files) { listed.has(Unparsed { name: file.name, reason: :stray }) }
  }
}

// Whether some number below this file's has no file, and is above every file that has a header.
pub spec fn is_stray(file: File, files: [File]) -> Bool {
  any gap in 1..chain.number_of(file) { is_past_end(gap, files) }
}

spec fn is_past_end(gap: Int, files: [File]) -> Bool {
  every file in files {
    chain.number_of(file) != gap and (chain.number_of(file) < gap or not has_header(file))
  }
}

spec fn has_header(file: File) -> Bool {
  file.contents is :scanned(_, scan) and scan.header is not none
}
