// A whole log, as the bytes of its files from the oldest on. This file is only for claims.

part log_lemmas

import ./chain { File }
import ./entry { no_hash }
import ./header
import ./names
import ./report { Link, Report }
import ./scan

// Whether these are files that a writer leaves, however often it crashes. Each is whole or torn,
// and its header has its number and the head of the one before. Only the newest may lack a header.
pub spec fn is_log(log: [List<u8>]) -> Bool {
  every at in 0..log.size { fits_in(log, at) }
}

spec fn fits_in(log: [List<u8>], at: Int) -> Bool {
  file = log.get(at) else return false
  scan.ends_soundly(file)
    and if header.starts_with_header(file) {
      header.number_of(file) == at + 1 and header.previous_of(file) == head_before(log, at)
    } else {
      at == log.size - 1 and scan.sound_size_of(file) == 0
    }
}

pub spec fn head_before(log: [List<u8>], at: Int) -> [u8] {
  if 0 < at <= log.size { scan.head_of(log[at - 1]) } else { no_hash[..] }
}

// What a report has to say about a folder that holds just these files, which may be any bytes.
pub spec fn is_report_on(report: Report, log: [List<u8>]) -> Bool {
  report.has_no_problems() == is_log(log)
    and (not is_log(log) or every at, file in log { is_chained(report, at + 1, file) })
}

// Whether the chain has this file under this number, with its true head and any tear.
pub spec fn is_chained(report: Report, number: Int, file: [u8]) -> Bool {
  any link in report.chain { is_link_of(link, number, file) }
}

spec fn is_link_of(link: Link, number: Int, file: [u8]) -> Bool {
  has_header = header.starts_with_header(file)
  link.number == number
    and names.is_name_of(link.name, number)
    and link.head[..] == scan.head_of(file)
    and (link.previous is not none) == has_header
    and if has_header and scan.ending_of(file) is :clean {
      link.torn_at is none
    } else {
      link.torn_at is some(at) and at == scan.sound_size_of(file)
    }
}
