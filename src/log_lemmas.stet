// Why the rules for scanned files give those for a log's bytes.

part of log

// Whether `files` has a scan of each of the log's files, under its name, and nothing else.
pub spec fn are_scans_of(files: [File], log: [List<u8>]) -> Bool {
  files.all_distinct(chain.number_of)
    and (every file in files { is_scan_in(file, log) })
    and every number in 1..=log.size {
      any file in files { chain.number_of(file) == number }
    }
}

spec fn is_scan_in(file: File, log: [List<u8>]) -> Bool {
  :scanned(number, found) = file.contents else return false
  number <= log.size
    and names.is_name_of(file.name, number)
    and log[number - 1].size < scan.max_hashed_size
    and scan.is_scan_of(found, log[number - 1])
}

pub proof fn clean_report_means_log(report: Report, files: [File], log: [List<u8>]) {
  require are_scans_of(files, log), chain.is_report_on(report, files)

  claim is_report_on(report, log)

  if is_log(log) { log_is_untouched(files, log) }
  if chain.is_untouched(files) { untouched_is_log(files, log) }
}

proof fn log_is_untouched(files: [File], log: [List<u8>]) {
  require are_scans_of(files, log), is_log(log)

  claim chain.is_untouched(files)
}

proof fn untouched_is_log(files: [File], log: [List<u8>]) {
  require are_scans_of(files, log), chain.is_untouched(files)

  claim is_log(log)

  prove every at in 0..log.size { fits_in(log, at) } by {
    file = file_numbered(files, log, at + 1)
    if at > 0 { prove chain.agree(file, file_numbered(files, log, at)) }
    if at + 1 < log.size { prove chain.agree(file_numbered(files, log, at + 2), file) }
  }
}

spec fn file_numbered(files: [File], log: [List<u8>], number: Int) -> File {
  require are_scans_of(files, log), 1 <= number <= log.size

  claim files.has(result) and chain.number_of(result) == number and is_scan_in(result, log)

  files[files.find_where(file => chain.number_of(file) == number) else 0]
}
