// Things that have a log file's name, but lie beyond the log's end.

import logchain { Gap, Replaced, Report, Unparsed, Writer }
import system { FakeDisk }
import ./harm { Harm, harm_file }
import ./helpers {
  chained, check_disk, foreign_file, header_size, name_of, put_log, remove, true_file,
}

with Fs, Disk, FileInfo, FileControl = FakeDisk.new()

const dated = 20270107

fn stray(number: Int) -> Unparsed { Unparsed { name: name_of(number), reason: :stray } }

test "a stray makes nothing missing, and stops the writer until it's moved away" {
  put_log(3)
  intact = check_disk()
  number = each(5, dated, Int.max_value())
  name = name_of(number)
  harm_file(number, :copy_in(1))
  harm_file(number, each(:overwrite_with_text, :empty, :swap_for_folder, :deny_reading))
  report = check_disk()
  expect chained(report) == [3, 2, 1] and report.verdict() == :unverified
  expect report == Report { ..intact, unparsed: [stray(number)] }
  expect Writer.resume(report) fails :stray_file

  Fs.files.retain((path, _) => not path.starts_with(name))
  _ = Fs.folders.swap_remove(name)
  expect check_disk().verdict() == :intact
  expect Writer.resume(check_disk()).file_name() == name_of(4)
}

test "a newest file with a torn header is still the newest beside a stray" {
  put_log(3)
  Fs.files[name_of(4)] = []
  harm_file(dated, :overwrite_with_text)
  report = check_disk()
  expect chained(report) == [4, 3, 2, 1] and report.chain[0].torn_at == 0
  expect report.unparsed == [stray(dated)] and report.verdict() == :unverified
  expect Writer.resume(report) fails :stray_file
}

test "where no file has a header, the log is counted from file 1" {
  number = each(2, dated)
  harm_file(number, :overwrite_with_text)
  expect check_disk() == Report { unparsed: [stray(number)] }
  expect check_disk().verdict() == :unverified
  expect Writer.resume(check_disk()) fails :stray_file

  Fs.files = Map.of_pairs([(name_of(1), [])])
  expect chained(check_disk()) == [1] and check_disk().verdict() == :torn
}

test "a stray doesn't hide a removal" {
  put_log(5)
  remove(4)
  harm_file(dated, :overwrite_with_text)
  report = check_disk()
  expect chained(report) == [5, 3, 2, 1] and report.missing == [Gap { first: 4, last: 4 }]
  expect report.unparsed == [stray(dated)] and report.verdict() == :tampered
}

test "a removal just before a newest file with no header is only unverified" {
  put_log(4)
  remove(3)
  Fs.files[name_of(4)].truncate(header_size - 1)
  report = check_disk()
  expect chained(report) == [2, 1] and report.unparsed == [stray(4)]
  expect report.verdict() == :unverified
}

test "any valid header carries the log's end up to its file's name" {
  put_log(3)
  Fs.files[name_of(6)] = foreign_file(1)
  harm_file(7, :overwrite_with_text)
  harm_file(9, :overwrite_with_text)
  report = check_disk()
  expect report.replaced == [Replaced { name: name_of(6), reason: :wrong_number(1) }]
  expect report.missing == [Gap { first: 4, last: 5 }]
  expect report.unparsed == [stray(9), Unparsed { name: name_of(7), reason: :malformed_entry(0) }]
}

// These decide what's under one name, and leave the other names alone.
type Standalone = Harm where leaves_header(it) or leaves_no_header(it) or it is :remove

fn leaves_header(harm: Harm) -> Bool {
  harm is :leave_alone | :append_text | :copy_in(_) | :copy_in_foreign(_)
}

// Something still has the name, but no header can be read from it.
fn leaves_no_header(harm: Harm) -> Bool {
  harm is :empty | :overwrite_with_text | :swap_for_folder | :deny_reading
}

fn put_harmed(number: Int, harm: Harm) {
  Fs.files[name_of(number)] = true_file(number)
  harm_file(number, harm)
}

test "whatever the log holds, strays change nothing else in the report" (
  log: List<Standalone>,
  beyond: List<Standalone>,
) {
  // The log is files 1 to `end`, of which any may be gone that has a header after it.
  var end = 0
  for at, harm in log.first_items(6) {
    if leaves_header(harm) or leaves_no_header(harm) and at == end {
      end = at + 1
      put_harmed(end, harm)
    }
  }

  without = check_disk()
  expect without.unparsed.all(file => file.reason is not :stray)

  var strays = List<Unparsed>()
  for at, harm in beyond.first_items(6) {
    if leaves_no_header(harm) {
      put_harmed(end + 2 + at, harm)
      strays.insert(0, stray(end + 2 + at))
    }
  }

  report = check_disk()
  expect report == Report { ..without, unparsed: strays + without.unparsed }
  if not strays.is_empty() { expect Writer.resume(report) fails :stray_file }
}
