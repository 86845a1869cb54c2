// Power cuts while a log is being written.

import grants
import logchain { Unparsed, Writer }
import system { FakeDisk }
import ./helpers { chained, check_disk, header_size, log_files, name_of }
import ./writers { Run, Start, long_entries, start_file, write_log, write_until_cut }

with Fs, Disk, FileInfo, FileControl = FakeDisk.new()

test "a power cut at any point of the writing is never reported as tampering" (seed: u8) {
  start = each(Start.all)
  Fs.power_loss_after = each(0..30)
  write_log(start) catch _ {}
  Disk.restart(seed)
  Fs.power_loss_after = -1
  expect check_disk().verdict() is not :tampered

  // The program starts again, and adds three more files.
  write_log(start)
  report = check_disk()
  expect report.verdict() is not :tampered and report.chain.size >= 3
}

test "a log is never accused, however many power cuts the writer carries on after" (
  runs: List<Run>,
) {
  for run in runs.first_items(5) {
    write_until_cut(run)
    expect check_disk().verdict() is not :tampered
  }
}

// Where it starts, how many bytes go, and what takes their place.
data Splice { at: u16, size: u16, added: List<u8> }

test "whatever a power cut left of a file, any change shows once the next header is written" (
  runs: List<Run>,
  splice: Splice,
) {
  for run in runs.first_items(5) { write_until_cut(run) }
  writer = Writer.resume(check_disk())
  Fs.files[writer.file_name()] = writer.header_entry()

  for number in 1..Fs.files.size {
    // A file that lost its header vouches for nothing.
    _ = logchain.decode_header(Fs.files[name_of(number + 1)]) catch _ { continue }
    original = copy Fs.files[name_of(number)]
    start = Int(splice.at) % (original.size + 1)
    end = min(start + splice.size, original.size)
    changed = concat([original[..start], splice.added, original[end..]])
    Fs.files[name_of(number)] = changed
    report = check_disk()
    expect report.replaced.any(file => file.name == name_of(number)) == (changed != original)
    expect (report.verdict() == :tampered) == (changed != original)
    Fs.files[name_of(number)] = original
  }
}

// A file whose entries take up bytes 85 to 1326 and 1326 to 2567, with one sector lost.
fn put_file_without_sector(start: Size) {
  var file = log_files(1, long_entries)[0]
  file[start..start + 512].fill(0)
  Fs.files[name_of(1)] = file
}

test "a final entry whose middle never reached the disk is torn" {
  put_file_without_sector(each(1536, 2048))
  report = check_disk()
  expect report.verdict() == :torn and report.chain[0].torn_at == 1326
}

test "a lost sector with more after it is unparsed, and the log can carry on" {
  put_file_without_sector(512)
  writer = Writer.resume(check_disk())
  Fs.files[writer.file_name()] = writer.header_entry()
  report = check_disk()
  expect report.verdict() == :unverified and chained(report) == [2]
  expect report.unparsed == [Unparsed { name: name_of(1), reason: :malformed_entry(header_size) }]
}

test "a power cut never gets entries accused, whatever their sizes and bytes" (
  sizes: List<u16>,
  fill: u8,
  seed: u16,
) {
  logs = grants.fake_folder()
  for round in 0..3 {
    var writer = Writer.resume(check_disk())
    start_file(writer, :by_save)
    for size in sizes.first_items(4) {
      logs.append(writer.file_name(), writer.next_entry(List.filled(Int(size) % 3000, fill)))
    }

    Disk.restart(Int(seed) + round)
    expect check_disk().verdict() is not :tampered
  }
}
