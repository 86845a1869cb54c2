// Stand-ins for the programs that write a log.

import grants
import logchain { FileNumber, Writer }
import system { FakeDisk }
import tasks
import ./helpers { check_disk, file_from }

with Fs, Disk, FileInfo, FileControl = FakeDisk.new()

// Each spans several of the disk's sectors.
pub const long_entries = List.filled(2, "door opened ".repeat(100))

// Writes three files, and syncs each as README.md says to.
pub fn write_log(expired: FileNumber? = none) {
  logs = grants.fake_folder()
  report = check_disk(expired)
  if report.chain.first() is some(newest) { sync(logs, newest.name) }
  if report.unparsed.first() is some(last) and last.reason is :malformed_entry(_) {
    sync(logs, last.name)
  }

  var writer = Writer.resume(report)
  for _ in 0..3 {
    logs.save(writer.file_name(), writer.header_entry())
    for text in long_entries {
      logs.append(writer.file_name(), writer.next_entry(text))
      _ = tasks.sleep(1ms)
    }

    sync(logs, writer.file_name())
    writer.rotate()
  }
}

pub fn sync(logs: grants.Writable, name: Str) { logs.with_open(name, file => file.sync()) }

// Each run writes one file, of which the power cut keeps `size` bytes and loses some sectors.
pub data Run { size: u16, is_lost: [Bool; 6] }

pub fn write_until_cut(run: Run, expired: FileNumber? = none) {
  var writer = Writer.resume(check_disk(expired)), file = file_from(edit writer, long_entries)
  for sector, is_lost in run.is_lost {
    if is_lost {
      file[sector * 512..min(sector * 512 + 512, file.size)].fill(0)
    }
  }

  file.truncate(run.size)
  Fs.files[writer.file_name()] = file
}
