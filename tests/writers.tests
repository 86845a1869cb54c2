// Stand-ins for the programs that write a log.

import grants
import logchain { FileNumber, Writer }
import system { FakeDisk }
import tasks
import ./helpers { check_disk, file_from }

with Fs, Disk, FileInfo, FileControl = FakeDisk.new()

// Each spans several of the disk's sectors.
pub const long_entries = List.filled(2, "door opened ".repeat(100))

// How a caller starts a file. None of these ways may get a log accused.
pub type Start =
  // A caller that follows README.md, as the demo and examples/write_log.stet do.
  | in_place
  // One that was written before README.md forbade `save`. Its hidden file can make a log
  // unverified.
  | by_save
  // One that makes an empty file, and appends the header like any entry, with no sync of its own.
  // A power cut can then tear the header, or lose it and leave later entries.
  | by_append

pub fn start_file(writer: Writer, start: Start) {
  logs = grants.fake_folder()
  match start {
    :in_place => logs.with_open(writer.file_name(), file => {
      file.resize(0)
      file.write_at(0, writer.header_entry())
      file.sync()
    })
    :by_save => logs.save(writer.file_name(), writer.header_entry())
    :by_append => {
      logs.save(writer.file_name(), [])
      logs.append(writer.file_name(), writer.header_entry())
    }
  }
}

// Carries on with three files, and syncs each before it starts the next.
pub fn write_log(start: Start, expired: FileNumber? = none) {
  logs = grants.fake_folder()
  report = check_disk(expired)

  // The last file is the first in the chain, or if it's malformed, the first that's unparsed, since
  // both lists run newest first.
  if report.chain.first() is some(newest) { sync(logs, newest.name) }
  if report.unparsed.first() is some(last) and last.reason is :malformed_entry(_) {
    sync(logs, last.name)
  }

  var writer = Writer.resume(report)
  for _ in 0..3 {
    start_file(writer, start)
    for text in long_entries {
      logs.append(writer.file_name(), writer.next_entry(text))
      _ = tasks.sleep(1ms)
    }

    sync(logs, writer.file_name())
    writer.rotate()
  }
}

pub fn sync(logs: grants.Writable, name: Str) { logs.with_open(name, file => file.sync()) }

// Each run writes one file, of which the power cut keeps `size` bytes and loses some sectors.
pub data Run { size: u16, is_lost: [Bool; 6] }

// Puts what the cut left straight on the disk, so this stands for a caller of any kind.
pub fn write_until_cut(run: Run, expired: FileNumber? = none) {
  var writer = Writer.resume(check_disk(expired)), file = file_from(edit writer, long_entries)
  for sector, is_lost in run.is_lost {
    if is_lost {
      file[sector * 512..min(sector * 512 + 512, file.size)].fill(0)
    }
  }

  file.truncate(run.size)
  Fs.files[writer.file_name()] = file
}
