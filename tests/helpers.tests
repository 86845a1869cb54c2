// Builds logs on the fake disk, through the package's public names alone.

import grants
import logchain { Report, Writer }

pub fn name_of(number: Int) -> Text { "{number.zero_pad(8)}.log" }

// A log's files, oldest first. Each has two entries that mention the topic.
pub fn log_files(count: Int, topic: Str = "door") -> List<List<u8>> {
  var writer = Writer.new(), files = List<List<u8>>()
  for _ in 0..count {
    var file = writer.header_entry()
    file.extend(writer.next_entry("{topic} opened"))
    file.extend(writer.next_entry("{topic} closed"))
    files.push(file)
    writer.rotate()
  }

  files
}

pub fn check_disk() -> Report { logchain.check(grants.fake_folder().readable) }

pub fn chained(report: Report) -> List<Int> { report.chain.map(link => Int(link.number)) }
