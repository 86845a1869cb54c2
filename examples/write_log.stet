// README.md's example of writing a log, kept as a program so that tests can run it.
import grants
import io
import logchain { Writer }

fn main() {
  // Wait for any other writer, and only then see where the log ends.
  io.make_folders("logs")
  turn = io.lock("logs/")
  report = logchain.check(grants.readable("logs"))

  // The next header vouches for the last file, so a power cut mustn't change that file any more.
  // Both lists run newest first, so it's the first in the chain or, if malformed, the first
  // unparsed.
  if report.chain.first() is some(last) { io.sync("logs/{last.name}") }
  if report.unparsed.first() is some(last) and last.reason is :malformed_entry(_) {
    io.sync("logs/{last.name}")
  }

  io.sync("logs")

  // Write two files. Each header is written in place, and synced before any entry.
  logs = grants.writable("logs")
  var writer = Writer.resume(report)
  for text in ["door opened", "door closed"] {
    logs.with_open(writer.file_name(), file => {
      file.resize(0)  // A crash may have left a torn header here.
      file.write_at(0, writer.header_entry())
      file.sync()
    })

    logs.append(writer.file_name(), writer.next_entry(text))
    io.sync("logs/{writer.file_name()}")
    writer.rotate()
  }

  // End the turn, and check the log.
  _ = take turn
  checked = logchain.check(grants.readable("logs"))

  // The first run prints "intact, with 2 files".
  Console.print("{checked.verdict().name}, with {checked.chain.size} files")
  for file in checked.replaced { Console.print("{file.name}: {file.reason}") }
}
