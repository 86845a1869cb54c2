// README.md's example of checking a log, kept as a program so that tests can run it.
import error
import grants
import logchain

fn main() -> u8 {
  report = logchain.check(grants.readable("logs"))
  for gap in report.missing { Console.print("files {gap.first} to {gap.last} are missing") }
  for file in report.out_of_order { Console.print("{file.name} is file {file.belongs_at}") }
  for file in report.replaced { Console.print("{file.name}: {file.reason}") }
  for file in report.unparsed {
    Console.print("{error.printable(file.name, 2000)}: {file.reason}")  // It may have any name.
  }

  Console.print("verdict: {report.verdict().name}")
  if report.verdict() is :intact | :torn { 0 } else { 1 }
}
