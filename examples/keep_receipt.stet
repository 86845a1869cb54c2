// README.md's routine for receipts, kept as a program so that tests can run it.
import grants
import io
import logchain { Receipt }

fn main() {
  // Check against the kept receipts. To start, make an empty file for them.
  text = io.read_text("safe/receipts")
  kept = text.lines().map(line => Receipt.parse(line))
  report = logchain.check_against(grants.readable("logs"), kept)
  for each in report.receipts {
    Console.print("{each.receipt.file_name()}: {each.status.name}")
  }

  Console.print(report.verdict().name)

  // Sync what the new one covers. A tampered log gets none.
  receipt = report.receipt()
  io.sync("logs/{receipt.file_name()}")
  io.sync("logs")

  // Only now keep it.
  kept_now = kept + [receipt]
  io.save("safe/receipts", kept_now.map(each => "{each}\n").join(""))
}
