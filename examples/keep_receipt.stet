// README.md's routine for receipts, kept as a program so that tests can run it.
import grants
import io
import logchain { Receipt }

fn main() {
  // Check against the kept receipts. To start, make an empty file for them.
  text = io.read_text("safe/receipts")
  kept = text.lines().map(line => Receipt.parse(line))
  report = logchain.check_against(grants.readable("logs"), kept)
  for each in report.receipts {
    Console.print("{each.receipt.file_name()}: {each.status.name}")
  }

  Console.print(report.verdict().name)

  // Sync what the new one covers. A tampered log gets none.
  receipt = report.receipt()
  io.sync("logs/{receipt.file_name()}")
  io.sync("logs")

  // Only now keep it. Another run may have kept one meanwhile, so add to what's there by now.
  io.update("safe/receipts", f: contents => {
    var lines = copy (contents else [])
    if not lines.is_empty() and not lines.ends_with("\n") { lines.push('\n') }
    lines.extend("{receipt}\n")
    lines
  })
}
