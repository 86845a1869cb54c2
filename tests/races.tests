// Checks that run while the log is being written, or while its files expire.

import grants
import logchain { Receipt }
import system { FakeDisk }
import tasks
import ./helpers { chained, check_against, check_disk, name_of, statuses }
import ./writers { Start, write_log }

with Fs, Disk, FileInfo, FileControl = FakeDisk.new()

test "checks that run during the writing never report tampering" {
  start = each(Start.all)
  simulate(only: [], () => {
    _ = tasks.map([0, 1, 2], task => {
      if task == 0 { write_log(start) }
      for _ in 0..4 {
        expect check_disk().verdict() is not :tampered
        _ = tasks.sleep(1ms)
      }
    })
  })

  expect chained(check_disk()) == [3, 2, 1]
}

test "receipts that are taken during the writing are matched by each later check" {
  start = each(Start.all)
  simulate(only: [], () => {
    _ = tasks.map([0, 1, 2], task => {
      if task == 0 { write_log(start) }
      var kept = List<Receipt>()
      for _ in 0..4 {
        report = check_against(kept)
        expect statuses(report).all(status => status == :matched) and report.verdict() != :tampered
        if report.new_receipt is some(receipt) { kept.push(receipt) }
        _ = tasks.sleep(1ms)
      }
    })
  })
}

test "checks that run while files expire and others are written never report tampering" {
  start = each(Start.all)
  write_log(start)
  kept = [check_disk().receipt()]
  write_log(start)
  simulate(only: [], () => {
    _ = tasks.map([0, 1, 2, 3], task => {
      if task == 0 { write_log(start, expired: 4) }
      for number in 1..=4 {
        if task == 1 { grants.fake_folder().remove(name_of(number)) }
        expect check_against(kept, expired: 4).verdict() is not :tampered
        _ = tasks.sleep(1ms)
      }
    })
  })

  report = check_against(kept, expired: 4)
  expect chained(report) == [9, 8, 7, 6, 5] and statuses(report) == [:expired]
}
