// Finds the numbers that have no file, as runs, since one file's name may be a huge number.

must only panic explicitly

import ./header { FileNumber }
import ./report { Gap }

// Returns the runs of absent numbers below the highest one that's present, or up to `reach` if
// that's higher. They leave out the numbers up to `expired`. The highest run comes first.
pub fn below(present: [FileNumber], reach: Int = 0, expired: Int = 0) -> List<Gap> {
  require expired >= 0

  claim every number: Int {
    is_in_gap(result, number)
      == (number > expired
        and not present.has(number)
        and (number <= reach or present.any(other => other > number)))
  }

  claim every gap in result { expired < gap.first <= gap.last }

  sorted = present.sorted()
  var gaps = List<Gap>(), previous = expired
  for at, number in sorted {
    invariant previous == if at == 0 { expired } else { max(expired, sorted[at - 1]) }
    invariant every other: Int {
      is_in_gap(gaps, other) == (expired < other < previous and not sorted[..at].has(other))
    }

    if previous < number - 1 { gaps.push(Gap { first: previous + 1, last: number - 1 }) }
    previous = max(previous, number)
  }

  if previous < reach { gaps.push(Gap { first: previous + 1, last: reach }) }
  gaps.reversed()
}

pub spec fn is_in_gap(gaps: [Gap], number: Int) -> Bool {
  any gap in gaps { gap.first <= number <= gap.last }
}
