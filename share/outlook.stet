// How well the check-ins that are still to come are watched.
import time

pub data Outlook {
  upcoming: Int,
  watched: Int,
  longest_gap: time.Milliseconds?,  // none if some gap has no end
}

pub fn outlook_of(gaps: [Duration?]) -> Outlook {
  claim result.upcoming == gaps.size and result.watched == gaps.count(gap => gap == 0s)
  claim result.longest_gap == 0s or gaps.has(result.longest_gap)

  // The summary never makes a trip look safer than its worst check-in.
  claim (result.longest_gap is none) == gaps.has(none)
  claim if result.longest_gap is some(longest) {
    every gap in gaps { gap is some(length) and length <= longest }
  }

  var longest_gap: Duration? = 0s
  for gap in gaps {
    longest_gap = if longest_gap is some(so_far) and gap is some(length) {
      max(so_far, length)
    } else {
      none
    }
  }

  Outlook { upcoming: gaps.size, watched: gaps.count(gap => gap == 0s), longest_gap }
}
