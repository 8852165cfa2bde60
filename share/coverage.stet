// How long a missed check-in could go unnoticed. The server works this out for the board, and the
// page uses it to preview a change.

// A stretch of time. It includes its start but not its end, when the friend has just left.
pub data Span { start: Moment, end: Moment }

pub fn Span.includes(self, moment: Moment) -> Bool {
  claim result == (@start <= moment and moment < @end)

  @start <= moment < @end
}

pub fn Span.is_within(self, other: Span) -> Bool {
  claim if result {
    every moment: Moment { not @includes(moment) or other.includes(moment) }
  }

  other.start <= @start and @end <= other.end
}

pub fn is_watched(moment: Moment, watches: [Span]) -> Bool {
  watches.any(watch => watch.includes(moment))
}

// The first moment, from the deadline on, at which anyone is on watch.
pub fn first_watched(deadline: Moment, watches: [Span]) -> Moment? {
  claim if result is some(first) { first >= deadline and is_watched(first, watches) }
  claim every moment: Moment {
    if moment >= deadline and is_watched(moment, watches) {
      result is some(first) and first <= moment
    }
  }

  var earliest: Moment? = none
  for watch in watches {
    from = max(deadline, watch.start)
    if from < watch.end { earliest = min(from, earliest else from) }
  }

  earliest
}

// This is none if nobody is ever on watch again, so that the gap has no end.
pub fn unnoticed_gap(deadline: Moment, watches: [Span]) -> Duration? {
  claim result == first_watched(deadline, watches).map(first => first - deadline)

  // The traveler is never told that someone will be looking when nobody has agreed to.
  claim (result == some(0s)) == is_watched(deadline, watches)
  claim if result is some(gap) { gap >= 0s and is_watched(deadline + gap, watches) }

  first = try first_watched(deadline, watches)
  first - deadline
}

// Whether someone who is missing from `since` on would go unnoticed for longer with only `others`.
pub fn relies_on(since: Moment, watches: [Span], others: [Span]) -> Bool {
  claim result == any moment: Moment {
    moment >= since and is_watched(moment, watches) and every sooner: Moment {
      if since <= sooner <= moment { not is_watched(sooner, others) }
    }
  }

  from = first_watched(since, watches) else return false
  not (first_watched(since, others) is some(first) and first <= from)
}

// The first moment, from `since` on, at which none of these watches is on.
pub fn watched_until(since: Moment, watches: [Span]) -> Moment {
  claim result >= since and not is_watched(result, watches)
  claim every moment: Moment {
    if since <= moment < result { is_watched(moment, watches) }
  }

  by_start = watches.sorted_by(it => it.start)
  var end = since
  for done, watch in by_start {
    invariant every i in 0..done { not by_start[i].includes(end) }

    if watch.includes(end) { end = watch.end }
  }

  end
}

// The unbroken stretches of `span` during which any of these watches is on.
pub fn watched_parts(span: Span, watches: [Span]) -> List<Span> {
  claim every moment: Moment {
    is_watched(moment, result) == (span.includes(moment) and is_watched(moment, watches))
  }

  var parts = List<Span>(), end = span.start
  while first_watched(end, watches) is some(start) and start < span.end {
    invariant end >= span.start
    invariant every moment: Moment {
      is_watched(moment, parts)
        == (moment < end and span.includes(moment) and is_watched(moment, watches))
    }

    end = min(watched_until(start, watches), span.end)
    parts.push(Span { start, end })
  }

  parts
}
