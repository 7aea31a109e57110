// Cuts time into intervals, and says how many people a segment may take in each. Interval n begins
// at minute n * length of the timeline that all days share.
import ./clock { midnight }
import ./pilgrimage { Amount, IntervalMinutes, Restriction, Segment }

// Whether any of the time from `from` until just before `until` is in an interval.
pub spec fn overlaps(from: Int, until: Int, interval: Int, length: Int) -> Bool {
  opaque
  from < (interval + 1) * length and interval * length < until
}

// The first and last intervals that have any of the time from `from` until just before `until`.
pub fn intervals_between(from: Int, until: Int, length: IntervalMinutes) -> (Int, Int) {
  claim every interval: Int {
    (result.0 <= interval <= result.1) == overlaps(from, until, interval, length)
  }

  (from.floor_div(length), (until - 1).floor_div(length))
}

spec fn applies(restriction: Restriction, interval: Int, length: Int) -> Bool {
  day = midnight(restriction.day)
  overlaps(day + restriction.from.minutes, day + restriction.until.minutes, interval, length)
}

// Whether a headcount keeps to every limit that was supplied for any part of an interval.
pub spec fn is_allowed(headcount: Int, segment: Segment, interval: Int, length: Int) -> Bool {
  headcount <= segment.limit and every restriction in segment.restrictions {
    if applies(restriction, interval, length) { headcount <= restriction.limit }
  }
}

pub fn limit_in(segment: Segment, interval: Int, length: IntervalMinutes) -> Amount {
  claim is_allowed(result, segment, interval, length)
  claim not is_allowed(result + 1, segment, interval, length)

  var limit = segment.limit
  for restriction in segment.restrictions {
    day = midnight(restriction.day)
    (first, last) =
      intervals_between(day + restriction.from.minutes, day + restriction.until.minutes, length)
    if first <= interval <= last { limit = min(limit, restriction.limit) }
  }

  limit
}
