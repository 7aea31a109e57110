// Cuts time into intervals, and says how many people a segment may take in each. Interval n begins
// at minute n * length of the timeline that all days share.
import ./clock { midnight }
import ./pilgrimage { Amount, IntervalMinutes, Restriction, Segment }

// Whether any of the time from `from` until just before `until` is in an interval.
pub spec fn overlaps(from: Int, until: Int, interval: Int, length: Int) -> Bool {
  opaque
  from < (interval + 1) * length and interval * length < until
}

// The first and last intervals that have any of the time from `from` until just before `until`.
pub fn intervals_between(from: Int, until: Int, length: IntervalMinutes) -> (Int, Int) {
  claim every interval: Int {
    (result.0 <= interval <= result.1) == overlaps(from, until, interval, length)
  }

  (from.floor_div(length), (until - 1).floor_div(length))
}

// The minutes of one interval. To test many times against that one, this is quicker than
// `intervals_between`, which would have to divide each of them.
pub type Span { from: Int, until: Int }

pub fn Span.of(interval: Int, length: IntervalMinutes) -> Span {
  claim every from: Int {
    every until: Int {
      result.meets(from, until) == overlaps(from, until, interval, length)
    }
  }

  Span { from: interval * length, until: (interval + 1) * length }
}

// Whether it has any of the time from `from` until just before `until`.
pub fn Span.meets(self, from: Int, until: Int) -> Bool { from < @until and @from < until }

spec fn applies(restriction: Restriction, interval: Int, length: Int) -> Bool {
  day = midnight(restriction.day)
  overlaps(day + restriction.from.minutes, day + restriction.until.minutes, interval, length)
}

// Whether a headcount keeps to every limit that was supplied for any part of an interval.
pub spec fn is_allowed(headcount: Int, segment: Segment, interval: Int, length: Int) -> Bool {
  headcount <= segment.limit and every restriction in segment.restrictions {
    if applies(restriction, interval, length) { headcount <= restriction.limit }
  }
}

// A restriction, with the first and last intervals that it applies to.
data Cap { first: Int, last: Int, limit: Amount }

spec fn is_cap_for(cap: Cap, restriction: Restriction, length: Int) -> Bool {
  cap.limit == restriction.limit and every interval: Int {
    (cap.first <= interval <= cap.last) == applies(restriction, interval, length)
  }
}

fn Cap.of(restriction: Restriction, length: IntervalMinutes) -> Cap {
  claim is_cap_for(result, restriction, length)

  day = midnight(restriction.day)
  (first, last) =
    intervals_between(day + restriction.from.minutes, day + restriction.until.minutes, length)
  Cap { first, last, limit: restriction.limit }
}

// Any size gives the same answers. Smaller blocks are quicker to search, and take more memory.
const intervals_per_block = 32

fn block_of(interval: Int) -> Int { interval.floor_div(intervals_per_block) }

// One segment's limits. They're looked up for every minute that every party tries, so each
// restriction is filed under the blocks of intervals that it touches, and the rest aren't read.
pub type Limits { usual: Amount, caps_by_block: Map<Int, List<Cap>> }

spec fn keeps_under(headcount: Int, caps: [Cap], interval: Int) -> Bool {
  every cap in caps {
    if cap.first <= interval <= cap.last { headcount <= cap.limit }
  }
}

spec fn Limits.allow(self, headcount: Int, interval: Int) -> Bool {
  headcount <= @usual
    and keeps_under(headcount, @caps_by_block.get(block_of(interval)) else [], interval)
}

// They allow just the headcounts that the segment's limit and restrictions do.
pub spec fn Limits.are_of(self, segment: Segment, length: Int) -> Bool {
  every interval: Int {
    every headcount: Int {
      @allow(headcount, interval) == is_allowed(headcount, segment, interval, length)
    }
  }
}

pub fn Limits.new(segment: Segment, length: IntervalMinutes) -> Limits {
  claim result.are_of(segment, length)

  var caps_by_block = Map<Int, List<Cap>>()
  for at, restriction in segment.restrictions {
    invariant every interval: Int {
      every headcount: Int {
        keeps_under(headcount, caps_by_block.get(block_of(interval)) else [], interval)
          == every done in segment.restrictions[..at] {
            if applies(done, interval, length) { headcount <= done.limit }
          }
      }
    }

    cap = Cap.of(restriction, length)
    spec before = caps_by_block
    for block in block_of(cap.first)..block_of(cap.last) + 1 {
      invariant every other: Int {
        (caps_by_block.get(other) else [])
          == (before.get(other) else [])
            + if block_of(cap.first) <= other < block { [cap] } else { [] }
      }

      caps_by_block.get_or_insert(block, []).push(cap)
    }
  }

  Limits { usual: segment.limit, caps_by_block }
}

pub fn Limits.at(self, interval: Int) -> Amount {
  claim @allow(result, interval) and not @allow(result + 1, interval)

  var limit = @usual
  for cap in @caps_by_block.get(block_of(interval)) else [] {
    if cap.first <= interval <= cap.last { limit = min(limit, cap.limit) }
  }

  limit
}
