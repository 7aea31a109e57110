// What the stewards supply. Things refer to each other by name.
import json { Json }
import time
import ./clock { ClockTime, minutes_per_day }

pub type Name = Text where not it.is_empty(), "can't be empty"

// These have 32 bits, so that their sums can't overflow.
pub type Amount = Int where 0 <= it <= 4_294_967_295
pub type PositiveAmount = Int where 1 <= it <= 4_294_967_295

// Every day begins a new interval at midnight.
pub type IntervalMinutes = Int
  where 1 <= it <= minutes_per_day and minutes_per_day % it == 0, "must divide a day evenly"

// A round time is a multiple of this many minutes after midnight, so every hour has the same ones.
pub type RoundMinutes = Int where 1 <= it <= 60 and 60 % it == 0, "must divide an hour evenly"

pub spec fn is_round(departure: ClockTime, round_to: RoundMinutes) -> Bool {
  departure.minutes % round_to == 0
}

pub data Pilgrimage {
  interval_minutes: IntervalMinutes,
  round_to_minutes: RoundMinutes = 1,
  camps: List<Name>,
  segments: List<Segment>,
  routes: List<Route>,  // If several would do, the one that's listed first is used.
  groups: List<Group>,
  requests: List<Request>,
}

pub Pilgrimage is Json

// A stretch of walkway. Both directions share its limit.
pub data Segment {
  name: Name,
  meters: PositiveAmount,
  limit: Amount,  // The most people who may use it in one interval.
  step_free: Bool = false,
  restrictions: List<Restriction> = [],
}

// A lower limit, from `from` until just before `until`. A limit of 0 closes the segment.
pub data Restriction { day: time.Date, from: ClockTime, until: ClockTime, limit: Amount }
  where from.minutes < until.minutes, "must end after it begins"

pub type SegmentNames = List<Name> where not it.is_empty(), "can't be empty"

pub data Route {
  name: Name,
  camp: Name,
  destination: Name,
  out: SegmentNames,
  back: SegmentNames? = none,  // If it's none, the way back is the way out in reverse.
}

pub fn Route.way_back(self) -> List<Name> { @back else @out.reversed() }

pub data Group {
  name: Name,
  camp: Name,
  people: PositiveAmount,
  meters_per_minute: PositiveAmount,
  column_meters: Amount = 0,  // How far its tail walks behind its head.
  needs_step_free: Bool = false,
  party: Name? = none,  // Groups that name the same party are companions.

  // The inconvenience from days before these requests, as an earlier timetable reported it.
  earlier_missed_trips: Amount = 0,
  earlier_minutes_moved: Amount = 0,
}

// The times at which a group can leave its camp, including both ends.
pub data Window { from: ClockTime, to: ClockTime }
  where from.minutes <= to.minutes, "can't end before it begins (write 25:00 for 01:00 next day)"

// One group's wish for one trip, out and back.
pub data Request {
  group: Name,
  day: time.Date,
  destination: Name,
  preferred: ClockTime,
  windows: List<Window>,
  stay_minutes: Amount,
}

// What a request is known by, from one draft to the next.
pub data Wish { day: time.Date, group: Name, destination: Name, preferred: ClockTime }

pub fn Request.wish(self) -> Wish {
  Wish { day: @day, group: @group, destination: @destination, preferred: @preferred }
}

pub fn Request.accepts(self, departure: Int) -> Bool {
  @windows.any(window => window.from.minutes <= departure <= window.to.minutes)
}

pub fn Request.minutes_moved(self, departure: ClockTime) -> Size {
  (departure.minutes - @preferred.minutes).abs()
}

// It's nearer to the preferred time than the other is, or as near and no later.
spec fn is_as_good(departure: ClockTime, other: ClockTime, preferred: ClockTime) -> Bool {
  moved = (departure.minutes - preferred.minutes).abs()
  other_moved = (other.minutes - preferred.minutes).abs()
  moved < other_moved or (moved == other_moved and departure.minutes <= other.minutes)
}

// Of the round times in a window, the nearest to a preferred time, or the earlier of two.
fn Window.nearest_round_time(self, preferred: ClockTime, round_to: RoundMinutes) -> ClockTime? {
  claim if result is some(found) {
    is_round(found, round_to) and @from.minutes <= found.minutes <= @to.minutes
  }

  claim every other: ClockTime {
    if is_round(other, round_to) and @from.minutes <= other.minutes <= @to.minutes {
      result is some(found) and is_as_good(found, other, preferred)
    }
  }

  (first, last) = (@from.minutes.round_up(round_to), @to.minutes - @to.minutes % round_to)
  if first > last { return none }
  nearest = (preferred.minutes - round_to / 2).round_up(round_to)
  ClockTime { minutes: nearest.clamp(first, last) }
}

// Of the round times that it accepts, the nearest to its preferred one, or the earlier of two.
internal fn Request.nearest_round_time(self, round_to: RoundMinutes) -> ClockTime? {
  claim if result is some(found) { is_round(found, round_to) and @accepts(found.minutes) }
  claim every other: ClockTime {
    if is_round(other, round_to) and @accepts(other.minutes) {
      result is some(found) and is_as_good(found, other, @preferred)
    }
  }

  times = @windows.filter_map(window => window.nearest_round_time(@preferred, round_to))
  times.min_by(departure => (@minutes_moved(departure), departure.minutes))
}

// An unknown field is refused, since a misspelled `needs_step_free` would send a group up stairs.
pub fn Pilgrimage.from_json(source: [u8]) -> Pilgrimage fails json.Error {
  json.decode_strict<Pilgrimage>(source)
}
