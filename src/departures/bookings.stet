// The trips that have been granted, and the room that they leave on each segment. Every trip of a
// timetable is booked here, so this is where its safety rules are stated.
import ./clock { ClockTime, midnight }
import ./course { Course, Pass }
import ./limits { Limits, Span, intervals_between, is_allowed, overlaps }
import ./party { Party }
import ./pilgrimage { IntervalMinutes, Name, Segment }

// The whole party leaves at once, on the party's day, and follows one course.
pub data Trip { party: Party, course: Course, departure: ClockTime }

// When its tail arrives, its head starts back, and its tail is in camp again.
internal fn Trip.times(self) -> (ClockTime, ClockTime, ClockTime) {
  start = @departure.minutes
  (
    ClockTime { minutes: start + @course.arrive },
    ClockTime { minutes: start + @course.start_back },
    ClockTime { minutes: start + @course.finish },
  )
}

// One segment, in one interval.
pub data Slot { segment: Size, interval: Int }

// Whether a course that begins at the minute `start` uses a slot, on its way out or back.
pub spec fn passes_through(passes: [Pass], start: Int, slot: Slot, length: Int) -> Bool {
  any pass in passes {
    pass.segment == slot.segment
      and overlaps(start + pass.enter, start + pass.leave, slot.interval, length)
  }
}

pub spec fn start_of(trip: Trip) -> Int {
  midnight(trip.party.members[0].request.day) + trip.departure.minutes
}

pub spec fn is_there(trip: Trip, slot: Slot, length: Int) -> Bool {
  passes_through(trip.course.passes, start_of(trip), slot, length)
}

// Whether any of these trips takes a group through a slot.
pub spec fn is_counted(group: Name, trips: [Trip], slot: Slot, length: Int) -> Bool {
  any trip in trips {
    (any member in trip.party.members { member.group.name == group })
      and is_there(trip, slot, length)
  }
}

// The people of a party who aren't in a slot already, on one of these trips.
pub spec fn people_added(party: Party, trips: [Trip], slot: Slot, length: Int) -> Int {
  party.members.sum(member => {
    if is_counted(member.group.name, trips, slot, length) { 0 } else { member.group.people }
  })
}

// Everyone who's in a slot is counted once, however many times they pass through it.
pub spec fn headcount(trips: [Trip], slot: Slot, length: Int) -> Int {
  last = trips.last() else return 0
  earlier = trips[..trips.size - 1]
  added = if is_there(last, slot, length) {
    people_added(last.party, earlier, slot, length)
  } else {
    0
  }

  headcount(earlier, slot, length) + added
}

// Planned headcounts never exceed a segment's limit in any interval.
pub spec fn keeps_to_limits(trips: [Trip], segments: [Segment], length: Int) -> Bool {
  every slot: Slot {
    if slot.segment < segments.size {
      is_allowed(headcount(trips, slot, length), segments[slot.segment], slot.interval, length)
    }
  }
}

// Everyone leaves in one of their own windows, and those who need it meet no step, out or back.
pub spec fn suits(party: Party, course: Course, departure: Int, segments: [Segment]) -> Bool {
  every member in party.members {
    (any window in member.request.windows { window.from.minutes <= departure <= window.to.minutes })
      and if member.group.needs_step_free {
        every pass in course.passes {
          pass.segment < segments.size and segments[pass.segment].step_free
        }
      }
  }
}

// A group is away from its camp from `from` until just before `until`.
data Absence { from: Int, until: Int, passes: List<Pass> }
  where passes.all(pass => from + pass.leave <= until)

spec fn share_a_group(a: Party, b: Party) -> Bool {
  any one in a.members {
    any other in b.members { one.group.name == other.group.name }
  }
}

// Whether a trip is under way at any time from `from` until just before `until`.
spec fn is_under_way(trip: Trip, from: Int, until: Int) -> Bool {
  start_of(trip) < until and from < start_of(trip) + trip.course.finish
}

// No group is on two trips at once.
pub spec fn has_no_clash(trips: [Trip]) -> Bool {
  every j, later in trips {
    every i in 0..j {
      if share_a_group(trips[i].party, later.party) {
        not is_under_way(trips[i], start_of(later), start_of(later) + later.course.finish)
      }
    }
  }
}

// Whether every rule would still hold with one more trip.
pub spec fn could_add(trip: Trip, trips: [Trip], segments: [Segment], length: Int) -> Bool {
  opaque
  trip.party.absent.is_empty()
    and suits(trip.party, trip.course, trip.departure.minutes, segments)
    and (every pass in trip.course.passes { pass.segment < segments.size })
    and keeps_to_limits(trips + [trip], segments, length)
    and has_no_clash(trips + [trip])
}

pub type Bookings {
  pub readonly segments: List<Segment>,
  pub readonly interval_minutes: IntervalMinutes,
  pub readonly trips: List<Trip> = [],
  limits: List<Limits>,            // One for each segment.
  rooms: Map<Slot, Size> = Map(),  // It has only the slots that a trip uses.
  absences: Map<Name, List<Absence>> = Map(),
}
  claim every trip in @trips {
    trip.party.absent.is_empty()
      and suits(trip.party, trip.course, trip.departure.minutes, @segments)
  }
  claim has_no_clash(@trips)
  claim every trip in @trips {
    every member in trip.party.members { is_noted(@absences, member.group.name, trip) }
  }
  claim every group, noted in @absences {
    every absence in noted {
      any trip in @trips { is_absence_for(trip, group, absence) }
    }
  }
  claim keeps_to_limits(@trips, @segments, @interval_minutes)
  claim @limits.size == @segments.size
    and every i, segment in @segments { @limits[i].are_of(segment, @interval_minutes) }
  claim every slot, _ in @rooms { slot.segment < @segments.size }
  claim every slot: Slot {
    if slot.segment < @limits.size {
      limit = @limits[slot.segment].at(slot.interval)
      (@rooms.get(slot) else limit) == limit - headcount(@trips, slot, @interval_minutes)
    }
  }

spec fn is_noted(absences: Map<Name, List<Absence>>, group: Name, trip: Trip) -> Bool {
  absences.get(group) is some(noted) and any absence in noted { records(absence, trip) }
}

spec fn records(absence: Absence, trip: Trip) -> Bool {
  absence.from == start_of(trip)
    and absence.until == start_of(trip) + trip.course.finish
    and absence.passes == trip.course.passes
}

spec fn is_absence_for(trip: Trip, group: Name, absence: Absence) -> Bool {
  (any member in trip.party.members { member.group.name == group }) and records(absence, trip)
}

pub fn Bookings.new(take segments: List<Segment>, interval_minutes: IntervalMinutes) -> Bookings {
  limits = segments.map(segment => Limits.new(segment, interval_minutes))
  Bookings { segments, interval_minutes, limits }
}

pub fn Bookings.limit(self, slot: Slot) -> Size { @limits[slot.segment].at(slot.interval) }

// How many more people a slot can take.
pub fn Bookings.room(self, slot: Slot) -> Size { @rooms.get(slot) else @limit(slot) }

// The first and last intervals of a pass, on a course that begins at the minute `start`.
pub fn Bookings.intervals(self, pass: Pass, start: Int) -> (Int, Int) {
  intervals_between(start + pass.enter, start + pass.leave, @interval_minutes)
}

// Whether one of a group's trips takes it through a slot.
fn Bookings.counts(self, group: Name, slot: Slot) -> Bool {
  claim result == is_counted(group, @trips, slot, @interval_minutes)

  absences = @absences.get(group) else return false
  span = Span.of(slot.interval, @interval_minutes)
  absences.any(absence => {
    // Few of a group's trips are under way in one interval, so the others' passes aren't read.
    span.meets(absence.from, absence.until) and absence.passes.any(pass => {
      pass.segment == slot.segment
        and span.meets(absence.from + pass.enter, absence.from + pass.leave)
    })
  })
}

// How much of a slot's room a party would take. Its people take none if they're there already.
fn Bookings.room_needed(self, party: Party, slot: Slot) -> Size {
  claim result == people_added(party, @trips, slot, @interval_minutes)

  party.members.sum(member => if @counts(member.group.name, slot) {
    0
  } else {
    member.group.people
  })
}

// Whether a slot has room for a party. Callers ask about many slots, so they add up `people` once.
pub fn Bookings.fits(self, party: Party, people: Size, slot: Slot) -> Bool {
  proved require people == party.members.sum(member => member.group.people)
  claim result == (@room(slot) >= people_added(party, @trips, slot, @interval_minutes))

  // `room_needed` looks at every member's trips, so it's only asked if there isn't room for all.
  room = @room(slot)
  room >= people or room >= @room_needed(party, slot)
}

// Whether a party could be added all along these passes without going over any limit.
pub spec fn Bookings.could_take(self, party: Party, passes: [Pass], start: Int) -> Bool {
  every slot: Slot {
    if passes_through(passes, start, slot, @interval_minutes) {
      slot.segment < @segments.size
        and is_allowed(
          headcount(@trips, slot, @interval_minutes)
            + people_added(party, @trips, slot, @interval_minutes),
          @segments[slot.segment],
          slot.interval,
          @interval_minutes,
        )
    }
  }
}

pub fn Bookings.has_room(self, party: Party, passes: [Pass], start: Int) -> Bool {
  claim result == @could_take(party, passes, start)

  people = party.people()
  for at, pass in passes {
    invariant every slot: Slot {
      if passes_through(passes[..at], start, slot, @interval_minutes) {
        slot.segment < @segments.size
          and @room(slot) >= people_added(party, @trips, slot, @interval_minutes)
      }
    }

    (first, last) = @intervals(pass, start)
    for interval in first..last + 1 {
      invariant every slot: Slot {
        if slot.segment == pass.segment and first <= slot.interval < interval {
          slot.segment < @segments.size
            and @room(slot) >= people_added(party, @trips, slot, @interval_minutes)
        }
      }

      if not @fits(party, people, Slot { segment: pass.segment, interval }) { return false }
    }
  }

  true
}

// It's a set, since a party that goes out and back within one interval is still the same people.
fn Bookings.slots_used(self, course: Course, start: Int) -> Set<Slot> {
  claim every slot: Slot {
    result.has(slot) == passes_through(course.passes, start, slot, @interval_minutes)
  }

  var slots = Set<Slot>()
  for at, pass in course.passes {
    invariant every slot: Slot {
      slots.has(slot) == passes_through(course.passes[..at], start, slot, @interval_minutes)
    }

    spec before = slots
    (first, last) = @intervals(pass, start)
    for interval in first..last + 1 {
      invariant every slot: Slot {
        slots.has(slot)
          == (before.has(slot)
            or (slot.segment == pass.segment and first <= slot.interval < interval))
      }

      slots.add(Slot { segment: pass.segment, interval })
    }
  }

  slots
}

// The first segment of a course that has steps.
pub fn Bookings.first_steps(self, course: Course) -> Size? {
  course.passes.first_where(pass => not @segments[pass.segment].step_free)?.segment
}

// Whether a group would still be on another trip, or be due on one, during a course.
fn Bookings.is_away(self, group: Name, course: Course, start: Int) -> Bool {
  absences = @absences.get(group) else return false
  absences.any(absence => absence.from < start + course.finish and start < absence.until)
}

// Whether another trip of any of its members would overlap a party's course.
pub fn Bookings.is_busy(self, party: Party, course: Course, start: Int) -> Bool {
  party.members.any(member => @is_away(member.group.name, course, start))
}

pub spec fn Bookings.could_book(self, trip: Trip) -> Bool {
  could_add(trip, @trips, @segments, @interval_minutes)
}

// Whether a trip can be added without breaking any rule.
pub fn Bookings.allows(self, party: Party, course: Course, departure: ClockTime) -> Bool {
  claim result
    == (party.absent.is_empty()
      and suits(party, course, departure.minutes, @segments)
      and @could_take(party, course.passes, party.start(departure))
      and not party.members.any(
        member => @is_away(member.group.name, course, party.start(departure))
      ))

  // A trip is never refused unless it would break a rule.
  claim if @could_book(Trip { party, course, departure }) { result }

  // Room comes last, since it's slow to find along a large party's own earlier trip.
  start = party.start(departure)
  party.absent.is_empty()
    and party.accepts(departure.minutes)
    and (not party.needs_step_free() or @first_steps(course) is none)
    and not @is_busy(party, course, start)
    and @has_room(party, course.passes, start)
}

pub fn Bookings.book(edit self, take trip: Trip) {
  proved require @allows(trip.party, trip.course, trip.departure)
  claim identical(@trips, old @trips + [old trip])
  claim identical(@segments, old @segments) and @interval_minutes == old @interval_minutes

  start = trip.party.start(trip.departure)
  slots = @slots_used(trip.course, start)
  needs = Map.of(slots.keys(), slot => (slot, @room_needed(trip.party, slot)))
  prove every slot: Slot {
    headcount(@trips + [trip], slot, @interval_minutes)
      == headcount(@trips, slot, @interval_minutes) + (needs.get(slot) else 0)
  } by {
    prove (@trips + [trip])[..@trips.size] == @trips
    prove needs.has(slot) == is_there(trip, slot, @interval_minutes)
  }

  for slot, people in needs {
    invariant every other: Slot {
      if needs.has(other) and not _rest.has(other) {
        @rooms.get(other) is some(room) and room == (old self).room(other) - needs[other]
      } else {
        @rooms.get(other) == (old @rooms).get(other)
      }
    }

    @rooms.get_or_insert(slot, @limits[slot.segment].at(slot.interval)) -= people
  }

  absence = Absence { from: start, until: start + trip.course.finish, passes: trip.course.passes }
  for at, member in trip.party.members {
    invariant every booked in @trips {
      every other in booked.party.members { is_noted(@absences, other.group.name, booked) }
    }

    invariant every other in trip.party.members[..at] {
      is_noted(@absences, other.group.name, trip)
    }

    invariant every group, noted in @absences {
      every other in noted {
        is_absence_for(trip, group, other)
          or any booked in @trips { is_absence_for(booked, group, other) }
      }
    }

    @absences.get_or_insert(member.group.name, []).push(absence)
  }

  @trips.push(trip)
}
