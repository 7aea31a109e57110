// Writes a timetable out, as text for stewards or as JSON for their other programs.
import json { Json }
import printf
import time
import unicode
import ./bookings { Trip }
import ./bottlenecks { Bottleneck, Crowding }
import ./clock { ClockTime, PrintedTime }
import ./differences { Difference, Placement }
import ./fairness { Inconvenience }
import ./pilgrimage { Name }
import ./planner { Setback, Timetable }
import ./rows { Report, SetbackRow, TripRow }

data DifferenceRow {
  day: time.Date,
  group: Name,
  destination: Name,
  preferred: ClockTime,
  was: Placement?,
  now: Placement?,
  bottlenecks: List<Bottleneck>,
}

DifferenceRow is Json { writes_null = true }

fn printed(time: ClockTime) -> PrintedTime { PrintedTime { time } }

fn trip_row(trip: Trip) -> TripRow {
  (arrival, start_back, back_in_camp) = trip.times()
  TripRow {
    day: trip.party.day(),
    groups: trip.party.members.map(member => member.group.name).sorted(),
    people: trip.party.people(),
    camp: trip.party.camp(),
    destination: trip.party.destination(),
    route: trip.course.route,
    departure: printed(trip.departure),
    arrival: printed(arrival),
    start_back: printed(start_back),
    back_in_camp: printed(back_in_camp),
  }
}

fn setback_row(setback: Setback) -> SetbackRow<Bottleneck> {
  SetbackRow {
    day: setback.request.day,
    group: setback.request.group,
    destination: setback.request.destination,
    preferred: printed(setback.request.preferred),
    departure: some(setback.departure.map(printed)),
    bottlenecks: setback.bottlenecks,
  }
}

fn difference_row(difference: Difference) -> DifferenceRow {
  DifferenceRow {
    day: difference.wish.day,
    group: difference.wish.group,
    destination: difference.wish.destination,
    preferred: difference.wish.preferred,
    was: difference.was,
    now: difference.now,
    bottlenecks: difference.bottlenecks,
  }
}

fn report_of(timetable: Timetable) -> Report<Bottleneck, DifferenceRow> {
  trips = timetable.trips.map(trip_row)
  setbacks = timetable.setbacks.map(setback_row)
  Report {
    trips: trips.sorted_by(row => (row.day, row.departure.time.minutes, row.groups[0][..])),
    setbacks: setbacks.sorted_by(row => (row.day, row.group[..], row.preferred.time.minutes)),
    inconvenience: timetable.inconvenience,
    differences: timetable.differences.map(differences => differences.map(difference_row)),
  }
}

pub fn as_json(timetable: Timetable) -> Text {
  json.pretty(json.encode(report_of(timetable))) + "\n"
}

fn describe_crowding(crowding: Crowding) -> Text {
  place = "{crowding.segment} at {crowding.from}-{crowding.until} on the way {crowding.leg.name}"
  counts = "limit {crowding.limit}, {crowding.planned} planned, {crowding.people} more asked"
  "by {crowding.route} at {crowding.departure}: no room on {place} ({counts})"
}

fn describe(bottleneck: Bottleneck) -> Text {
  match bottleneck {
    :crowded(crowding) => describe_crowding(crowding)
    :steps(steps) => "by {steps.route}: {steps.segment} isn't step-free"
    :another_trip(other) =>
      "by {other.route} at {other.departure}: it would overlap another of its trips"
    :no_route => "no approved route goes there from its camp"
    :no_shared_window => "no time is acceptable to all its companions"
    :companion_absent(other) => "its companion {other.group} didn't ask for this trip"
    :companion_window(other) => "its companion {other.group} can't leave at that time"
    :companion_preference(other) => "it was its companion {other.group}'s turn to choose the time"
    :announced => "it keeps its announced time"
    :round_time(round) => "departures are every {round.minutes} minutes"
  }
}

fn trips_text(trips: [TripRow]) -> Text {
  var rows: List<List<Text>> = [
    ["Day", "Leave", "Arrive", "Start back", "In camp", "Destination", "Route", "People", "Groups"],
  ]
  for trip in trips {
    rows.push([
      "{trip.day}",
      "{trip.departure}",
      "{trip.arrival}",
      "{trip.start_back}",
      "{trip.back_in_camp}",
      trip.destination,
      trip.route,
      "{trip.people}",
      trip.groups.join(" + "),
    ])
  }

  unicode.format_table(rows, [])
}

// One line, with an indented one below it for each bottleneck.
fn explained(headline: Str, bottlenecks: [Bottleneck]) -> Text {
  var lines: List<Text> = [headline]
  for bottleneck in bottlenecks { lines.push("  {describe(bottleneck)}") }
  lines.map(line => "{printf.replace_control_chars(line)}\n").join("")
}

fn setback_text(setback: SetbackRow<Bottleneck>) -> Text {
  outcome = if setback.moved_to() is some(departure) { "moved to {departure}" } else { "unplaced" }
  wish = "{setback.group} to {setback.destination} at {setback.preferred}"
  explained("{setback.day}  {wish}: {outcome}", setback.bottlenecks)
}

fn placement_text(placement: Placement?) -> Text {
  if placement is some(trip) { "{trip.departure} by {trip.route}" } else { "no trip" }
}

fn change_text(row: DifferenceRow) -> Text {
  if row.was is some(was)
      and row.now is some(now)
      and (was.departure, was.route) == (now.departure, now.route) {
    "still {placement_text(now)}, but starts back at {now.start_back}, not {was.start_back}"
  } else {
    "was {placement_text(row.was)}, now {placement_text(row.now)}"
  }
}

fn difference_text(row: DifferenceRow) -> Text {
  wish = "{row.group} to {row.destination} at {row.preferred}"
  explained("{row.day}  {wish}: {change_text(row)}", row.bottlenecks)
}

fn differences_text(differences: List<DifferenceRow>?) -> Text {
  rows = differences else return ""
  "\nDIFFERENCES: {rows.size}\n{rows.map(difference_text).join("")}"
}

fn inconvenience_text(totals: Map<Name, Inconvenience>) -> Text {
  var rows: List<List<Text>> = [["Group", "Missed trips", "Minutes moved"]]
  for group, total in totals {
    rows.push([group, "{total.missed_trips}", "{total.minutes_moved}"])
  }

  unicode.format_table(rows, [:left, :right, :right])
}

pub fn as_text(timetable: Timetable) -> Text {
  report = report_of(timetable)
  (changed, unplaced) = (
    report.setbacks.filter(setback => setback.moved_to() is not none),
    report.setbacks.filter(setback => setback.moved_to() is none),
  )
  "DRAFT TIMETABLE\n{trips_text(report.trips)}"
    + "\nCHANGED REQUESTS: {changed.size}\n{changed.map(setback_text).join("")}"
    + "\nUNPLACED REQUESTS: {unplaced.size}\n{unplaced.map(setback_text).join("")}"
    + "\nINCONVENIENCE SO FAR\n{inconvenience_text(report.inconvenience)}"
    + differences_text(report.differences)
}
