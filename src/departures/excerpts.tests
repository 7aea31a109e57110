// The parts of a timetable that the tests compare.
import ./bottlenecks { Bottleneck }
import ./planner { Timetable }
import ./report { as_text }

// The section of the printed timetable that has this heading, without its last newline.
pub fn section(timetable: Timetable, heading: Str) -> Text {
  text = as_text(timetable)
  sections = (text.strip_suffix("\n") else panic("its last line ends")).split_text("\n\n").list()
  expect sections.size == if timetable.differences is none { 4 } else { 5 }
  sections.first_where(found => found.starts_with(heading)) else panic("it's a heading")
}

// Describes each trip in the order in which it was granted, with its day of the month and its lead
// first, as in "16 Amal+Badr 06:00 Main".
pub fn granted(timetable: Timetable) -> List<Text> {
  timetable.trips.map(trip => {
    names = trip.party.members.map(member => member.group.name).join("+")
    "{trip.party.day().day} {names} {trip.departure} {trip.course.route}"
  })
}

// The bottlenecks of all of one group's setbacks.
pub fn reasons(timetable: Timetable, group: Str) -> List<Bottleneck> {
  setbacks = timetable.setbacks.filter(setback => setback.request.group == group)
  setbacks.flat_map(setback => setback.bottlenecks)
}
