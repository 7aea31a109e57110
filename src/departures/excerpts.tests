// The parts of a timetable that the tests compare.
import ./planner { Timetable }
import ./report { as_text }

// The section of the printed timetable that has this heading, without its last newline.
pub fn section(timetable: Timetable, heading: Str) -> Text {
  text = as_text(timetable)
  sections = (text.strip_suffix("\n") else panic("its last line ends")).split_text("\n\n").list()
  expect sections.size == if timetable.differences is none { 4 } else { 5 }
  sections.first_where(found => found.starts_with(heading)) else panic("it's a heading")
}
