// Lemmas for the proofs in planner.stet.
part of planner

proof fn same_course(a: Course, b: Course, party: Party, route: Route, segments: [Segment]) {
  require segments.all_distinct(segment => segment.name)
  require is_course_of(a, party, route, segments) and is_course_of(b, party, route, segments)
  claim a == b

  prove every way_a: Way {
    every way_b: Way {
      every speed: PositiveAmount {
        every stay: Amount {
          if is_way_of(way_a, route, segments)
              and is_along(a, way_a, speed, stay)
              and is_way_of(way_b, route, segments)
              and is_along(b, way_b, speed, stay) {
            a == b
          }
        }
      }
    }
  } by {
    course_is_unique(a, b, way_a, way_b, route, segments, speed, stay)
  }
}

proof fn has_every_course(courses: [Course], party: Party, pilgrimage: Pilgrimage) {
  require pilgrimage.segments.all_distinct(segment => segment.name)
  require are_courses_of(courses, party, pilgrimage)
  claim every trip: Trip {
    if trip.party == party and takes_approved_route(trip, pilgrimage) { courses.has(trip.course) }
  }

  prove every course: Course {
    every i, route in routes_for(party, pilgrimage) {
      if is_course_of(course, party, route, pilgrimage.segments) { course == courses[i] }
    }
  } by {
    same_course(course, courses[i], party, route, pilgrimage.segments)
  }
}
