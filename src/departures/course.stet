// Follows a party along a route, out and back, to find when it's on each segment.
import ./pilgrimage { Amount, Name, Pilgrimage, PositiveAmount, Route, Segment }

// `segment` is a position in the pilgrimage's list of segments.
pub data Stretch { segment: Size, meters: PositiveAmount }

// A route whose segments have been looked up.
pub data Way { route: Name, out: List<Stretch>, back: List<Stretch> }

spec fn is_named(stretch: Stretch, name: Name, segments: [Segment]) -> Bool {
  stretch.segment < segments.size
    and segments[stretch.segment].name == name
    and segments[stretch.segment].meters == stretch.meters
}

spec fn are_named(stretches: [Stretch], names: [Name], segments: [Segment]) -> Bool {
  stretches.size == names.size and every i, name in names { is_named(stretches[i], name, segments) }
}

// The way has just the segments that the route names, in order, with their supplied lengths.
pub spec fn is_way_of(way: Way, route: Route, segments: [Segment]) -> Bool {
  way.route == route.name
    and are_named(way.out, route.out, segments)
    and are_named(way.back, route.back else route.out.reversed(), segments)
}

pub spec fn routes_between(routes: [Route], camp: Name, destination: Name) -> [Route] {
  routes.filter(route => route.camp == camp and route.destination == destination)
}

// Each pair of ends has the ways of all its routes, in order, and no others.
pub spec fn has_ways_of(
  ways: Map<(Name, Name), List<Way>>,
  routes: [Route],
  segments: [Segment],
) -> Bool {
  every ends: (Name, Name) {
    approved = routes_between(routes, ends.0, ends.1)
    found = ways.get(ends) else []
    found.size == approved.size and every i, way in found { is_way_of(way, approved[i], segments) }
  }
}

// The approved ways from each camp to each destination, in the planners' order.
pub fn ways_by_ends(pilgrimage: Pilgrimage) -> Map<(Name, Name), List<Way>> {
  claim has_ways_of(result, pilgrimage.routes, pilgrimage.segments)

  var stretches = Map<Name, Stretch>()
  for position, segment in pilgrimage.segments {
    invariant every name, stretch in stretches { is_named(stretch, name, pilgrimage.segments) }

    stretches[segment.name] = Stretch { segment: position, meters: segment.meters }
  }

  var ways = Map<(Name, Name), List<Way>>()
  for at, route in pilgrimage.routes {
    invariant has_ways_of(ways, pilgrimage.routes[..at], pilgrimage.segments)

    ways.get_or_insert((route.camp, route.destination), []).push(Way {
      route: route.name,
      out: route.out.map(name => stretches[name]),
      back: route.way_back().map(name => stretches[name]),
    })
  }

  ways
}

pub type Leg = out | back

// A party is on a segment from `enter` until just before `leave`, in minutes after its departure.
pub data Pass { segment: Size, leg: Leg, enter: Size, leave: Size }

// A whole round trip. Its times are in minutes after the head leaves camp. `arrive` and `finish`
// are the tail's, and `start_back` is the head's.
pub data Course { route: Name, passes: List<Pass>, arrive: Size, start_back: Size, finish: Size }

spec fn meters(stretches: [Stretch]) -> Int { stretches.sum(stretch => stretch.meters) }

// Each stretch has its pass, from when the head of a column that sets off at `start` enters it
// until the tail leaves it, and less than a minute more at each end.
spec fn follows(
  passes: [Pass],
  stretches: [Stretch],
  leg: Leg,
  start: Int,
  speed: PositiveAmount,
  column: Int,
) -> Bool {
  passes.size == stretches.size and every i in 0..passes.size {
    passes[i].segment == stretches[i].segment
      and passes[i].leg == leg
      and passes[i].enter == start + meters(stretches[..i]) / speed
      and passes[i].leave == start + (meters(stretches[..i + 1]) + column + speed - 1) / speed
  }
}

// Returns the passes of one leg, and the minute by which it's over. Times are rounded from the
// whole distance so far, so that rounding doesn't build up along the way.
fn walk(
  stretches: [Stretch],
  leg: Leg,
  start: Size,
  speed: PositiveAmount,
  column: Size,
) -> (List<Pass>, Size) {
  claim follows(result.0, stretches, leg, start, speed, column)
  claim result.1 == start + (meters(stretches) + column + speed - 1) / speed

  var passes = List<Pass>(), walked: Size = 0
  for at, stretch in stretches {
    invariant walked == meters(stretches[..at])
    invariant follows(passes, stretches[..at], leg, start, speed, column)

    enter = start + walked / speed
    walked += stretch.meters
    leave = start + (walked + column).ceil_div(speed)
    passes.push(Pass { segment: stretch.segment, leg, enter, leave })
  }

  (passes, start + (walked + column).ceil_div(speed))
}

// The course is the whole of a way, out and back, at this speed and with this column and stay.
pub spec fn is_along(
  course: Course,
  way: Way,
  speed: PositiveAmount,
  column: Int,
  stay_minutes: Int,
) -> Bool {
  course.route == way.route
    and course.passes.size == way.out.size + way.back.size
    and follows(course.passes[..way.out.size], way.out, :out, 0, speed, column)
    and course.arrive == (meters(way.out) + column + speed - 1) / speed
    and course.start_back == course.arrive + stay_minutes
    and follows(course.passes[way.out.size..], way.back, :back, course.start_back, speed, column)
    and course.finish == course.start_back + (meters(way.back) + column + speed - 1) / speed
}

pub fn Way.follow(self, speed: PositiveAmount, column: Size, stay_minutes: Amount) -> Course {
  claim is_along(result, self, speed, column, stay_minutes)

  (out, arrive) = walk(@out, :out, 0, speed, column)
  start_back = arrive + stay_minutes
  (back, finish) = walk(@back, :back, start_back, speed, column)
  Course { route: @route, passes: out + back, arrive, start_back, finish }
}

// Wherever in the column someone walks, the party has a pass for each minute in which they set foot
// on a stretch. Their place is `behind` meters after the head, which sets off at `start`.
spec fn covers_everyone(
  passes: [Pass],
  stretches: [Stretch],
  start: Int,
  speed: PositiveAmount,
  column: Int,
) -> Bool {
  passes.size == stretches.size and every i, pass in passes {
    every behind in 0..=column {
      every minute: Int {
        walked = minute * speed - behind
        if meters(stretches[..i]) < walked + speed and walked < meters(stretches[..i + 1]) {
          pass.segment == stretches[i].segment and pass.enter <= start + minute < pass.leave
        }
      }
    }
  }
}

// Limits are held against the passes, so anyone that those left out could overfill a segment.
pub proof fn nobody_walks_uncounted(
  course: Course,
  way: Way,
  speed: PositiveAmount,
  column: Int,
  stay_minutes: Int,
) {
  require is_along(course, way, speed, column, stay_minutes)
  claim covers_everyone(course.passes[..way.out.size], way.out, 0, speed, column)
  claim covers_everyone(course.passes[way.out.size..], way.back, course.start_back, speed, column)
}

// A route has only one course at each speed, column and stay, so a planner that tries it has tried
// them all.
pub proof fn course_is_unique(
  a: Course,
  b: Course,
  way_a: Way,
  way_b: Way,
  route: Route,
  segments: [Segment],
  speed: PositiveAmount,
  column: Int,
  stay_minutes: Int,
) {
  require segments.all_distinct(segment => segment.name)
  require is_way_of(way_a, route, segments) and is_along(a, way_a, speed, column, stay_minutes)
  require is_way_of(way_b, route, segments) and is_along(b, way_b, speed, column, stay_minutes)
  claim a == b

  prove way_a.out == way_b.out
  prove way_a.back == way_b.back
  prove a.passes[..way_a.out.size] == b.passes[..way_a.out.size]
  prove a.passes[way_a.out.size..] == b.passes[way_a.out.size..]
}
