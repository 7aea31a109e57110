// Follows a party along a route, out and back, to find when it's on each segment.
import ./pilgrimage { Amount, Name, Pilgrimage, PositiveAmount }

// `segment` is a position in the pilgrimage's list of segments.
pub data Stretch { segment: Size, meters: PositiveAmount }

// A route whose segments have been looked up.
pub data Way { route: Name, out: List<Stretch>, back: List<Stretch> }

// The approved ways from each camp to each destination, in the planners' order.
pub fn ways_by_ends(pilgrimage: Pilgrimage) -> Map<(Name, Name), List<Way>> {
  var stretches = Map<Name, Stretch>()
  for position, segment in pilgrimage.segments {
    stretches[segment.name] = Stretch { segment: position, meters: segment.meters }
  }

  var ways = Map<(Name, Name), List<Way>>()
  for route in pilgrimage.routes {
    ways.get_or_insert((route.camp, route.destination), []).push(Way {
      route: route.name,
      out: route.out.map(name => stretches[name]),
      back: route.way_back().map(name => stretches[name]),
    })
  }

  ways
}

pub type Leg = out | back

// A party is on a segment from `enter` until just before `leave`, in minutes after its departure.
pub data Pass { segment: Size, leg: Leg, enter: Size, leave: Size }

// A whole round trip. Its times are in minutes after the departure.
pub data Course { route: Name, passes: List<Pass>, arrive: Size, start_back: Size, finish: Size }

spec fn meters(stretches: [Stretch]) -> Int { stretches.sum(stretch => stretch.meters) }

// Each stretch has its pass, which covers all the time that a walker who sets off at `start` spends
// on it, and less than a minute more at each end.
spec fn follows(passes: [Pass], stretches: [Stretch], start: Int, speed: PositiveAmount) -> Bool {
  passes.size == stretches.size and every i in 0..passes.size {
    passes[i].segment == stretches[i].segment
      and passes[i].enter == start + meters(stretches[..i]) / speed
      and passes[i].leave == start + (meters(stretches[..i + 1]) + speed - 1) / speed
  }
}

// Returns the passes of one leg, and the minute by which it's over. Times are rounded from the
// whole distance so far, so that rounding doesn't build up along the way.
fn walk(stretches: [Stretch], leg: Leg, start: Size, speed: PositiveAmount) -> (List<Pass>, Size) {
  claim follows(result.0, stretches, start, speed)
  claim result.1 == start + (meters(stretches) + speed - 1) / speed

  var passes = List<Pass>(), walked: Size = 0
  for at, stretch in stretches {
    invariant walked == meters(stretches[..at])
    invariant follows(passes, stretches[..at], start, speed)

    enter = start + walked / speed
    walked += stretch.meters
    leave = start + walked.ceil_div(speed)
    passes.push(Pass { segment: stretch.segment, leg, enter, leave })
  }

  (passes, start + walked.ceil_div(speed))
}

pub fn Way.follow(self, speed: PositiveAmount, stay_minutes: Amount) -> Course {
  claim result.passes.size == @out.size + @back.size
  claim follows(result.passes[..@out.size], @out, 0, speed)
  claim result.start_back == (meters(@out) + speed - 1) / speed + stay_minutes
  claim follows(result.passes[@out.size..], @back, result.start_back, speed)
  claim result.finish == result.start_back + (meters(@back) + speed - 1) / speed

  (out, arrive) = walk(@out, :out, 0, speed)
  start_back = arrive + stay_minutes
  (back, finish) = walk(@back, :back, start_back, speed)
  Course { route: @route, passes: out + back, arrive, start_back, finish }
}
