import ./samples { companion, group, over_the_bridge, parties_of, request }

// Describes each party, as in "Amal 06:00 without Badr".
fn formed(take groups: List<Group>, take requests: List<Request>) -> List<Text> {
  parties_of(over_the_bridge(groups, requests)).map(party => {
    members = party.members.map(member => "{member.group.name} {member.request.preferred}")
    members.join(", ") + party.absent.map(name => " without {name}").join("")
  })
}

test "only companions are joined, even if a group has a party's name" {
  groups = [companion("Amal"), group("Family"), companion("Badr"), group("Dina")]
  expect formed(groups, groups.map(group => request(group.name)))
    == ["Amal 06:00, Badr 06:00", "Family 06:00", "Dina 06:00"]
}

test "companions who ask for another day or place are absent" {
  other = each(request("Badr", day: 17), Request { ..request("Badr"), destination: "Well" })
  expect formed([companion("Amal"), companion("Badr")], [request("Amal"), other])
    == ["Amal 06:00 without Badr", "Badr 06:00 without Amal"]
}

test "repeated visits are paired in order of time" {
  requests = [
    request("Amal", "07:00"),
    request("Badr", "05:10"),
    request("Amal", "05:00"),
    request("Badr", "06:50"),
  ]
  expect formed([companion("Amal"), companion("Badr")], requests)
    == ["Amal 05:00, Badr 05:10", "Amal 07:00, Badr 06:50"]
}

test "a companion's only visit is paired with the nearest, even if the first would do" {
  requests = [request("Amal", "05:00"), request("Amal", "07:00"), request("Badr", "06:50")]
  expect formed([companion("Amal"), companion("Badr")], requests)
    == ["Amal 07:00, Badr 06:50", "Amal 05:00 without Badr"]
}

test "the nearest visits aren't paired if that would lose another" {
  requests = [
    request("Amal"),
    request("Amal", "08:00", "07:00", "12:00"),
    request("Badr", "07:50", "06:30", "08:00"),
    request("Badr", "12:00", "11:00", "13:00"),
  ]
  expect formed([companion("Amal"), companion("Badr")], requests)
    == ["Amal 06:00, Badr 07:50", "Amal 08:00, Badr 12:00"]
}

test "a party has the needs of all its members" {
  slow = Group { ..companion("Badr", 5), meters_per_minute: 20, needs_step_free: true }
  requests = [Request { ..request("Amal", from: "05:30"), stay_minutes: 200 }, request("Badr")]
  party = parties_of(over_the_bridge([companion("Amal"), slow], requests))[0]
  expect party.people() == 35 and party.speed() == 20 and party.stay_minutes() == 200
  expect party.needs_step_free()
  expect party.accepts(330) and not party.accepts(329)
}
