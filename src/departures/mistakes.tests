import ./samples { at, group, may, over_the_bridge, request }

fn sound() -> Pilgrimage {
  over_the_bridge([group("Amal"), group("Badr")], [request("Amal")])
}

fn mistake_in(p: Pilgrimage) -> Mistake? {
  refuse_mistakes(p) catch mistake { return mistake }
  none
}

test "a sound pilgrimage is accepted" { refuse_mistakes(sound()) }

test "a name can't be used twice" {
  var p = sound()
  kind = each(Kind.all)
  match kind {
    :camp => p.camps.push(p.camps[0])
    :segment => p.segments.push(p.segments[0])
    :route => p.routes.push(p.routes[0])
    :group => p.groups.push(p.groups[0])
  }

  expect mistake_in(p) is some(:repeated_name(found, _)) and found == kind
}

test "a camp has to exist" {
  var p = sound()
  if each(true, false) { p.routes[0].camp = "Nort" } else { p.groups[1].camp = "Nort" }
  expect refuse_mistakes(p) fails :unknown_name(:camp, "Nort")
}

test "a segment has to exist, on the way out and on the way back" {
  var p = sound()
  if each(true, false) { p.routes[0].out = ["Brige"] } else { p.routes[0].back = ["Brige"] }
  expect refuse_mistakes(p) fails :unknown_name(:segment, "Brige")
}

test "a request has to come from a known group" {
  expect refuse_mistakes(over_the_bridge([], [request("Amal")])) fails :unknown_name(:group, "Amal")
}

test "companions have to share a camp" {
  var p = sound()
  p.camps.push("South")
  p.groups[1].camp = "South"
  for edit companion in p.groups { companion.party = "Family" }
  expect refuse_mistakes(p) fails :companions_in_different_camps("Family")
}

test "a party needs a second group, which spells it the same way" {
  var p = sound()
  p.groups[0].party = "Noor"
  p.groups[1].party = each<Name?>(none, "Noor ", "noor", "Amal")
  expect refuse_mistakes(p) fails :lone_party("Noor", "Amal")

  p.groups[1].party = "Noor"
  refuse_mistakes(p)
}

test "a misspelled party is caught beside a real one, though its group asks for nothing" {
  var p = sound()
  p.groups.push(group("Dina"))
  for edit companion in p.groups { companion.party = "Noor" }
  p.groups[1].party = "Nour"
  expect refuse_mistakes(p) fails :lone_party("Nour", "Badr")
}

test "a preferred time has to be acceptable" {
  var p = sound()
  if each(true, false) { p.requests[0].preferred = at("07:01") } else { p.requests[0].windows = [] }
  expect mistake_in(p) == :preferred_outside_windows("Amal", may(16))
}

test "a request can't be entered twice, whatever its windows and stay and wherever it's listed" {
  var p = sound()
  p.requests.push(request("Badr"))
  again = each(
    request("Amal"),
    request("Amal", from: "05:30", to: "07:30"),
    Request { ..request("Amal"), stay_minutes: 130 },
    Request { ..request("Amal", "6:00", to: "09:00"), stay_minutes: 45 },
  )
  p.requests.insert(each(0..=2), again)
  expect mistake_in(p) == :repeated_request("Amal", may(16), "Shrine", at("06:00"))
}

test "a request for another group, day, place or time isn't a repeat" {
  var p = sound()
  p.requests.push(
    each(
      request("Badr"),
      request("Amal", day: 17),
      Request { ..request("Amal"), destination: "Well" },
      request("Amal", "06:01"),
      request("Amal", "30:00", "29:00", "31:00", day: 15),
    )
  )
  refuse_mistakes(p)
}
