// These tests run the real main on a simulated machine.
import json
import server/scenarios { CommandResult, run_command, write_file }

const example: Str = embed "../examples/two_days.json"
const example_output: Str = embed "../examples/two_days.txt"
const changed: Str = embed "../examples/two_days_changed.json"
const changed_output: Str = embed "../examples/two_days_changed.txt"
const readme: Str = embed "../README.md"
const bridge: Str = embed "../examples/bridge.json"
const bridge_closed: Str = embed "../examples/bridge_closed.json"

fn with_tool(scene: fn()) {
  scenarios.run(main, autostart: false, files: [("in", example)], scene)
}

test "the example is drafted from a file or from standard input" with scenarios {
  with_tool(() => {
    expect run_command("in") == CommandResult { stdout: example_output }
    expect run_command("-", input: example) == CommandResult { stdout: example_output }
  })
}

test "the example in README.md runs as shown" with scenarios {
  with_tool(() => {
    expect readme.contains("```json\n{bridge}```")
    expect readme.contains("```text\n{run_command("-", input: bridge).stdout}```")

    write_file("announced", run_command("--json -", input: bridge).stdout)
    redraft = run_command("--keep announced -", input: bridge_closed).stdout
    differences = redraft.cut_text("\nDIFFERENCES").1 else panic("a redraft lists them")
    expect readme.contains("```text\nDIFFERENCES{differences}```")
  })
}

test "--json gives the trips, the setbacks and the totals" with scenarios {
  with_tool(() => {
    output = run_command("--json in").stdout
    report = json.parse(output)
    expect report.at("trips").item(2).at("groups").item(1).text() == "Helpers"
    expect report.at("trips").item(2).at("back_in_camp").text() == "08:06"
    expect report.at("setbacks").item(0).at("departure").text() == "05:50"

    unplaced = report.at("setbacks").item(2)
    expect unplaced.at("departure").opt_text() is none
    expect unplaced.at("bottlenecks").item(0).at("type").text() == "steps"
    expect unplaced.at("bottlenecks").item(1).at("leg").text() == "back"
    expect report.at("inconvenience").at("Elders").at("missed_trips").int() == 1
  })
}

test "a name can't add a line to the timetable, or control the terminal" with scenarios {
  with_tool(() => {
    output = run_command("-", input: example.replace("Badr", `Ba\n\u001bdr`)).stdout
    expect output.lines().size == example_output.lines().size and not output.has(27)
  })
}

test "input that can't be used is refused, and nothing is drafted" with scenarios {
  with_tool(() => {
    expect run_command("x")
      == CommandResult { exit_code: 2, stderr: "departures: \"x\": no such file or folder\n" }
    expect run_command("-", input: `{"interval_minutes": 7}`) == CommandResult {
      exit_code: 2,
      stderr: "departures: \"interval_minutes\": must divide a day evenly\n",
    }

    expect run_command("-", input: example.replace(`"name": "Ramp"`, `"name": "Rampe"`))
      == CommandResult { exit_code: 2, stderr: "departures: no segment is named \"Ramp\"\n" }
  })
}

test "round times that don't divide an hour are refused, and the field is named" with scenarios {
  with_tool(() => {
    input = example.replace(`"camps"`, `"round_to_minutes": 8, "camps"`)
    expect run_command("-", input: input)
      == refusal(`"round_to_minutes": must divide an hour evenly`)
  })
}

test "a misspelled field is refused, and named" with scenarios {
  with_tool(() => {
    input = example.replace(`"needs_step_free"`, `"need_step_free"`)
    expect run_command("-", input: input) == refusal(
      `"groups[2]": line 18: need_step_free isn't allowed here. Did you mean needs_step_free?`
    )
  })
}

test "a misspelled party is refused, with its name and its group" with scenarios {
  with_tool(() => {
    input = example.replace(`60, "party": "Noor"`, `60, "party": "Noor "`)
    expect run_command("-", input: input) == CommandResult {
      exit_code: 2,
      stderr: "departures: party \"Noor\" is named only by group \"Elders\"\n",
    }
  })
}

test "a request that's entered twice is refused, whatever its windows and stay" with scenarios {
  with_tool(() => {
    again = `{"group": "Amal", "day": "2027-05-16", "destination": "Shrine", "preferred": "6:00", `
      + `"windows": [{"from": "05:00", "to": "09:00"}], "stay_minutes": 45},`
    input = example.replace(`"requests": [`, `"requests": [` + again)
    expect run_command("-", input: input) == CommandResult {
      exit_code: 2,
      stderr: "departures: group \"Amal\" asks more than once for \"Shrine\" at 06:00 on 2027-05-16\n",
    }
  })
}

test "--keep redrafts from a draft, and then from that redraft" with scenarios {
  with_tool(() => {
    write_file("announced", run_command("--json in").stdout)
    expect run_command("--keep announced -", input: changed)
      == CommandResult { stdout: changed_output }

    write_file("again", run_command("--json --keep announced -", input: changed).stdout)
    output = run_command("--keep again -", input: changed).stdout
    expect output.cut_text("\n\nCHANGED").0 == changed_output.cut_text("\n\nCHANGED").0
    expect output.ends_with("\n\nDIFFERENCES: 0\n")
  })
}

fn refusal(message: Str) -> CommandResult {
  CommandResult { exit_code: 2, stderr: "departures: {message}\n" }
}

test "an announced draft that can't be used is named, and nothing is drafted" with scenarios {
  with_tool(() => {
    expect run_command("--keep x in") == refusal(`"x": no such file or folder`)
    expect run_command("--keep in -", input: example) == refusal(
      `"in" isn't a draft that can be kept: line 2: the name at column 3 isn't allowed here`
    )

    write_file("twice", run_command("--json in").stdout.replace(`"Helpers"` + "\n", `"Amal"`))
    expect run_command("--keep twice in") == refusal(
      `"twice" isn't a draft that can be kept: the request of group "Amal" for "Shrine" at 06:00 `
        + "on 2027-05-16 has two trips"
    )
  })
}

test "an announced draft that has lost a changed request's departure is refused" with scenarios {
  with_tool(() => {
    (trips, setbacks) = run_command("--json in").stdout.cut_text(`"setbacks"`)
    damaged = (setbacks else "").replace(`"departure": "05:50",`, "")
    write_file("damaged", trips + `"setbacks"` + damaged)
    expect run_command("--keep damaged in") == refusal(
      `"damaged" isn't a draft that can be kept: "setbacks[0]": needs a departure, or null`
    )
  })
}
