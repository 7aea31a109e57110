// These tests run the real main on a simulated machine.
import server/scenarios { CommandResult, run_command }

fn with_tool(scene: fn()) { scenarios.run(main, autostart: false, scene) }

test "input that can't be read is refused" with scenarios {
  with_tool(() => {
    expect run_command("x")
      == CommandResult { exit_code: 2, stderr: "departures: \"x\": no such file or folder\n" }
    expect run_command("-", input: `{"interval_minutes": 7}`) == CommandResult {
      exit_code: 2,
      stderr: "departures: \"interval_minutes\": must divide a day evenly\n",
    }
  })
}
