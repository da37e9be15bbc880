// These tests run the real main on a simulated machine. The scripts in test/ use real pipes.
import server/scenarios { run_command }

fn with_tool(scene: fn()) {
  scenarios.run(main, autostart: false, files: [("notes", "")], scene)
}

fn is_refused(arguments: Str, exit_code: Int, message: Str) -> Bool {
  outcome = run_command(arguments)
  outcome.exit_code == exit_code and outcome.stderr.contains(message)
}

test "a bad command line is refused" with scenarios {
  with_tool(() => {
    expect is_refused("run race", 2, "PIPE")
    expect is_refused("run race a/start b/start", 2, "two checkpoints are named start")
    expect is_refused("run race 21,1k", 2, "may only have letters")
    expect is_refused("run race start --wait=-1s", 2, "--wait")
  })
}

expect Run {} == Run { wait: 10s, max_lag: 1m, max_ahead: 1m, max_age: 24h }  // As README.md says.

test "a race that was never run can't be finished" with scenarios {
  with_tool(() => { expect is_refused("finish race", 1, "no such file") })
}

test "an ordinary file isn't taken for a pipe" with scenarios {
  with_tool(() => {
    expect is_refused("run race notes", 1, `"notes" isn't a named pipe`)
  })
}
