// These tests run the real main on a simulated machine.
import server/scenarios { CommandResult, run_command }

fn with_tool(scene: fn()) { scenarios.run(main, autostart: false, scene) }

test "a wrong command line exits with 2" with scenarios {
  with_tool(() => {
    expect run_command(
      each("", "attach 7", "attach --journal j 0", "attach --journal j --every 0s 7")
    ).exit_code == 2
  })
}

test "there's no attaching to a process that isn't running" with scenarios {
  with_tool(() => {
    expect run_command("attach --journal j 7") == CommandResult {
      exit_code: 1,
      stderr: "nightjobs: process 7 isn't running, or is hidden from this user\n",
    }
  })
}
