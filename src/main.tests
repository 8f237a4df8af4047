// These tests run the real main on a simulated machine.
import server/scenarios { CommandResult, run_command, write_file }

const demo_config: Str = embed "../demo/config.json"

fn with_tool(scene: fn()) {
  scenarios.run(main, autostart: false, files: [("config.json", demo_config)], scene)
}

test "a file that can't be used is named" with scenarios {
  with_tool(() => {
    expect run_command("config.json") == CommandResult {}
    expect run_command("x")
      == CommandResult { exit_code: 2, stderr: "quakedrill: x: no such file or folder\n" }
    write_file("config.json", "\{}")
    expect run_command("config.json") == CommandResult {
      exit_code: 1,
      stderr: "quakedrill: config.json: \"threshold\": is needed\n",
    }
  })
}
