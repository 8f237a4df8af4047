// These tests run the real main on a simulated machine.
import server/scenarios { CommandResult, run_command, write_file }

const demo_config: Str = embed "../demo/config.json"
const small_grid = "row,column,softness,region\n0,0,1,北\n20,0,1,南\n"
const demo_bulletins: Str = embed "../demo/bulletins.csv"

fn with_tool(scene: fn()) {
  scenarios.run(
    main,
    autostart: false,
    files: [
      ("config.json", demo_config),
      ("grid.csv", small_grid),
      ("bulletins.csv", demo_bulletins),
    ],
    scene,
  )
}

test "a file that can't be used is named" with scenarios {
  with_tool(() => {
    expect run_command("config.json grid.csv bulletins.csv") == CommandResult {}
    expect run_command("config.json x bulletins.csv")
      == CommandResult { exit_code: 2, stderr: "quakedrill: x: no such file or folder\n" }
    write_file("config.json", "\{}")
    expect run_command("config.json grid.csv bulletins.csv") == CommandResult {
      exit_code: 1,
      stderr: "quakedrill: config.json: \"threshold\": is needed\n",
    }
  })
}
