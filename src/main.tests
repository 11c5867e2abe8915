// These tests run the real main on a simulated machine.
import server/scenarios { CommandResult, run_command }

const small_road = """
  start 2027-03-01
  soil clay factor=0.9 suitable=yes
  cut Hill from=0+000 to=0+200 soil=clay volume=1000
  """

fn with_tool(scene: fn()) {
  scenarios.run(main, autostart: false, files: [("small.road", small_road)], scene)
}

test "reads a file or standard input" with scenarios {
  with_tool(() => {
    expect run_command("small.road") == CommandResult { stdout: "The project has 1 site.\n" }
    expect run_command("-", input: small_road) == run_command("small.road")
  })
}

test "input that can't be read exits with 2" with scenarios {
  with_tool(() => {
    expect run_command("x")
      == CommandResult { exit_code: 2, stderr: "masshaul: \"x\": no such file or folder\n" }
    expect run_command("-", input: [0xff])
      == CommandResult { exit_code: 2, stderr: "masshaul: the project file isn't UTF-8\n" }
    expect run_command("-", input: "start 2027-03-01\nsoil clay")
      == CommandResult { exit_code: 2, stderr: "masshaul: line 2: factor= is missing\n" }
    expect run_command("").exit_code == 2
  })
}
