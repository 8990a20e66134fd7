// These tests run the real main on a simulated machine.
import server/scenarios { CommandResult, run_command, start_command }

const shuttle = """
  aircraft   DEL-BOM BOM-DEL 170 0
  aircraft   BOM-DEL DEL-BOM 175 2
  crew       DEL-BOM BOM-DEL 160 0
  crew       BOM-DEL DEL-BOM 200 3
  passengers DEL-BOM BOM-GOI 190 1
  """

fn with_tool(scene: fn()) {
  scenarios.run(main, autostart: false, files: [("shuttle", shuttle)], scene)
}

fn refusal(message: Str) -> CommandResult {
  CommandResult { exit_code: 2, stderr: "timetable: {message}\n" }
}

test "reads a file, or standard input" with scenarios {
  with_tool(() => {
    expected = CommandResult { stdout: "3 flights, 5 dependencies\n" }
    expect run_command("shuttle") == expected
    expect run_command("", input: shuttle) == expected
    expect run_command("-", input: shuttle) == expected
  })
}

test "input that can't be used exits with 2" with scenarios {
  with_tool(() => {
    expect run_command("x") == refusal("\"x\": no such file or folder")
    expect run_command("", input: "") == refusal("no dependencies are listed")
    expect run_command("", input: "\ncrew a b 5")
      == refusal("line 2: expected five columns: KIND FROM TO MINUTES BACK")
  })
}

test "the help describes the list" with scenarios {
  with_tool(() => {
    expect run_command("--help").stdout.contains("KIND FROM TO MINUTES BACK")
  })
}

test "a reader that goes away ends the tool with 141" with scenarios {
  with_tool(() => {
    process = start_command("shuttle")
    process.close_output()
    expect process.wait_for_exit(1m) == 141
  })
}
