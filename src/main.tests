// These tests run the real main on a simulated machine.
import server/scenarios { CommandResult, run_command, write_file }

const header = "ncols 3\nnrows 1\nxllcorner 0\nyllcorner 0\ncellsize 1\n"

fn with_tool(scene: fn()) { scenarios.run(main, autostart: false, scene) }

fn refused(message: Str) -> CommandResult {
  CommandResult { exit_code: 2, stderr: "landfill-check: {message}\n" }
}

test "counts the cells that have no reading" with scenarios {
  with_tool(() => {
    write_file("survey", "{header}0 -9999 2")
    expect run_command("survey") == CommandResult { stdout: "3 cells, 1 unsurveyed\n" }
  })
}

test "names a file that can't be read" with scenarios {
  with_tool(() => {
    write_file("short", "{header}1 2")
    expect run_command("short")
      == refused("short: the header calls for 3 cells, but the file has 2")
    expect run_command("missing") == refused("missing: no such file or folder")
  })
}
