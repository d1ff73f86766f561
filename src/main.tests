// These tests run the real main on a simulated machine.
import server/scenarios { CommandResult, run_command, write_file }

const cup = "name Cup\npoint 0 80\npoint 50 80\nstamp box square 10x10\nstamp moon dot 30x30\n"

fn with_tool(scene: fn()) {
  scenarios.run(main, autostart: false, files: [("cup", cup)], scene)
}

test "prints the rings, and where each stamp fits" with scenarios {
  expected = """
    Cup: 3 rings, 54 impressions, symmetry 6, every count a multiple of 18

    ring  stamp  count  on the spokes  height  along wall  least gap
       3  box       18  space            38.0        38.0        4.0
       2  box       18  impression       24.0        24.0        4.0
       1  box       18  space            11.0        11.0        4.0

    Where each stamp fits, in mm along the wall from the foot:
      box: 5.0 to 45.0
      moon: nowhere, since the wall is too curved, narrow or short

    """
  with_tool(() => {
    expect run_command("cup") == CommandResult { stdout: expected }
  })
}

test "the command line's symmetry replaces the file's" with scenarios {
  with_tool(() => {
    expect run_command("cup -s 5").stdout.starts_with("Cup: 3 rings, 60 impressions, symmetry 5,")
    expect run_command("cup -s 21").stdout.starts_with("Cup: no stamp fits this pot")
  })
}

test "each mistake has its message and exit code" with scenarios {
  with_tool(() => {
    write_file("bad", "point 0 80\ngap\n")
    expect run_command("bad")
      == CommandResult { exit_code: 1, stderr: "bands: bad: line 2: expected `gap MM`\n" }
    expect run_command("x")
      == CommandResult { exit_code: 2, stderr: "bands: \"x\": no such file or folder\n" }
    expect run_command("cup -s 0")
      == CommandResult { exit_code: 2, stderr: "bands: --symmetry must be 1 to 360 (see --help)\n" }
  })
}
