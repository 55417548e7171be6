// These tests run the real main on a simulated machine.
import server/scenarios { CommandResult, read_file, run_command, write_file }

const docks = "dock,x_mm,y_mm,heading_deg\nEast,0,0,0\nNorth,500,500,90\n"
const header = "robot,dock,x_mm,y_mm,heading_deg\n"
const limits = "--along 10 --across 5 --heading 1"

// The first two pass. The third is too far to one side, and the last is turned too far.
const stops = header + "R1,East,8,0,0\nR1,North,500,508,90\nR2,North,508,500,90\nR2,East,0,0,358\n"

fn with_tool(scene: fn()) {
  scenarios.run(main, autostart: false, files: [("docks", docks), ("stops", stops)], scene)
}

test "the picture is printed, or saved" with scenarios {
  with_tool(() => {
    printed = run_command("docks stops {limits}")
    expect printed.exit_code == 0 and printed.stderr == ""
    expect printed.stdout.contains("Robot docking: 2 of 4 passed")
    expect run_command("docks stops {limits} -o plot.svg") == CommandResult {}
    expect read_file("plot.svg") == printed.stdout
  })
}

test "each limit applies to its own axis" with scenarios {
  with_tool(() => {
    for (options, count) in [
      ("--along 7.999 --across 5 --heading 1", "0 of 4"),
      ("--along 8 --across 8 --heading 1", "3 of 4"),
      ("--along 1 --across 1 --heading 2", "1 of 4"),
    ] {
      expect run_command("docks stops {options}").stdout.contains("Robot docking: {count} passed")
    }
  })
}

test "a tolerance can be as large as a coordinate, and no larger" with scenarios {
  with_tool(() => {
    expect run_command("docks stops --along 1e10 --across 1e10 --heading 180").stdout
      .contains("4 of 4 passed")
    expect run_command("docks stops --along 9e15 --across 5 --heading 1").exit_code == 2
  })
}

test "bad data is named, and the last picture is kept" with scenarios {
  with_tool(() => {
    write_file("plot.svg", "old")
    write_file("stops", header + "R1,West,0,0,0\n")
    expect run_command("docks stops {limits} -o plot.svg") == CommandResult {
      exit_code: 1,
      stderr: "dockscatter: stops: line 2: dock West isn't in the list of docks\n",
    }

    expect read_file("plot.svg") == "old"
  })
}

test "an input is never overwritten" with scenarios {
  with_tool(() => {
    for input in ["docks", "stops"] {
      expect run_command("docks stops {limits} -o ./{input}")
        == CommandResult { exit_code: 2, stderr: "dockscatter: --out would overwrite {input}\n" }
    }

    expect read_file("docks") == docks and read_file("stops") == stops
  })
}

test "a wrong command line, or a file that can't be used, has its own exit code" with scenarios {
  with_tool(() => {
    expect run_command("docks x {limits}")
      == CommandResult { exit_code: 2, stderr: "dockscatter: x: no such file or folder\n" }
    expect run_command("docks stops").exit_code == 2
    expect run_command("docks stops --along 0 --across 5 --heading 1").exit_code == 2
    expect run_command("docks stops --along 1 --across 5 --heading 181").exit_code == 2
    expect run_command("docks stops {limits} -o missing/plot.svg").exit_code == 3
  })
}
