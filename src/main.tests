// Tests the options, the files and the exit codes, on a simulated machine. Whole trials are run in
// end_to_end/.
import server/scenarios { CommandResult, read_file, run_command, write_file }

const docks = "dock,x_mm,y_mm,heading_deg\nEast,0,0,0\nNorth,500,500,90\n"
const header = "robot,dock,x_mm,y_mm,heading_deg\n"
const limits = "--along 10 --across 5 --heading 1"

// The first two pass. The third is too far to one side, and the last is turned too far.
const stops = header + "R1,East,8,0,0\nR1,North,500,508,90\nR2,North,508,500,90\nR2,East,0,0,358\n"

fn with_tool(scene: fn()) {
  scenarios.run(main, autostart: false, files: [("docks", docks), ("stops", stops)], scene)
}

test "the picture is printed, or saved" with scenarios {
  with_tool(() => {
    printed = run_command("docks stops {limits}")
    expect printed.exit_code == 0 and printed.stderr == ""
    expect printed.stdout.contains("Robot docking: 2 of 4 passed")
    expect run_command("docks stops {limits} -o plot.svg") == CommandResult {}
    expect read_file("plot.svg") == printed.stdout
  })
}

test "a work order is printed in place of the picture, which is the same if it's saved"
    with scenarios {
  with_tool(() => {
    order = CommandResult {
      stdout: "2 of 4 passed\nInspect 2 robots + 2 docks (with R1): wide scatter\n"
        + "Line 4: R2 at North, 8 mm right\nLine 5: R2 at East, 2° clockwise\n",
    }

    expect run_command("docks stops {limits} --plan") == order
    expect run_command("docks stops {limits} --plan -o plot.svg") == order
    picture = run_command("docks stops {limits}").stdout
    expect read_file("plot.svg") == picture and picture.contains(">Wide scatter overall<")
  })
}

test "an error is the same with a work order, and none is printed" with scenarios {
  with_tool(() => {
    write_file("bad", stops + "R1,West,0,0,0\n")
    for (files, exit_code) in [
      ("docks bad", 1),
      ("docks missing", 2),
      ("docks stops -o stops", 2),
      ("docks stops -o missing/plot.svg", 3),
    ] {
      failed = run_command("{files} {limits} --plan")
      expect failed.stdout == "" and Int(failed.exit_code) == exit_code
      expect failed == run_command("{files} {limits}")
    }
  })
}

test "--shared takes docks or robots, and only with --plan" with scenarios {
  with_tool(() => {
    for options in [
      "--plan --shared both",
      "--plan --shared dock",
      "--plan --shared=",
      "--plan --shared",
      "--shared docks",
      "--shared robots",
    ] {
      failed = run_command("docks stops {limits} -o plot.svg {options}")
      expect failed.exit_code == 2 and failed.stdout == "" and read_file("plot.svg") is none
      expect failed.stderr.lines()[0].contains("--shared")
    }

    expect run_command("--help").stdout
      .lines()
      .any(line => line.starts_with("  --shared SIDE ") and line.contains("docks, robots"))
  })
}

test "each limit applies to its own axis" with scenarios {
  with_tool(() => {
    for (options, count) in [
      ("--along 7.999 --across 5 --heading 1", "0 of 4"),
      ("--along 8 --across 8 --heading 1", "3 of 4"),
      ("--along 1 --across 1 --heading 2", "1 of 4"),
    ] {
      expect run_command("docks stops {options}").stdout.contains("Robot docking: {count} passed")
    }
  })
}

test "a tolerance can be as large as a coordinate, and no larger" with scenarios {
  with_tool(() => {
    expect run_command("docks stops --along 1e10 --across 1e10 --heading 180").stdout
      .contains("4 of 4 passed")
    expect run_command("docks stops --along 9e15 --across 5 --heading 1").exit_code == 2
  })
}

test "bad data is named, and the last picture is kept" with scenarios {
  with_tool(() => {
    write_file("plot.svg", "old")
    write_file("stops", header + "R1,West,0,0,0\n")
    expect run_command("docks stops {limits} -o plot.svg") == CommandResult {
      exit_code: 1,
      stderr: "dockscatter: stops: line 2: dock West isn't in the list of docks\n",
    }

    expect read_file("plot.svg") == "old"
  })
}

test "a row that isn't UTF-8 is named" with scenarios {
  with_tool(() => {
    write_file("stops", concat([stops, "R", [0xe9], ",East,0,0,0\nR1,East,0,0,0\n"]))
    expect run_command("docks stops {limits}") == CommandResult {
      exit_code: 2,
      stderr: "dockscatter: stops: it isn't UTF-8 text, on line 6\n",
    }
  })
}

test "an input is never overwritten" with scenarios {
  with_tool(() => {
    for input in ["docks", "stops"] {
      expect run_command("docks stops {limits} -o ./{input}")
        == CommandResult { exit_code: 2, stderr: "dockscatter: --out would overwrite {input}\n" }
    }

    expect read_file("docks") == docks and read_file("stops") == stops
  })
}

test "a wrong command line, or a file that can't be used, has its own exit code" with scenarios {
  with_tool(() => {
    expect run_command("docks x {limits}")
      == CommandResult { exit_code: 2, stderr: "dockscatter: x: no such file or folder\n" }
    expect run_command("docks stops").exit_code == 2
    expect run_command("docks stops --along 0 --across 5 --heading 1").exit_code == 2
    expect run_command("docks stops --along 1 --across 5 --heading 181").exit_code == 2
    expect run_command("docks stops {limits} -o missing/plot.svg").exit_code == 3
  })
}

const with_plan = "docks stops --along 10 --across 8 --heading 1 --plan"

test "a spreadsheet's file is read, and each stop is judged in its dock's frame to a thousandth"
    with scenarios {
  with_tool(() => {
    write_file("docks", docks + "West,9000,0,-180\nSouth,0,9000,270\nUnused,1,1,1\n")
    rows = [
      "\u{feff}Run, Dock ,ROBOT,heading_deg,X_mm,y_mm",
      "1,East,R1,359,10,-8",
      `2, North ,"R,2",90,491.999,500`,
      ",,,,,",
      "3,West,R3,178.999,9000,0",
      "4,South,R4,-90,0,9010.001",
    ]

    write_file("stops", rows.join("\r\n") + "\r\n")
    order = """
      1 of 4 passed
      Line 3: R,2 at North, 8.001 mm left
      Line 5: R3 at West, 1.001° clockwise
      Line 6: R4 at South, 10.001 mm back
      """

    expect run_command(with_plan) == CommandResult { stdout: "{order}\n" }
  })
}

test "a bad row's line counts a blank one" with scenarios {
  with_tool(() => {
    write_file("docks", "dock,x_mm,y_mm,heading_deg\nD1,0,0,0\n")
    write_file("stops", header + "R1,D1,1,0,0\n\nR1,D7,0,0,0\n")
    expect run_command(with_plan) == CommandResult {
      exit_code: 1,
      stderr: "dockscatter: stops: line 4: dock D7 isn't in the list of docks\n",
    }
  })
}

test "no work order is printed if the picture would overwrite an input, or can't be saved"
    with scenarios {
  with_tool(() => {
    one_stop = header + "R1,D1,1,0,0\n"
    write_file("docks", "dock,x_mm,y_mm,heading_deg\nD1,0,0,0\n")
    write_file("stops", one_stop)
    expect run_command("{with_plan} -o ./stops")
      == CommandResult { exit_code: 2, stderr: "dockscatter: --out would overwrite stops\n" }
    expect read_file("stops") == one_stop

    unsaved = run_command("{with_plan} -o missing/plot.svg")
    expect unsaved.exit_code == 3 and unsaved.stdout == ""
    expect unsaved.stderr.starts_with("dockscatter: the picture wasn't written: ")
  })
}
