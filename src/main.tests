// These tests run the real main on a simulated machine.
import server/scenarios { CommandResult, read_file, run_command, write_file }
import ./svg_text { card_of, warned_of, words_of }

const docks = "dock,x_mm,y_mm,heading_deg\nEast,0,0,0\nNorth,500,500,90\n"
const header = "robot,dock,x_mm,y_mm,heading_deg\n"
const limits = "--along 10 --across 5 --heading 1"

// The first two pass. The third is too far to one side, and the last is turned too far.
const stops = header + "R1,East,8,0,0\nR1,North,500,508,90\nR2,North,508,500,90\nR2,East,0,0,358\n"

fn with_tool(scene: fn()) {
  scenarios.run(main, autostart: false, files: [("docks", docks), ("stops", stops)], scene)
}

test "the picture is printed, or saved" with scenarios {
  with_tool(() => {
    printed = run_command("docks stops {limits}")
    expect printed.exit_code == 0 and printed.stderr == ""
    expect printed.stdout.contains("Robot docking: 2 of 4 passed")
    expect run_command("docks stops {limits} -o plot.svg") == CommandResult {}
    expect read_file("plot.svg") == printed.stdout
  })
}

test "a work order is printed in place of the picture, which is the same if it's saved"
    with scenarios {
  with_tool(() => {
    order = CommandResult {
      stdout: "2 of 4 passed\nInspect 2 robots + 2 docks (with R1): wide scatter\n"
        + "Line 4: R2 at North, 8 mm right\nLine 5: R2 at East, 2° clockwise\n",
    }

    expect run_command("docks stops {limits} --plan") == order
    expect run_command("docks stops {limits} --plan -o plot.svg") == order
    picture = run_command("docks stops {limits}").stdout
    expect read_file("plot.svg") == picture and picture.contains(">Wide scatter overall<")
  })
}

test "an error is the same with a work order, and none is printed" with scenarios {
  with_tool(() => {
    write_file("bad", stops + "R1,West,0,0,0\n")
    for (files, exit_code) in [
      ("docks bad", 1),
      ("docks missing", 2),
      ("docks stops -o stops", 2),
      ("docks stops -o missing/plot.svg", 3),
    ] {
      failed = run_command("{files} {limits} --plan")
      expect failed.stdout == "" and Int(failed.exit_code) == exit_code
      expect failed == run_command("{files} {limits}")
    }
  })
}

test "--shared takes docks or robots, and only with --plan" with scenarios {
  with_tool(() => {
    for options in [
      "--plan --shared both",
      "--plan --shared dock",
      "--plan --shared=",
      "--plan --shared",
      "--shared docks",
      "--shared robots",
    ] {
      failed = run_command("docks stops {limits} -o plot.svg {options}")
      expect failed.exit_code == 2 and failed.stdout == "" and read_file("plot.svg") is none
      expect failed.stderr.lines()[0].contains("--shared")
    }

    expect run_command("--help").stdout
      .lines()
      .any(line => line.starts_with("  --shared SIDE ") and line.contains("docks, robots"))
  })
}

test "each limit applies to its own axis" with scenarios {
  with_tool(() => {
    for (options, count) in [
      ("--along 7.999 --across 5 --heading 1", "0 of 4"),
      ("--along 8 --across 8 --heading 1", "3 of 4"),
      ("--along 1 --across 1 --heading 2", "1 of 4"),
    ] {
      expect run_command("docks stops {options}").stdout.contains("Robot docking: {count} passed")
    }
  })
}

test "a tolerance can be as large as a coordinate, and no larger" with scenarios {
  with_tool(() => {
    expect run_command("docks stops --along 1e10 --across 1e10 --heading 180").stdout
      .contains("4 of 4 passed")
    expect run_command("docks stops --along 9e15 --across 5 --heading 1").exit_code == 2
  })
}

test "bad data is named, and the last picture is kept" with scenarios {
  with_tool(() => {
    write_file("plot.svg", "old")
    write_file("stops", header + "R1,West,0,0,0\n")
    expect run_command("docks stops {limits} -o plot.svg") == CommandResult {
      exit_code: 1,
      stderr: "dockscatter: stops: line 2: dock West isn't in the list of docks\n",
    }

    expect read_file("plot.svg") == "old"
  })
}

test "a row that isn't UTF-8 is named" with scenarios {
  with_tool(() => {
    write_file("stops", concat([stops, "R", [0xe9], ",East,0,0,0\nR1,East,0,0,0\n"]))
    expect run_command("docks stops {limits}") == CommandResult {
      exit_code: 2,
      stderr: "dockscatter: stops: it isn't UTF-8 text, on line 6\n",
    }
  })
}

test "an input is never overwritten" with scenarios {
  with_tool(() => {
    for input in ["docks", "stops"] {
      expect run_command("docks stops {limits} -o ./{input}")
        == CommandResult { exit_code: 2, stderr: "dockscatter: --out would overwrite {input}\n" }
    }

    expect read_file("docks") == docks and read_file("stops") == stops
  })
}

test "a wrong command line, or a file that can't be used, has its own exit code" with scenarios {
  with_tool(() => {
    expect run_command("docks x {limits}")
      == CommandResult { exit_code: 2, stderr: "dockscatter: x: no such file or folder\n" }
    expect run_command("docks stops").exit_code == 2
    expect run_command("docks stops --along 0 --across 5 --heading 1").exit_code == 2
    expect run_command("docks stops --along 1 --across 5 --heading 181").exit_code == 2
    expect run_command("docks stops {limits} -o missing/plot.svg").exit_code == 3
  })
}

// D1 to D20 are three meters apart, and each is a quarter turn on from the last.
fn row_of_docks() -> Text {
  rows = List.filled_by(20, at => "D{at + 1},{3000 * at},0,{90 * (at % 4)}\n")
  "dock,x_mm,y_mm,heading_deg\n" + rows.join("")
}

// Runs the command on these stops at those docks, and passes on the picture that it saved.
fn with_picture(rows: Str, check: fn(Str)) {
  with_tool(() => {
    write_file("docks", row_of_docks())
    write_file("stops", header + rows.words().list().join("\n"))
    expect run_command("docks stops --along 10 --across 10 --heading 1 -o plot.svg")
      == CommandResult {}
    check(read_file("plot.svg") else panic("the picture was saved"))
  })
}

test "a perfect robot isn't at fault for differing from four that are long" with scenarios {
  rows = """
    R1,D1,12,-0.5,0 R1,D1,11,-1,0.1 R1,D1,11,0,0.1 R1,D1,11,1,-0.1 R1,D1,11,-1,0
    R2,D1,12.5,-1,-0.1 R2,D1,11,1,0 R2,D1,11,1,-0.1 R2,D1,11.5,1,-0.1 R2,D1,13,1,0
    R3,D1,11,-0.5,-0.1 R3,D1,13,-0.5,0 R3,D1,12.5,-0.5,0.1 R3,D1,11,1,0 R3,D1,13,-0.5,-0.1
    R4,D1,13,1,0.1 R4,D1,11.5,0,-0.1 R4,D1,13,-1,0.1 R4,D1,11,1,-0.1 R4,D1,12.5,1,0
    R5,D1,0,0.5,0.1 R5,D1,0.5,0,0 R5,D1,-0.5,-0.5,0.1 R5,D1,-0.5,-1,0.1 R5,D1,0,1,0
    """

  with_picture(rows, picture => {
    expect picture.contains("Robot docking: 5 of 25 passed")
    expect not picture.contains("at fault")
    expect card_of(picture, "Robot R5").contains(">Differs from its peers, but passed<")
    expect words_of(picture)
      .contains("|1|5 robots + D1|11.2 mm back|shared: adjust one side only|20|5|")
    expect not words_of(picture).contains("|Robot R5|11.3 mm forward")
  })
}

test "a robot that's 40 mm long in 4 stops of every 10 often goes astray" with scenarios {
  rows = """
    R1,D1,0,-0.5,0 R1,D1,-1,-1,0.1 R1,D1,-1,0,0.1 R1,D1,-1,1,-0.1 R1,D1,-1,-1,0 R1,D1,0.5,-1,-0.1
    R1,D1,-1,1,0 R1,D1,-1,1,-0.1 R1,D1,-0.5,1,-0.1 R1,D1,1,1,0 R1,D2,3000.5,-1,89.9
    R1,D2,3000.5,1,90 R1,D2,3000.5,0.5,90.1 R1,D2,2999,-1,90 R1,D2,3000.5,1,89.9 R1,D2,2999,1,90.1
    R1,D2,3000,-0.5,89.9 R1,D2,3001,1,90.1 R1,D2,2999,-1,89.9 R1,D2,2999,0.5,90
    R1,D3,6000,-0.5,180.1 R1,D3,5999.5,0,180 R1,D3,6000.5,0.5,180.1 R1,D3,6000.5,1,180.1
    R1,D3,6000,-1,180 R1,D3,6000,-0.5,180 R1,D3,5999,1,179.9 R1,D3,5999,-0.5,179.9
    R1,D3,6000,0.5,180 R1,D3,5999.5,1,180.1 R2,D1,-1,1,0.1 R2,D1,40,0,0.1 R2,D1,0,1,0
    R2,D1,41,0.5,-0.1 R2,D1,-1,0,0 R2,D1,-1,-1,0.1 R2,D1,40,1,0.1 R2,D1,0.5,0,0.1
    R2,D1,40.5,0,-0.1 R2,D1,0.5,0,-0.1 R2,D2,3001,1,90 R2,D2,3000.5,39,90 R2,D2,3000.5,-0.5,90
    R2,D2,2999.5,40.5,89.9 R2,D2,2999.5,-0.5,90 R2,D2,3000,1,89.9 R2,D2,2999,40.5,90
    R2,D2,3000,0.5,90.1 R2,D2,3000.5,40.5,89.9 R2,D2,3000.5,-1,89.9 R2,D3,6000.5,0.5,179.9
    R2,D3,5959.5,-1,179.9 R2,D3,6000,0,179.9 R2,D3,5960.5,-0.5,180.1 R2,D3,6000,-1,180.1
    R2,D3,6000,0.5,180.1 R2,D3,5959,-1,180.1 R2,D3,6001,-0.5,180.1 R2,D3,5959,-0.5,180
    R2,D3,5999.5,-0.5,179.9 R3,D1,0.5,0.5,-0.1 R3,D1,-0.5,-1,-0.1 R3,D1,0.5,-0.5,-0.1
    R3,D1,0,1,-0.1 R3,D1,-1,-1,0.1 R3,D1,-0.5,1,-0.1 R3,D1,0,1,-0.1 R3,D1,-1,-0.5,0.1
    R3,D1,0.5,-0.5,0.1 R3,D1,0,0,0.1 R3,D2,2999.5,0,89.9 R3,D2,2999.5,-1,90 R3,D2,2999.5,0.5,90
    R3,D2,3000.5,-1,89.9 R3,D2,3000,0,90 R3,D2,2999,-0.5,89.9 R3,D2,2999,-0.5,90
    R3,D2,2999,-0.5,89.9 R3,D2,3000,1,90.1 R3,D2,3000,-1,90.1 R3,D3,6000,0.5,180
    R3,D3,6000.5,-1,180.1 R3,D3,5999,0,180.1 R3,D3,6000.5,-1,179.9 R3,D3,6000.5,-0.5,180.1
    R3,D3,6000.5,0.5,180.1 R3,D3,5999.5,0,180.1 R3,D3,6001,1,180 R3,D3,5999.5,0,179.9
    R3,D3,5999,0,180 R4,D1,0,0,-0.1 R4,D1,-0.5,-1,-0.1 R4,D1,0.5,-0.5,0 R4,D1,-0.5,0.5,0.1
    R4,D1,1,-1,0 R4,D1,0,-1,0.1 R4,D1,-1,0.5,0.1 R4,D1,-0.5,0.5,-0.1 R4,D1,0.5,0,-0.1
    R4,D1,0.5,0.5,0 R4,D2,3000.5,-1,89.9 R4,D2,3001,-0.5,89.9 R4,D2,2999.5,1,90.1
    R4,D2,2999,-0.5,90.1 R4,D2,3000,0.5,89.9 R4,D2,2999,1,89.9 R4,D2,3001,-1,90.1
    R4,D2,2999,-1,90.1 R4,D2,2999.5,-0.5,89.9 R4,D2,3001,-0.5,90 R4,D3,6000.5,0,180.1
    R4,D3,6000.5,-1,180 R4,D3,6000,-1,180 R4,D3,6000.5,1,180.1 R4,D3,6000,-0.5,180.1
    R4,D3,5999,-1,180 R4,D3,5999,0.5,180.1 R4,D3,6000.5,-1,180.1 R4,D3,6001,-0.5,179.9
    R4,D3,5999,1,179.9
    """

  with_picture(rows, picture => {
    expect picture.contains("Robot docking: 108 of 120 passed") and warned_of(picture) == "Robot R2"
    expect card_of(picture, "Robot R2").contains(">Robot at fault: often goes astray<")
    expect card_of(picture, "Robot R2").contains(">12 wild stops<")
    for dock in 1..=3 {
      expect card_of(picture, "Dock D{dock}").contains(">4 wild stops<")
    }

    expect not card_of(picture, "Robot R1").contains("wild")
  })
}

test "a dock where 4 stops of every 10 are aborted often goes astray" with scenarios {
  rows = """
    R1,D1,0,-0.5,0 R1,D1,-1,-1,0.1 R1,D1,-1,0,0.1 R1,D1,-1,1,-0.1 R1,D1,-1,-1,0 R1,D1,0.5,-1,-0.1
    R1,D1,-1,1,0 R1,D1,-1,1,-0.1 R1,D1,-0.5,1,-0.1 R1,D1,1,1,0 R1,D2,3000.5,-1,89.9
    R1,D2,3000.5,-699,90 R1,D2,3000.5,0.5,90.1 R1,D2,2999,-701,90 R1,D2,3000.5,1,89.9
    R1,D2,2999,1,90.1 R1,D2,3000,-700.5,89.9 R1,D2,3001,1,90.1 R1,D2,2999,-701,89.9
    R1,D2,2999,0.5,90 R1,D3,6000,-0.5,180.1 R1,D3,5999.5,0,180 R1,D3,6000.5,0.5,180.1
    R1,D3,6000.5,1,180.1 R1,D3,6000,-1,180 R1,D3,6000,-0.5,180 R1,D3,5999,1,179.9
    R1,D3,5999,-0.5,179.9 R1,D3,6000,0.5,180 R1,D3,5999.5,1,180.1 R2,D1,-1,1,0.1 R2,D1,0,0,0.1
    R2,D1,0,1,0 R2,D1,1,0.5,-0.1 R2,D1,-1,0,0 R2,D1,-1,-1,0.1 R2,D1,0,1,0.1 R2,D1,0.5,0,0.1
    R2,D1,0.5,0,-0.1 R2,D1,0.5,0,-0.1 R2,D2,3001,1,90 R2,D2,3000.5,-701,90 R2,D2,3000.5,-0.5,90
    R2,D2,2999.5,-699.5,89.9 R2,D2,2999.5,-0.5,90 R2,D2,3000,1,89.9 R2,D2,2999,-699.5,90
    R2,D2,3000,0.5,90.1 R2,D2,3000.5,-699.5,89.9 R2,D2,3000.5,-1,89.9 R2,D3,6000.5,0.5,179.9
    R2,D3,5999.5,-1,179.9 R2,D3,6000,0,179.9 R2,D3,6000.5,-0.5,180.1 R2,D3,6000,-1,180.1
    R2,D3,6000,0.5,180.1 R2,D3,5999,-1,180.1 R2,D3,6001,-0.5,180.1 R2,D3,5999,-0.5,180
    R2,D3,5999.5,-0.5,179.9 R3,D1,0.5,0.5,-0.1 R3,D1,-0.5,-1,-0.1 R3,D1,0.5,-0.5,-0.1
    R3,D1,0,1,-0.1 R3,D1,-1,-1,0.1 R3,D1,-0.5,1,-0.1 R3,D1,0,1,-0.1 R3,D1,-1,-0.5,0.1
    R3,D1,0.5,-0.5,0.1 R3,D1,0,0,0.1 R3,D2,2999.5,0,89.9 R3,D2,2999.5,-701,90 R3,D2,2999.5,0.5,90
    R3,D2,3000.5,-701,89.9 R3,D2,3000,0,90 R3,D2,2999,-0.5,89.9 R3,D2,2999,-700.5,90
    R3,D2,2999,-0.5,89.9 R3,D2,3000,-699,90.1 R3,D2,3000,-1,90.1 R3,D3,6000,0.5,180
    R3,D3,6000.5,-1,180.1 R3,D3,5999,0,180.1 R3,D3,6000.5,-1,179.9 R3,D3,6000.5,-0.5,180.1
    R3,D3,6000.5,0.5,180.1 R3,D3,5999.5,0,180.1 R3,D3,6001,1,180 R3,D3,5999.5,0,179.9
    R3,D3,5999,0,180
    """

  with_picture(rows, picture => {
    expect picture.contains("Robot docking: 78 of 90 passed") and warned_of(picture) == "Dock D2"
    expect card_of(picture, "Dock D2").contains(">Dock at fault: often goes astray<")
    expect card_of(picture, "Dock D2").contains(">12 wild stops<")
    for robot in 1..=3 {
      expect card_of(picture, "Robot R{robot}").contains(">4 wild stops<")
    }
  })
}

test "a lone pair's wild stops are counted, and neither is blamed" with scenarios {
  rows = """
    R1,D1,0,-0.5,0 R1,D1,-701,-1,0.1 R1,D1,-1,0,0.1 R1,D1,-701,1,-0.1 R1,D1,-1,-1,0
    R1,D1,0.5,-1,-0.1 R1,D1,-701,1,0 R1,D1,-1,1,-0.1 R1,D1,-700.5,1,-0.1 R1,D1,1,1,0
    """

  with_picture(rows, picture => {
    expect picture.count("class='target'") == 1 and not picture.contains("at fault")
    expect words_of(card_of(picture, "R1 + D1")).contains("|6 of 10 passed|")
    expect card_of(picture, "R1 + D1").contains(">4 wild stops<")
  })
}

test "a robot that stops once at each of 20 docks, and fails widely at 10, is at fault"
    with scenarios {
  rows = """
    R1,D1,0,-0.5,0 R1,D2,3001,-1,90.1 R1,D3,6001,0,180.1 R1,D4,9001,1,269.9 R1,D5,11999,-1,0
    R1,D6,15001,0.5,89.9 R1,D7,18001,-1,180 R1,D8,21001,1,269.9 R1,D9,23999.5,1,-0.1
    R1,D10,26999,1,90 R1,D11,30001,0.5,179.9 R1,D12,32999.5,-1,270 R1,D13,36000.5,-0.5,0.1
    R1,D14,38999,-1,90 R1,D15,41999,0.5,179.9 R1,D16,45001,-1,270.1 R1,D17,47999.5,0,-0.1
    R1,D18,51001,1,90.1 R1,D19,54001,-1,179.9 R1,D20,57001,-0.5,270 R2,D1,0,3.5,0.1
    R2,D2,3000,-15.5,90 R2,D3,6000.5,3.5,180.1 R2,D4,8999,-15.5,270.1 R2,D5,12000,4,0
    R2,D6,14999.5,-16,90 R2,D7,17999,4,179.9 R2,D8,21000.5,-17,269.9 R2,D9,24000,2.5,0
    R2,D10,27001,-15.5,90.1 R2,D11,30001,2,180.1 R2,D12,33000,-16,270.1 R2,D13,36000,4,0
    R2,D14,38999.5,-15,89.9 R2,D15,42001,3,180 R2,D16,44999,-15,270.1 R2,D17,48000,4,0.1
    R2,D18,51000,-15.5,90.1 R2,D19,53999.5,3,179.9 R2,D20,57000,-16.5,269.9 R3,D1,1,-1,0
    R3,D2,3000.5,-1,90 R3,D3,6000.5,0.5,180 R3,D4,9000.5,-0.5,269.9 R3,D5,11999.5,0.5,0
    R3,D6,15000,1,89.9 R3,D7,17999.5,-1,180 R3,D8,21000,-0.5,270.1 R3,D9,24000.5,-0.5,-0.1
    R3,D10,27000.5,-1,89.9 R3,D11,30000.5,0.5,179.9 R3,D12,33001,-0.5,269.9 R3,D13,36000,0,-0.1
    R3,D14,38999.5,-0.5,90.1 R3,D15,42000,-1,180.1 R3,D16,44999.5,0,270.1 R3,D17,48001,1,0.1
    R3,D18,50999.5,-1,90.1 R3,D19,53999,-0.5,180 R3,D20,57000.5,-0.5,269.9 R4,D1,0.5,0.5,-0.1
    R4,D2,3001,-0.5,89.9 R4,D3,5999.5,0.5,179.9 R4,D4,9001,0,269.9 R4,D5,11999,-1,0.1
    R4,D6,14999,-0.5,89.9 R4,D7,18000,-1,179.9 R4,D8,20999.5,1,270.1 R4,D9,24000.5,-0.5,0.1
    R4,D10,27000,0,90.1 R4,D11,30000,-0.5,179.9 R4,D12,33000.5,1,270 R4,D13,36000.5,0.5,0
    R4,D14,39000.5,-1,89.9 R4,D15,42000,0,180 R4,D16,45001,0.5,269.9 R4,D17,47999.5,1,0
    R4,D18,50999,-0.5,89.9 R4,D19,53999,0,180.1 R4,D20,57000,1,270.1 R5,D1,0,-0.5,0
    R5,D2,2999,-0.5,90.1 R5,D3,5999,0,180.1 R5,D4,9001,0.5,269.9 R5,D5,11999.5,0.5,0.1
    R5,D6,15000.5,-0.5,90.1 R5,D7,17999.5,0,180.1 R5,D8,20999,1,270 R5,D9,24000.5,0,-0.1
    R5,D10,27000,1,90 R5,D11,30000,0,179.9 R5,D12,32999,0.5,269.9 R5,D13,36000.5,-0.5,0
    R5,D14,38999.5,-0.5,90.1 R5,D15,41999,1,180 R5,D16,44999,0,270.1 R5,D17,47999,0.5,0.1
    R5,D18,50999.5,-0.5,89.9 R5,D19,53999.5,0,179.9 R5,D20,57000.5,-0.5,270
    """

  with_picture(rows, picture => {
    expect picture.contains("Robot docking: 90 of 100 passed") and not picture.contains("wild stop")
    expect warned_of(picture) == "Robot R2"
    expect card_of(picture, "Robot R2").contains(">Robot at fault: wide scatter<")
    expect card_of(picture, "5 robots + 20 docks (with R1)").contains(">No clear shared fault<")
  })
}

// Runs the command with --plan on these stops at those docks, and saves the picture too.
fn expect_order(rows: Str, order: Str) {
  write_file("docks", row_of_docks())
  write_file("stops", header + rows.replace(" ", "\n"))
  expect run_command("docks stops --along 10 --across 10 --heading 1 --plan -o plot.svg")
    == CommandResult { stdout: "{order}\n" }
}

test "one pairing's aborted stops are listed, get nobody blamed and zoom out no plot"
    with scenarios {
  rows = """
    R1,D1,1,0,0.1 R1,D1,-1,0,-0.1 R1,D1,0,1,-0.1 R1,D1,0,-1,0.1 R1,D1,1,0,0.1 R1,D1,-1,0,-0.1
    R1,D1,0,1,-0.1 R1,D1,0,-1,0.1 R1,D1,1,0,0.1 R1,D1,-1,0,-0.1 R1,D2,3000,1,90.1 R1,D2,3000,-1,89.9
    R1,D2,2999,0,89.9 R1,D2,3001,0,90.1 R1,D2,3000,1,90.1 R1,D2,3000,-1,89.9 R1,D2,2999,0,89.9
    R1,D2,3001,0,90.1 R1,D2,3000,1,90.1 R1,D2,3000,-1,89.9 R1,D3,5999,0,180.1 R1,D3,6001,0,179.9
    R1,D3,6000,-1,179.9 R1,D3,6000,1,180.1 R1,D3,5999,0,180.1 R1,D3,6001,0,179.9 R1,D3,6000,-1,179.9
    R1,D3,6000,1,180.1 R1,D3,5999,0,180.1 R1,D3,6001,0,179.9 R2,D1,1,0,0.1 R2,D1,-1,0,-0.1
    R2,D1,0,1,-0.1 R2,D1,0,-1,0.1 R2,D1,1,0,0.1 R2,D1,-1,0,-0.1 R2,D1,0,1,-0.1 R2,D1,0,-1,0.1
    R2,D1,1,0,0.1 R2,D1,-1,0,-0.1 R2,D2,3000,1,90.1 R2,D2,3000,-1,89.9 R2,D2,2999,0,89.9
    R2,D2,3001,0,90.1 R2,D2,3000,1,90.1 R2,D2,3000,-1,89.9 R2,D2,3000,-700,90 R2,D2,3000,-700,90
    R2,D2,3000,-700,90 R2,D2,3000,-700,90 R2,D3,5999,0,180.1 R2,D3,6001,0,179.9 R2,D3,6000,-1,179.9
    R2,D3,6000,1,180.1 R2,D3,5999,0,180.1 R2,D3,6001,0,179.9 R2,D3,6000,-1,179.9 R2,D3,6000,1,180.1
    R2,D3,5999,0,180.1 R2,D3,6001,0,179.9 R3,D1,1,0,0.1 R3,D1,-1,0,-0.1 R3,D1,0,1,-0.1
    R3,D1,0,-1,0.1 R3,D1,1,0,0.1 R3,D1,-1,0,-0.1 R3,D1,0,1,-0.1 R3,D1,0,-1,0.1 R3,D1,1,0,0.1
    R3,D1,-1,0,-0.1 R3,D2,3000,1,90.1 R3,D2,3000,-1,89.9 R3,D2,2999,0,89.9 R3,D2,3001,0,90.1
    R3,D2,3000,1,90.1 R3,D2,3000,-1,89.9 R3,D2,2999,0,89.9 R3,D2,3001,0,90.1 R3,D2,3000,1,90.1
    R3,D2,3000,-1,89.9 R3,D3,5999,0,180.1 R3,D3,6001,0,179.9 R3,D3,6000,-1,179.9 R3,D3,6000,1,180.1
    R3,D3,5999,0,180.1 R3,D3,6001,0,179.9 R3,D3,6000,-1,179.9 R3,D3,6000,1,180.1 R3,D3,5999,0,180.1
    R3,D3,6001,0,179.9 R4,D1,1,0,0.1 R4,D1,-1,0,-0.1 R4,D1,0,1,-0.1 R4,D1,0,-1,0.1 R4,D1,1,0,0.1
    R4,D1,-1,0,-0.1 R4,D1,0,1,-0.1 R4,D1,0,-1,0.1 R4,D1,1,0,0.1 R4,D1,-1,0,-0.1 R4,D2,3000,1,90.1
    R4,D2,3000,-1,89.9 R4,D2,2999,0,89.9 R4,D2,3001,0,90.1 R4,D2,3000,1,90.1 R4,D2,3000,-1,89.9
    R4,D2,2999,0,89.9 R4,D2,3001,0,90.1 R4,D2,3000,1,90.1 R4,D2,3000,-1,89.9 R4,D3,5999,0,180.1
    R4,D3,6001,0,179.9 R4,D3,6000,-1,179.9 R4,D3,6000,1,180.1 R4,D3,5999,0,180.1 R4,D3,6001,0,179.9
    R4,D3,6000,-1,179.9 R4,D3,6000,1,180.1 R4,D3,5999,0,180.1 R4,D3,6001,0,179.9 R5,D1,1,0,0.1
    R5,D1,-1,0,-0.1 R5,D1,0,1,-0.1 R5,D1,0,-1,0.1 R5,D1,1,0,0.1 R5,D1,-1,0,-0.1 R5,D1,0,1,-0.1
    R5,D1,0,-1,0.1 R5,D1,1,0,0.1 R5,D1,-1,0,-0.1 R5,D2,3000,1,90.1 R5,D2,3000,-1,89.9
    R5,D2,2999,0,89.9 R5,D2,3001,0,90.1 R5,D2,3000,1,90.1 R5,D2,3000,-1,89.9 R5,D2,2999,0,89.9
    R5,D2,3001,0,90.1 R5,D2,3000,1,90.1 R5,D2,3000,-1,89.9 R5,D3,5999,0,180.1 R5,D3,6001,0,179.9
    R5,D3,6000,-1,179.9 R5,D3,6000,1,180.1 R5,D3,5999,0,180.1 R5,D3,6001,0,179.9 R5,D3,6000,-1,179.9
    R5,D3,6000,1,180.1 R5,D3,5999,0,180.1 R5,D3,6001,0,179.9
    """

  order = """
    146 of 150 passed
    Line 48: R2 at D2, 700 mm back (wild)
    Line 49: R2 at D2, 700 mm back (wild)
    Line 50: R2 at D2, 700 mm back (wild)
    Line 51: R2 at D2, 700 mm back (wild)
    """

  with_tool(() => {
    expect_order(rows, order)
    picture = read_file("plot.svg") else panic("the picture was saved")
    expect warned_of(picture) == "" and not picture.contains("zoomed out")
    for title in ["Robot R2", "Dock D2", "5 robots + 3 docks (with R1)"] {
      card = card_of(picture, title)
      expect card.contains(">4 wild stops<") and card.contains(">350.5 mm radius<")
      expect card.contains("class='pointer' d='{"M0 125L-4 115L4 115z".repeat(4)}'")
    }
  })
}

// Returns a row for each of these misses along the dock, in millimeters, as many times as asked.
fn repeated(robot: Int, dock: Int, times: Int, misses: [Int]) -> Text {
  misses.map(miss => "R{robot},D{dock},{miss},0,0\n").join("").repeat(times)
}

// The same at each of four docks.
fn at_four_docks(robot: Int, times: Int, misses: [Int]) -> Text {
  [1, 2, 3, 4].map(dock => repeated(robot, dock, times, misses)).join("")
}

// Returns the work order's lines for these rows of the file, which take turns at the misses.
fn listed(first: Int, count: Int, pairing: Str, misses: [Str]) -> Text {
  List.filled_by(count, at => "Line {first + at}: {pairing}, {misses[at % misses.size]}\n").join("")
}

// Runs the command at four docks that are all in one place, and passes on the picture.
fn with_order(rows: [Text], order: [Text], check: fn(Str)) {
  with_tool(() => {
    write_file("docks", "dock,x_mm,y_mm,heading_deg\nD1,0,0,0\nD2,0,0,0\nD3,0,0,0\nD4,0,0,0\n")
    write_file("stops", header + rows.join(""))
    expect run_command("docks stops --along 10 --across 8 --heading 1 --plan -o plot.svg")
      == CommandResult { stdout: order.join("") }
    picture = read_file("plot.svg") else panic("the picture was saved")
    expect not picture.contains("far off")
    check(picture)
  })
}

const aborted = ["700 mm back (wild)"]

test "a robot that aborts two stops of three, at a dock where they all abort, gets no step"
    with scenarios {
  rows = [
    repeated(1, 1, 3, [-700]) + repeated(1, 1, 7, [0]),
    repeated(2, 1, 3, [-700]) + repeated(2, 1, 7, [0]),
    repeated(3, 1, 1, [-700, -700, 0]),
    repeated(1, 2, 10, [0]) + repeated(2, 2, 10, [0]),
  ]

  order: List<Text> = [
    "35 of 43 passed\nInspect Dock D1: often goes astray\n",
    listed(2, 3, "R1 at D1", aborted),
    listed(12, 3, "R2 at D1", aborted),
    listed(22, 2, "R3 at D1", aborted),
  ]

  with_order(rows, order, picture => {
    expect warned_of(picture) == "Dock D1" and picture.contains(": 8 wild stops.")
    expect card_of(picture, "Dock D1").contains(">Dock at fault: often goes astray<")
  })
}

test "a robot that aborts 5 to 7 stops of 10 at each dock is only inspected" with scenarios {
  var rows = List<Text>()
  var order: List<Text> = ["96 of 120 passed\nInspect Robot R1: often goes astray\n"]
  for at, count in [6, 7, 6, 5] {
    rows.push(repeated(1, at + 1, count, [-700]) + repeated(1, at + 1, 10 - count, [0]))
    order.push(listed(2 + 10 * at, count, "R1 at D{at + 1}", aborted))
  }

  with_order(rows + [2, 3].map(robot => at_four_docks(robot, 5, [-1, 1])), order, picture => {
    expect warned_of(picture) == "Robot R1" and picture.contains(": 24 wild stops.")
    expect card_of(picture, "Robot R1").contains(">Robot at fault: often goes astray<")
  })
}

test "one bad pairing at a busy dock gets nobody blamed or adjusted" with scenarios {
  var rows =
    [1, 2, 3, 4].map(robot => repeated(robot, 1, 15, if robot == 1 { [14, 16] } else { [-1, 1] }))
  for robot in 1..=4 { rows += [2, 3, 4].map(dock => repeated(robot, dock, 1, [0])) }
  order: List<Text> = [
    "102 of 132 passed\n",
    listed(2, 30, "R1 at D1", ["14 mm forward", "16 mm forward"]),
  ]
  with_order(rows, order, picture => {
    expect warned_of(picture) == "" and not picture.contains("wild stop")
    expect card_of(picture, "Robot R1").contains(">Its offset changes from dock to dock<")
  })
}

test "one 25 mm miss in 40 stops is listed, and gets nobody inspected" with scenarios {
  rows = [repeated(1, 1, 1, [25, 0])]
    + [2, 3, 4].map(dock => repeated(1, dock, 1, [-1, 1]))
    + [2, 3, 4, 5].map(robot => at_four_docks(robot, 1, [-1, 1]))
  with_order(rows, ["39 of 40 passed\nLine 2: R1 at D1, 25 mm forward\n"], picture => {
    expect warned_of(picture) == "" and not picture.contains("wild stop")
  })
}

test "a pairing that fails all its 30 stops is said to be off, among pairings tried once"
    with scenarios {
  rows = [repeated(1, 1, 15, [19, 21]), repeated(2, 2, 15, [-1, 1]), repeated(3, 3, 15, [-1, 1])]
    + [(1, 2), (1, 3), (2, 1), (2, 3), (3, 1), (3, 2)].map(it => repeated(it.0, it.1, 1, [0]))
  order: List<Text> = [
    "66 of 96 passed\n",
    listed(2, 30, "R1 at D1", ["19 mm forward", "21 mm forward"]),
  ]
  with_order(rows, order, picture => {
    expect warned_of(picture) == "" and not picture.contains("wild stop")
    expect card_of(picture, "Robot R1").contains(">Its offset changes from dock to dock<")
    expect card_of(picture, "Dock D1").contains(">Its offset changes from robot to robot<")
    expect picture.count("offset changes") == 2
    expect picture.contains(">Some robot and dock pairings are off<")
  })
}

// Returns the lines for a robot that misses to either side by turns, this often at each of four
// docks.
fn scattered_lines(first: Int, robot: Int, count: Int, miss: Int) -> Text {
  (back, forward) = ("{miss} mm back", "{miss} mm forward")
  List
    .filled_by(4, at => listed(first + count * at, count, "R{robot} at D{at + 1}", [back, forward]))
    .join("")
}

test "a shaky robot doesn't hide another's steady offset" with scenarios {
  rows = [(1, [11, 13]), (2, [-1, 1]), (3, [-1, 1]), (4, [-30, 30])].map(
    ((robot, misses)) => at_four_docks(robot, 2, misses)
  )
  order: List<Text> = [
    "32 of 64 passed\nStep 1: 16 in, 0 out, 48 would pass\n  Robot R1: 12 mm back\n",
    "Inspect Robot R4: wide scatter\n",
    scattered_lines(50, 4, 4, 30),
  ]

  with_order(rows, order, picture => {
    expect warned_of(picture) == "Robot R1, Robot R4" and not picture.contains("wild stop")
    expect card_of(picture, "Robot R1").contains(">Robot at fault: steady offset<")
    expect card_of(picture, "Robot R4").contains(">Robot at fault: wide scatter<")
  })
}

test "a shaky robot doesn't hide a dock's steady offset" with scenarios {
  rows = [1, 2, 3].map(robot => repeated(robot, 1, 2, [11, 13]))
    + [1, 2, 3].flat_map(robot => [2, 3, 4].map(dock => repeated(robot, dock, 2, [-1, 1])))
    + [1, 2, 3, 4].map(dock => repeated(4, dock, 2, if dock == 1 { [-16, 40] } else { [-28, 28] }))
  order: List<Text> = [
    "36 of 64 passed\nStep 1: 12 in, 0 out, 48 would pass\n  Dock D1: 12 mm back\n",
    "Inspect Robot R4: wide scatter\n",
    scattered_lines(50, 4, 4, 28),
  ]

  with_order(rows, order, picture => {
    expect warned_of(picture) == "Robot R4, Dock D1" and not picture.contains("wild stop")
    expect card_of(picture, "Dock D1").contains(">Dock at fault: steady offset<")
    expect card_of(picture, "Robot R4").contains(">Robot at fault: wide scatter<")
  })
}

test "a shaky robot doesn't hide another that scatters less" with scenarios {
  rows = [(1, 40), (2, 15), (3, 1), (4, 1), (5, 1)].map(((robot, miss)) => at_four_docks(robot, 5, [
    -miss,
    miss,
  ]))
  order: List<Text> = [
    "120 of 200 passed\nInspect Robot R1: wide scatter\nInspect Robot R2: wide scatter\n",
    scattered_lines(2, 1, 10, 40),
    scattered_lines(42, 2, 10, 15),
  ]

  with_order(rows, order, picture => {
    expect warned_of(picture) == "Robot R1, Robot R2" and not picture.contains("wild stop")
    expect picture.count(">Robot at fault: wide scatter<") == 2
  })
}
