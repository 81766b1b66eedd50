// These tests run the real main on a simulated machine.
import server/scenarios { CommandResult, run_command, start_command }

fn with_tool(scene: fn()) { scenarios.run(main, autostart: false, scene) }

// Runs the command, and returns its rows without the header.
fn rows(arguments: Str) -> List<Text> {
  result = run_command(arguments)
  expect result.exit_code == 0 and result.stderr == ""
  result.stdout.lines()[1..].map(line => "{line}")
}

fn shares(row: Str) -> List<Int> {
  row.words().list()[4..].map(word => word.to_int() else panic("a share is a number"))
}

test "each gas is printed as it really is, in shares that sum to a million" with scenarios {
  well = each(Well.all)
  with_tool(() => {
    printed = rows("--cycles 3 --drift 1 --gas {well.name}")
    expect printed.size == 3 and printed.all(row => shares(row).sum() == 1_000_000)
    for at, share in well_gas(well).shares {
      expect (shares(printed[2])[at] - share).abs() <= share / 200 + 10
    }
  })
}

test "the options set the valve, the drift and the schedule" with scenarios {
  with_tool(() => {
    expect rows("--cycles 5 --backflush 15s --drift -4 --samples 1").map(row => row[17..33]) == [
      "reference 15.00s",
      "reference 19.34s",
      "sample    19.12s",
      "reference 19.12s",
      "sample    18.74s",
    ]
  })
}

test "a seed repeats its noise" with scenarios {
  with_tool(() => {
    expect rows("--cycles 1 --seed 5") == rows("--cycles 1 --seed 5")
    expect rows("--cycles 1 --seed 5") != rows("--cycles 1 --seed -5")
  })
}

test "an option out of range is refused before anything runs" with scenarios {
  option = each(
    "--cycles 0",
    "--samples 0",
    "--drift 41",
    "--drift -41",
    "--backflush 11.9s",
    "--backflush 29s",
    "--gas air",
  )

  with_tool(() => {
    result = run_command(option)
    expect result.exit_code == 2
      and result.stdout == ""
      and result.stderr.contains(option.cut(' ').0)
  })
}

test "a reader that goes away ends the tool with 141" with scenarios {
  with_tool(() => {
    process = start_command("--cycles 1")
    process.close_output()
    expect process.wait_for_exit(1m) == 141
  })
}
