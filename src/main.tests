// These tests run the real main on a simulated machine.
import server/scenarios { CommandResult, check_all_or_nothing, read_file, run_command, write_file }

// A hill of density 2400 kg/m³, with a few hundredths of a milligal of noise.
const hill = """
  distance,elevation,gravity
  0,100,50.02
  100,120,45.82
  200,160,37.52
  300,130,43.79
  400,105,48.94
  """

const usual = "-o plot.svg --start 2200 --step 100 --count 4"

fn with_tool(scene: fn()) {
  scenarios.run(main, autostart: false, files: [("hill.csv", hill)], scene)
}

fn rejected(message: Str) -> CommandResult {
  CommandResult { exit_code: 2, stderr: "nettleton: {message}\n" }
}

test "the trials are listed, and the best is picked" with scenarios {
  expected = """
    density  correlation
       2200       0.9937
       2300       0.9756
       2400       0.0447  <- picked
       2500      -0.9747

    Picked 2400 kg/m³
    Its correlation is 0.0447. The flatness, 22.71 kg/m³, is within the tolerance of 200 kg/m³.

    """
  with_tool(() => {
    expect run_command("hill.csv {usual}") == CommandResult { stdout: expected }
  })
}

test "the table's columns line up when densities have fractions" with scenarios {
  with_tool(() => {
    expect run_command("hill.csv -o plot.svg --start 2200 --step 200.125 --count 2").stdout
      .starts_with(
        " density  correlation\n    2200       0.9937\n2400.125       0.0392  <- picked\n"
      )
  })
}

test "a shallow minimum is declined, with exit code 1" with scenarios {
  expected = """
    density  correlation
       2200       0.9937
       2300       0.9756
       2400       0.0447
       2500      -0.9747

    No density picked: the minimum is too shallow to trust
    The flatness, 22.71 kg/m³, exceeds the tolerance of 20 kg/m³.

    """
  with_tool(() => {
    expect run_command("hill.csv {usual} --tolerance 20")
      == CommandResult { exit_code: 1, stdout: expected }
  })
}

test "a survey that says nothing about density is declined" with scenarios {
  (rows, reason) = each(
    ("0,5,1", "there are too few stations"),
    ("0,5,1\n1,6,2", "there are too few stations"),
    ("0,5,1\n1,5,2\n2,5,4", "the ground is level"),
  )
  with_tool(() => {
    write_file("poor.csv", "distance,elevation,gravity\n{rows}")
    run = run_command("poor.csv {usual}")
    expect run.exit_code == 1 and run.stdout.contains("No density picked: {reason}\n")
  })
}

test "densities given in g/cm³ by mistake get a warning" with scenarios {
  with_tool(() => {
    expect run_command("hill.csv -o plot.svg --start 2.2 --step 0.1 --count 4").stdout
        .lines()
        .last()
      == "Warning: the correlation is least at 2401.015 kg/m³, which is outside the trials."
  })
}

test "a bad file is rejected with the reason" with scenarios {
  (contents, reason) = each(
    ("{hill}\n200,1,1", "two stations are at distance 200 m"),
    ("{hill}\n500,1,x", "line 7: the gravity isn't a number"),
    ("{hill}\n5e9,1,1", "line 7: the distance is beyond ±10,000,000"),
    ("{hill}\n500,1", "a row has a different number of cells than the header, on line 7"),
    ("0,1,2\n3,4,5", "the first line must name a column \"distance\""),
    ("", "there are no stations"),
  )
  with_tool(() => {
    write_file("bad.csv", contents)
    write_file("plot.svg", "the last plot")
    expect run_command("bad.csv {usual}") == rejected("bad.csv: {reason}")
    expect run_command("none.csv {usual}") == rejected("none.csv: no such file or folder")
    expect read_file("plot.svg") == "the last plot"
  })
}

test "a bad range is rejected with the reason" with scenarios {
  (options, reason) = each(
    ("--start -1 --step 100 --count 3", "--start"),
    ("--start 2000.0001 --step 100 --count 3", "--start"),
    ("--start 2000 --step 0 --count 3", "--step"),
    ("--start 2000 --step -100 --count 3", "--step"),
    ("--start 2000 --step 100 --count 0", "--count"),
    ("--start 2000 --step 100", "--count"),
    ("--start 2000 --step 100 --count 3 --tolerance -1", "--tolerance"),
    ("--start 2000 --step 100 --count 9223372036854775807", "the last trial density is above"),
  )
  with_tool(() => {
    run = run_command("hill.csv -o plot.svg {options}")
    expect run.exit_code == 2 and run.stdout == ""
    expect run.stderr.lines()[0].contains(reason)
    expect read_file("plot.svg") is none
  })
}

test "the plot is saved, whether or not a density is picked" with scenarios {
  (tolerance, headline) = each((200, "Picked 2400"), (20, "No density picked"))
  with_tool(() => {
    _ = run_command("hill.csv {usual} --tolerance {tolerance}")
    picture = read_file("plot.svg") else panic("there's no plot")
    expect picture.starts_with("<svg") and picture.contains(headline)
  })
}

test "the plot never replaces the stations" with scenarios {
  with_tool(() => {
    expect run_command("hill.csv -o ./hill.csv --start 2200 --step 100 --count 4")
      == rejected("--out is the file of stations")
    expect read_file("hill.csv") == hill
  })
}

test "a plot that can't be saved is reported, with exit code 3" with scenarios {
  with_tool(() => {
    expect run_command("hill.csv -o none/plot.svg --start 2200 --step 100 --count 4")
      == CommandResult {
        exit_code: 3,
        stderr: "nettleton: the plot wasn't saved: none/plot.svg: no such file or folder\n",
      }
  })
}

test "whatever fails, the plot is the old one or the new one" with scenarios {
  with_tool(() => {
    write_file("plot.svg", "the last plot")
    check_all_or_nothing("hill.csv {usual}")
  })
}
