// The table of trials, the verdict and the exit code.
import server/scenarios { CommandResult, run_command }
import ../main { arguments, unchecked, with_stations }
import ../sample_files

test "the trials are listed, and the best is picked" with scenarios {
  expected = """
    density  correlation
       2200       0.9937
       2300       0.9756
       2400       0.0447  <- picked
       2500      -0.9747

    Picked 2400 kg/m³
    Its correlation is 0.0447. The flatness, 22.71 kg/m³, is within the tolerance of 200 kg/m³.
    {unchecked}

    """
  with_stations(sample_files.hill, () => {
    expect run_command(arguments()) == CommandResult { stdout: expected }
  })
}

test "the table's columns line up when densities have fractions" with scenarios {
  with_stations(sample_files.hill, () => {
    expect run_command("line.csv -o plot.svg --start 2200 --step 200.125 --count 2").stdout
      .starts_with(
        " density  correlation\n    2200       0.9937\n2400.125       0.0392  <- picked\n"
      )
  })
}

test "readings with no noise pick the lower of two trials that tie" with scenarios {
  stations = """
    distance,elevation,gravity
    0,1000,979800
    100,1100,979779.6225
    200,1040,979791.849
    300,1020,979795.9245
    400,1080,979783.698
    500,1060,979787.7735
    600,1010,979797.96225
    """
  expected = """
    density  correlation
       2350       1.0000
       2450       1.0000  <- picked
       2550      -1.0000
       2650      -1.0000

    Picked 2450 kg/m³
    Its correlation is 1.0000. The flatness, 0 kg/m³, is within the tolerance of 200 kg/m³.

    """
  with_stations(stations, () => {
    expect run_command(arguments(start: 2350)) == CommandResult { stdout: expected }
  })
}

test "a shallow minimum is declined, with exit code 1" with scenarios {
  expected = """
    density  correlation
       2200       0.9937
       2300       0.9756
       2400       0.0447
       2500      -0.9747

    No density picked: the minimum is too shallow to trust
    The flatness, 22.71 kg/m³, exceeds the tolerance of 20 kg/m³.

    """
  with_stations(sample_files.hill, () => {
    expect run_command("{arguments()} --tolerance 20")
      == CommandResult { exit_code: 1, stdout: expected }
  })
}

test "a survey that says nothing about density is declined" with scenarios {
  (rows, reason) = each(
    ("0,5,1", "there are too few stations"),
    ("0,5,1\n1,6,2", "there are too few stations"),
    ("0,5,1\n1,5,2\n2,5,4", "there are too few stations"),
    ("0,100,50.00\n100,100.1,49.98\n200,100.2,49.96", "there are too few stations"),
    ("0,5,1\n1,5,2\n2,5,4\n3,5,1\n4,5,2\n5,5,4", "the ground is level"),
  )
  with_stations("distance,elevation,gravity\n{rows}", () => {
    run = run_command(arguments())
    expect run.exit_code == 1 and run.stdout.contains("No density picked: {reason}\n")
  })
}

test "level ground is declined, and every correlation is 0" with scenarios {
  stations = """
    distance,elevation,gravity
    0,50,10.01
    100,50,10.03
    200,50,9.98
    300,50,10
    400,50,10.02
    500,50,9.99
    """
  expected = """
    density  correlation
       2300       0.0000
       2400       0.0000
       2500       0.0000

    No density picked: the ground is level
    Every density gives the same profile.

    """
  with_stations(stations, () => {
    expect run_command(arguments(start: 2300, count: 3))
      == CommandResult { exit_code: 1, stdout: expected }
  })
}

test "five stations are too few, however sharp their minimum looks" with scenarios {
  expected = """
    density  correlation
       2200       0.9924
       2300       0.9706
       2400       0.0220
       2500      -0.9700
       2600      -0.9923

    No density picked: there are too few stations
    It takes at least six to tell how sharp the minimum is.

    """
  with_stations(sample_files.five_stations, () => {
    expect run_command(arguments(count: 5)) == CommandResult { exit_code: 1, stdout: expected }
  })
}

test "six stations are enough for a pick, among quoted notes and empty rows" with scenarios {
  notes = """
    distance,elevation,gravity,note
    0,100,50.01,"granite, weathered"
    100,112,47.48,{`""""`}
    200,135,42.74,
     , ,
    300,150,39.59,"by the 6"" pipe"
    400,128,44.20,granite
    500,106,48.74,granite
    ,,,
    ,,,

    """
  expected = """
    density  correlation
       2200       0.9932
       2300       0.9746
       2400       0.1509  <- picked
       2500      -0.9708
       2600      -0.9927

    Picked 2400 kg/m³
    Its correlation is 0.1509. The flatness, 23.812 kg/m³, is within the tolerance of 200 kg/m³.
    {unchecked}

    """
  with_stations(notes, () => {
    expect run_command(arguments(count: 5)) == CommandResult { stdout: expected }
  })
}

test "a spreadsheet's export gets a pick, whatever the order of its rows and columns"
    with scenarios {
  stations = """
    \u{feff} Gravity ,Name,ELEVATION,Distance
    46.71,S4,160,300
    59.21,S1,100,0
    58.98,S8,101,700
    53.99,S6,125,500
    57.11,S2,110,100
    58.17,S7,105,600
    51.94,S3,135,200
    48.82,S5,150,400

    """
  expected = """
    density  correlation
       2300       0.9901
     2387.5       0.6993  <- picked
       2475      -0.9813

    Picked 2387.5 kg/m³
    Its correlation is 0.6993. The flatness, 14.397 kg/m³, is within the tolerance of 200 kg/m³.

    """
  with_stations(stations.replace("\n", "\r\n"), () => {
    expect run_command("line.csv -o plot.svg --start 2300 --step 87.5 --count 3")
      == CommandResult { stdout: expected }
  })
}

fn no_trial_near(tolerance: Str) -> Text {
  """
    No density picked: no trial is near the minimum
    The correlation is least at 2403.636 kg/m³, and no trial is within the tolerance of {tolerance} kg/m³.

    """
}

test "densities in g/cm³ by mistake are declined, and so is too coarse a step" with scenarios {
  (range, rows) = each(
    (
      "--start 2.2 --step 0.1 --count 4",
      "    2.2       1.0000\n    2.3       1.0000\n    2.4       1.0000\n    2.5       1.0000\n",
    ),
    ("--start 1000 --step 2000 --count 2", "   1000       0.9999\n   3000      -0.9992\n"),
  )
  with_stations(sample_files.six_stations, () => {
    expect run_command("line.csv -o plot.svg {range}") == CommandResult {
      exit_code: 1,
      stdout: "density  correlation\n{rows}\n{no_trial_near("200")}",
    }
  })
}

test "a minimum outside the trials gets a warning if it's within the tolerance" with scenarios {
  command = "{arguments(start: 2100, count: 3)} --tolerance"
  rows = "density  correlation\n   2100       0.9969\n   2200       0.9932\n   2300       0.9746"
  expected = """
    {rows}  <- picked

    Picked 2300 kg/m³
    Its correlation is 0.9746. The flatness, 23.812 kg/m³, is within the tolerance of 103.636 kg/m³.
    Warning: the correlation is least at 2403.636 kg/m³, which is outside the trials.
    {unchecked}

    """
  with_stations(sample_files.six_stations, () => {
    expect run_command("{command} 103.636") == CommandResult { stdout: expected }
    expect run_command("{command} 103.635")
      == CommandResult { exit_code: 1, stdout: "{rows}\n\n{no_trial_near("103.635")}" }
  })
}
