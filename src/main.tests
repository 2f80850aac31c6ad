// These tests run the real main on a simulated machine.
import server/scenarios { CommandResult, check_all_or_nothing, read_file, run_command, write_file }
import ./reading
import ./sample_files
import ./samples { Readings }

const unchecked = "Warning: a fit can't check this pick for a regional trend."

// Runs `scene` on a machine whose only file is line.csv, which holds `stations`.
fn with_stations(stations: Str, scene: fn()) {
  scenarios.run(main, autostart: false, files: [("line.csv", stations)], scene)
}

// The arguments that every run needs.
fn arguments(
  stations: Str = "line.csv",
  out: Str = "plot.svg",
  start: Int = 2200,
  step: Int = 100,
  count: Int = 4,
) -> Text {
  "{stations} -o {out} --start {start} --step {step} --count {count}"
}

fn rejected(message: Str) -> CommandResult {
  CommandResult { exit_code: 2, stderr: "nettleton: {message}\n" }
}

test "the trials are listed, and the best is picked" with scenarios {
  expected = """
    density  correlation
       2200       0.9937
       2300       0.9756
       2400       0.0447  <- picked
       2500      -0.9747

    Picked 2400 kg/m³
    Its correlation is 0.0447. The flatness, 22.71 kg/m³, is within the tolerance of 200 kg/m³.
    {unchecked}

    """
  with_stations(sample_files.hill, () => {
    expect run_command(arguments()) == CommandResult { stdout: expected }
  })
}

test "the table's columns line up when densities have fractions" with scenarios {
  with_stations(sample_files.hill, () => {
    expect run_command("line.csv -o plot.svg --start 2200 --step 200.125 --count 2").stdout
      .starts_with(
        " density  correlation\n    2200       0.9937\n2400.125       0.0392  <- picked\n"
      )
  })
}

test "a shallow minimum is declined, with exit code 1" with scenarios {
  expected = """
    density  correlation
       2200       0.9937
       2300       0.9756
       2400       0.0447
       2500      -0.9747

    No density picked: the minimum is too shallow to trust
    The flatness, 22.71 kg/m³, exceeds the tolerance of 20 kg/m³.

    """
  with_stations(sample_files.hill, () => {
    expect run_command("{arguments()} --tolerance 20")
      == CommandResult { exit_code: 1, stdout: expected }
  })
}

test "a survey that says nothing about density is declined" with scenarios {
  (rows, reason) = each(
    ("0,5,1", "there are too few stations"),
    ("0,5,1\n1,6,2", "there are too few stations"),
    ("0,5,1\n1,5,2\n2,5,4", "there are too few stations"),
    ("0,100,50.00\n100,100.1,49.98\n200,100.2,49.96", "there are too few stations"),
    ("0,5,1\n1,5,2\n2,5,4\n3,5,1\n4,5,2\n5,5,4", "the ground is level"),
  )
  with_stations("distance,elevation,gravity\n{rows}", () => {
    run = run_command(arguments())
    expect run.exit_code == 1 and run.stdout.contains("No density picked: {reason}\n")
  })
}

test "five stations are too few, however sharp their minimum looks" with scenarios {
  expected = """
    density  correlation
       2200       0.9924
       2300       0.9706
       2400       0.0220
       2500      -0.9700
       2600      -0.9923

    No density picked: there are too few stations
    It takes at least six to tell how sharp the minimum is.

    """
  with_stations(sample_files.five_stations, () => {
    expect run_command(arguments(count: 5)) == CommandResult { exit_code: 1, stdout: expected }
  })
}

test "six are enough, among quoted notes and empty rows" with scenarios {
  notes = """
    distance,elevation,gravity,note
    0,100,50.01,"granite, weathered"
    100,112,47.48,{`""""`}
    200,135,42.74,
     , ,
    300,150,39.59,"by the 6"" pipe"
    400,128,44.20,granite
    500,106,48.74,granite
    ,,,
    ,,,

    """
  expected = """
    density  correlation
       2200       0.9932
       2300       0.9746
       2400       0.1509  <- picked
       2500      -0.9708
       2600      -0.9927

    Picked 2400 kg/m³
    Its correlation is 0.1509. The flatness, 23.812 kg/m³, is within the tolerance of 200 kg/m³.
    {unchecked}

    """
  with_stations(notes, () => {
    expect run_command(arguments(count: 5)) == CommandResult { stdout: expected }
  })
}

fn no_trial_near(tolerance: Str) -> Text {
  """
    No density picked: no trial is near the minimum
    The correlation is least at 2403.636 kg/m³, and no trial is within the tolerance of {tolerance} kg/m³.

    """
}

test "densities in g/cm³ by mistake are declined, and so is too coarse a step" with scenarios {
  (range, rows) = each(
    (
      "--start 2.2 --step 0.1 --count 4",
      "    2.2       1.0000\n    2.3       1.0000\n    2.4       1.0000\n    2.5       1.0000\n",
    ),
    ("--start 1000 --step 2000 --count 2", "   1000       0.9999\n   3000      -0.9992\n"),
  )
  with_stations(sample_files.six_stations, () => {
    expect run_command("line.csv -o plot.svg {range}") == CommandResult {
      exit_code: 1,
      stdout: "density  correlation\n{rows}\n{no_trial_near("200")}",
    }
  })
}

test "a minimum outside the trials gets a warning if it's within the tolerance" with scenarios {
  command = "{arguments(start: 2100, count: 3)} --tolerance"
  rows = "density  correlation\n   2100       0.9969\n   2200       0.9932\n   2300       0.9746"
  expected = """
    {rows}  <- picked

    Picked 2300 kg/m³
    Its correlation is 0.9746. The flatness, 23.812 kg/m³, is within the tolerance of 103.636 kg/m³.
    Warning: the correlation is least at 2403.636 kg/m³, which is outside the trials.
    {unchecked}

    """
  with_stations(sample_files.six_stations, () => {
    expect run_command("{command} 103.636") == CommandResult { stdout: expected }
    expect run_command("{command} 103.635")
      == CommandResult { exit_code: 1, stdout: "{rows}\n\n{no_trial_near("103.635")}" }
  })
}

test "a bad file is rejected with the reason" with scenarios {
  (contents, reason) = each(
    ("{sample_files.hill}\n200,1,1", "two stations are at distance 200 m"),
    ("{sample_files.hill}\n600,1,x", "line 8: the gravity isn't a number"),
    ("{sample_files.hill}\n5e9,1,1", "line 8: the distance is beyond ±10,000,000"),
    (
      "{sample_files.hill}\n600,1",
      "a row has a different number of cells than the header, on line 8",
    ),
    ("0,1,2\n3,4,5", "the first line must name a column \"distance\""),
    ("gravity,{sample_files.hill}", "two columns are named \"gravity\""),
    ("", "there are no stations"),
  )
  with_stations(contents, () => {
    write_file("plot.svg", "the last plot")
    expect run_command(arguments()) == rejected("line.csv: {reason}")
    expect run_command(arguments(stations: "none.csv"))
      == rejected("none.csv: no such file or folder")
    expect read_file("plot.svg") == "the last plot"
  })
}

test "ditto marks get the file rejected, at the first of them" with scenarios {
  notes = """
    distance,elevation,gravity,note
    0,100,50.01,granite
    100,112,47.48,"
    200,135,42.74,"
    300,150,39.59,"
    400,128,44.20,"
    500,106,48.74,"
    600,101,49.80,"

    """
  with_stations(notes, () => {
    expect run_command(arguments(count: 5)) == rejected("line.csv: a quote isn't closed, on line 3")
  })
}

test "a bad range is rejected with the reason" with scenarios {
  (options, reason) = each(
    ("--start -1 --step 100 --count 3", "--start"),
    ("--start 2000.0001 --step 100 --count 3", "--start"),
    ("--start 2000 --step 0 --count 3", "--step"),
    ("--start 2000 --step -100 --count 3", "--step"),
    ("--start 2000 --step 100 --count 0", "--count"),
    ("--start 2000 --step 100", "--count"),
    ("--start 2000 --step 100 --count 3 --tolerance -1", "--tolerance"),
    ("--start 2000 --step 1000 --count 10000", "the last trial density is above"),
  )
  with_stations(sample_files.hill, () => {
    run = run_command("line.csv -o plot.svg {options}")
    expect run.exit_code == 2 and run.stdout == ""
    expect run.stderr.lines()[0].contains(reason)
    expect read_file("plot.svg") is none
  })
}

test "a count above 10000 is rejected with the limit" with scenarios {
  count = each("10001", "9223372036854775807", "99999999999999999999")
  with_stations(sample_files.hill, () => {
    expect run_command("line.csv -o plot.svg --start 2000 --step 0.1 --count {count}")
      == rejected("--count must be 1 to 10000 (see --help)")
  })
}

test "the plot is saved, whether or not a density is picked" with scenarios {
  (tolerance, headline) = each((200, "Picked 2400"), (20, "No density picked"))
  with_stations(sample_files.hill, () => {
    _ = run_command("{arguments()} --tolerance {tolerance}")
    picture = read_file("plot.svg") else panic("there's no plot")
    expect picture.starts_with("<svg") and picture.contains(headline)
  })
}

test "the plot never replaces the stations" with scenarios {
  with_stations(sample_files.hill, () => {
    expect run_command(arguments(out: "./line.csv"))
      == rejected("./line.csv holds stations, so --out can't replace it")
    expect read_file("line.csv") == sample_files.hill
  })
}

test "a plot that can't be saved is reported, with exit code 3" with scenarios {
  with_stations(sample_files.hill, () => {
    expect run_command(arguments(out: "none/plot.svg")) == CommandResult {
      exit_code: 3,
      stderr: "nettleton: the plot wasn't saved: none/plot.svg: no such file or folder\n",
    }
  })
}

test "whatever fails, the plot is the old one or the new one" with scenarios {
  with_stations(sample_files.hill, () => {
    write_file("plot.svg", "the last plot")
    check_all_or_nothing(arguments())
  })
}

test "a given trend is removed, and six stations on an even slope are then enough" with scenarios {
  expected = """
    density  correlation
       2300       0.9810
       2400       0.1608  <- picked
       2500      -0.9784

    Picked 2400 kg/m³
    Its correlation is 0.1608. The flatness, 20.412 kg/m³, is within the tolerance of 200 kg/m³.
    Trend removed: -0.75 mGal/km, as given.

    """
  with_stations(sample_files.even_slope, () => {
    expect run_command("{arguments(start: 2300, count: 3)} --trend -0.75")
      == CommandResult { stdout: expected }
  })
}

const fitted_report = """
  density  correlation
     2300       0.9275
     2400      -0.2147  <- picked
     2500      -0.9461
     2600      -0.9846

  Picked 2400 kg/m³
  Its correlation is -0.2147. The flatness, 37.012 kg/m³, is within the tolerance of 200 kg/m³.
  Trend removed: 0.802 mGal/km, fitted at the picked density.

  """

test "a fitted trend is removed, and is reported at the picked density" with scenarios {
  with_stations(sample_files.flank, () => {
    expect run_command("{arguments(start: 2300)} --trend fit")
      == CommandResult { stdout: fitted_report }
  })
}

test "a fit is declined on an even slope, a nearly even one, or six stations" with scenarios {
  (stations, correlations, headline, reason) = each(
    (
      "{sample_files.even_slope}\n1200,160,45.81",
      [" 0.0000", " 0.0000", " 0.0000"],
      "the ground is an even slope",
      "A fitted trend hides the density. Give the trend as a number.",
    ),
    (
      sample_files.nearly_even_slope,
      ["-0.5628", "-0.5866", "-0.6089"],
      "the minimum is too shallow to trust",
      "The flatness, 2306.033 kg/m³, exceeds the tolerance of 200 kg/m³.",
    ),
    (
      sample_files.short_tilted_hill,
      [" 0.9553", "-0.2972", "-0.9679"],
      "there are too few stations",
      "It takes at least seven to tell how sharp the minimum is.",
    ),
  )
  expected = """
    density  correlation
       2300      {correlations[0]}
       2400      {correlations[1]}
       2500      {correlations[2]}

    No density picked: {headline}
    {reason}
    Trend removed: fitted at each density.

    """
  with_stations(stations, () => {
    expect run_command("{arguments(start: 2300, count: 3)} --trend fit")
      == CommandResult { exit_code: 1, stdout: expected }
  })
}

test "a forgotten trend gets a warning after any other, but --trend 0 doesn't" with scenarios {
  answer = """
    density  correlation
       2300       0.9752
       2400       0.9549
       2500       0.8966
       2600       0.6404  <- picked

    Picked 2600 kg/m³
    Its correlation is 0.6404. The flatness, 83.951 kg/m³, is within the tolerance of 200 kg/m³.
    """
  outside = "Warning: the correlation is least at 2669.999 kg/m³, which is outside the trials."
  with_stations(sample_files.flank, () => {
    expect run_command(arguments(start: 2300))
      == CommandResult { stdout: "{answer}\n{outside}\n{fit_disagrees}\n" }
    expect run_command("{arguments(start: 2300)} --trend 0")
      == CommandResult { stdout: "{answer}\nTrend removed: 0 mGal/km, as given.\n{outside}\n" }
  })
}

test "a shallow minimum gets the advice to fit, if a fit's would be sharp enough" with scenarios {
  answer = """
    density  correlation
       2300       0.0840
       2400      -0.0299
       2500      -0.1427

    No density picked: the minimum is too shallow to trust
    The flatness, 875.254 kg/m³, exceeds the tolerance of 200 kg/m³.

    """
  with_stations(sample_files.tilted_hill, () => {
    expect run_command(arguments(start: 2300, count: 3))
      == CommandResult { exit_code: 1, stdout: "{answer}Try --trend fit.\n" }
    expect run_command("{arguments(start: 2300, count: 3)} --trend 0")
      == CommandResult { exit_code: 1, stdout: "{answer}Trend removed: 0 mGal/km, as given.\n" }
    expect run_command("{arguments(start: 2300, count: 3)} --tolerance 1").stdout
      .ends_with("of 1 kg/m³.\n")

    write_file("line.csv", sample_files.short_tilted_hill)
    expect run_command(arguments(start: 2300, count: 3)).stdout
      .ends_with("exceeds the tolerance of 200 kg/m³.\n")
  })
}

const fit_disagrees = "Warning: with --trend fit, the correlation is least at 2391.864 kg/m³."

test "a trend with the wrong sign gets a warning, after any other" with scenarios {
  expected = """
    density  correlation
       2500       0.9367
       2600       0.9002
       2700       0.8250
       2800       0.6485  <- picked

    Picked 2800 kg/m³
    Its correlation is 0.6485. The flatness, 164.497 kg/m³, is within the tolerance of 200 kg/m³.
    Trend removed: -0.8 mGal/km, as given.
    Warning: the correlation is least at 2940.121 kg/m³, which is outside the trials.
    {fit_disagrees}

    """
  with_stations(sample_files.flank, () => {
    expect run_command("{arguments(start: 2500)} --trend -0.8")
      == CommandResult { stdout: expected }
  })
}

test "a given trend that leaves the minimum shallow gets the advice to fit" with scenarios {
  with_stations(sample_files.flank, () => {
    run = run_command("{arguments(start: 2300)} --trend -2")
    expect run.exit_code == 1 and run.stdout.contains("too shallow to trust")
    expect run.stdout.ends_with("Trend removed: -2 mGal/km, as given.\nTry --trend fit.\n")
  })
}

test "if a trend has moved the minimum away from the trials, the report says so" with scenarios {
  command = arguments(step: 50, count: 6)
  answer = """
    density  correlation
       2200       0.9844
       2250       0.9806
       2300       0.9752
       2350       0.9673
       2400       0.9549
       2450       0.9343

    No density picked: no trial is near the minimum
    The correlation is least at 2669.999 kg/m³, and no trial is within the tolerance of 200 kg/m³.
    """
  with_stations(sample_files.flank, () => {
    expect run_command(command)
      == CommandResult { exit_code: 1, stdout: "{answer}\n{fit_disagrees}\n" }
    expect run_command("{command} --trend 0")
      == CommandResult { exit_code: 1, stdout: "{answer}\nTrend removed: 0 mGal/km, as given.\n" }

    run = run_command("{command} --trend -0.8")
    expect run.exit_code == 1 and run.stdout.ends_with("-0.8 mGal/km, as given.\n{fit_disagrees}\n")
  })
}

test "a pick that a fit can't check gets a warning, but not with any --trend" with scenarios {
  command = arguments(start: 2700)
  answer = """
    density  correlation
       2700       0.9983
       2800       0.9909
       2900      -0.9169  <- picked
       3000      -0.9965

    Picked 2900 kg/m³
    Its correlation is -0.9169. The flatness, 10.353 kg/m³, is within the tolerance of 200 kg/m³.
    """
  with_stations(sample_files.tilted_even_slope, () => {
    expect run_command(command) == CommandResult { stdout: "{answer}\n{unchecked}\n" }
    expect run_command("{command} --trend 0")
      == CommandResult { stdout: "{answer}\nTrend removed: 0 mGal/km, as given.\n" }

    run = run_command("{command} --trend 0.1")
    expect run.exit_code == 0 and run.stdout.ends_with("Trend removed: 0.1 mGal/km, as given.\n")
  })
}

test "a given trend is printed with no trailing zeros, and zero has no sign" with scenarios {
  (typed, printed) = each(
    ("100", "100"),
    ("-100.000", "-100"),
    ("+0.010", "0.01"),
    ("-.001", "-0.001"),
    ("-0.0", "0"),
  )
  with_stations(sample_files.hill, () => {
    expect run_command("{arguments()} --trend {typed}").stdout
      .contains("\nTrend removed: {printed} mGal/km, as given.\n")
  })
}

test "any other trend is rejected" with scenarios {
  trend = each("linear", "Fit", "fitted", "100.001", "-100.001", "0.0005", "1e30", "nan", "0,8", "")
  with_stations(sample_files.hill, () => {
    expect run_command("{arguments()} --trend={trend}") == rejected(
      "--trend has to be \"fit\", or a number from -100 to 100 with at most 3 decimal places (see --help)"
    )
    expect read_file("plot.svg") is none
  })
}

const fitted_anomalies = """
  distance,elevation,anomaly
  0,100,0
  200,102,-0.024387
  400,108,0.013098
  600,121,-0.003642
  800,143,-0.018669
  1000,168,0.010208
  1200,180,-0.024499
  1400,171,0.003465

  """

test "the picked profile is saved, and can't be taken for a file of stations" with scenarios {
  with_stations(sample_files.flank, () => {
    expect run_command("{arguments(start: 2300)} --trend fit --anomalies out.csv")
      == CommandResult { stdout: fitted_report }
    expect read_file("out.csv") == fitted_anomalies
    expect run_command(arguments(stations: "out.csv"))
      == rejected("out.csv: the first line must name a column \"gravity\"")
  })
}

test "the anomalies have a given trend removed" with scenarios {
  expected = """
    density  correlation
       2300       0.9941
       2400      -0.0114  <- picked
       2500      -0.9941
       2600      -0.9985

    Picked 2400 kg/m³
    Its correlation is -0.0114. The flatness, 10.884 kg/m³, is within the tolerance of 200 kg/m³.
    Trend removed: 0.8 mGal/km, as given.

    """
  with_stations(sample_files.flank, () => {
    expect run_command("{arguments(start: 2300)} --trend 0.8 --anomalies out.csv")
      == CommandResult { stdout: expected }
    expect read_file("out.csv") == """
      distance,elevation,anomaly
      0,100,0
      200,102,-0.024064
      400,108,0.013744
      600,121,-0.002672
      800,143,-0.017376
      1000,168,0.011824
      1200,180,-0.02256
      1400,171,0.005728

      """
  })
}

test "anomalies that are already there are replaced" with scenarios {
  with_stations(sample_files.flank, () => {
    write_file("results/out.csv", "distance,elevation,anomaly\n0,100,0\n")
    expect run_command("{arguments(start: 2300)} --anomalies results/out.csv")
      == run_command(arguments(start: 2300))
    expect read_file("results/out.csv") == """
      distance,elevation,anomaly
      0,100,0
      200,102,0.119164
      400,108,0.266656
      600,121,0.301222
      800,143,0.262026
      1000,168,0.241576
      1200,180,0.26656
      1400,171,0.530322

      """
  })
}

test "--anomalies changes nothing in the report or the plot" with scenarios {
  command =
    "{arguments(start: 2300)} --tolerance {each(1, 200)}{each("", " --trend 0.8", " --trend fit")}"
  with_stations(sample_files.flank, () => {
    without = run_command(command)
    picture = read_file("plot.svg") else panic("there's no plot")
    expect without.stderr == ""

    write_file("plot.svg", "the last plot")
    run = run_command("{command} --anomalies out.csv")
    expect run.exit_code == without.exit_code and run.stdout == without.stdout
    expect read_file("plot.svg") == picture
  })
}

test "with no pick, the plot is saved, and the anomalies are neither made nor changed"
    with scenarios {
  file = each("out.csv", "last.csv", "missing/out.csv")
  with_stations(sample_files.tilted_hill, () => {
    write_file("last.csv", "the last anomalies")
    run = run_command("{arguments(start: 2300, count: 3)} --anomalies {file}")
    expect read_file("plot.svg") is some(picture) and picture.contains("No density picked")
    expect read_file("out.csv") is none and read_file("last.csv") == "the last anomalies"
    expect run == CommandResult {
      exit_code: 1,
      stdout: run_command(arguments(start: 2300, count: 3)).stdout,
      stderr: "nettleton: no anomalies saved, since no density was picked\n",
    }
  })
}

test "anomalies that can't be saved get exit code 3 and no report, after the plot" with scenarios {
  (file, reason) = each(
    ("missing/out.csv", "no such file or folder"),
    ("line.csv/out.csv", "it isn't a folder"),
    ("results", "it's a folder"),
  )
  with_stations(sample_files.flank, () => {
    write_file("results/out.csv", "")
    expect run_command("{arguments(start: 2300)} --trend fit --anomalies {file}") == CommandResult {
      exit_code: 3,
      stderr: "nettleton: the anomalies weren't saved: {file}: {reason}\n",
    }

    expect read_file("plot.svg") is some(picture) and picture.contains("Picked 2400")
  })
}

test "if the plot can't be saved, the anomalies are left alone" with scenarios {
  with_stations(sample_files.hill, () => {
    write_file("out.csv", "the last anomalies")
    expect run_command(
      "{arguments(out: "none/plot.svg", start: 2400, step: 1, count: 1)} --anomalies out.csv"
    )
      == CommandResult {
        exit_code: 3,
        stderr: "nettleton: the plot wasn't saved: none/plot.svg: no such file or folder\n",
      }

    expect read_file("out.csv") == "the last anomalies"
  })
}

test "the anomalies never replace the stations or the plot, with a pick or without" with scenarios {
  (file, reason) = each(
    ("line.csv", "line.csv holds stations, so --anomalies can't replace it"),
    ("./line.csv", "./line.csv holds stations, so --anomalies can't replace it"),
    ("plot.svg", "--anomalies is the same file as --out"),
    ("./plot.svg", "--anomalies is the same file as --out"),
  )
  tolerance = each(200, 20)
  last_plot: Text? = each(none, "the last plot")
  with_stations(sample_files.hill, () => {
    if last_plot is some(picture) { write_file("plot.svg", picture) }
    expect run_command("{arguments()} --tolerance {tolerance} --anomalies {file}")
      == rejected(reason)
    expect read_file("line.csv") == sample_files.hill and read_file("plot.svg") == last_plot
  })
}

test "a row that's commented out gets the file rejected" with scenarios {
  with_stations(sample_files.hill, () => {
    write_file(
      "line.csv",
      sample_files.named_stations.replace("S3,200,135,51.94", "#S3,200,135,52.24"),
    )
    expect run_command(arguments(start: 2300, count: 3)) == rejected(
      "line.csv: line 4: it begins with #, so delete the row, or quote the name if it's a station's"
    )
    expect read_file("plot.svg") is none
  })
}

test "a # in the headings, or in a quoted name, is only text" with scenarios {
  expected = """
    density  correlation
       2300       0.9901
       2400       0.1095  <- picked
       2500      -0.9895

    Picked 2400 kg/m³
    Its correlation is 0.1095. The flatness, 14.397 kg/m³, is within the tolerance of 200 kg/m³.

    """
  with_stations("#" + sample_files.named_stations.replace("S3", `"#3"`), () => {
    expect run_command(arguments(start: 2300, count: 3)) == CommandResult { stdout: expected }
  })
}

test "another line's stations aren't replaced, by the plot or the anomalies" with scenarios {
  (files, option) = each(
    ("-o line1.csv line2.csv", "--out"),
    ("line2.csv -o plot.svg --anomalies line1.csv", "--anomalies"),
  )
  with_stations(sample_files.hill, () => {
    write_file("line1.csv", sample_files.flank)
    write_file("line2.csv", sample_files.named_stations)
    run = run_command("{files} --start 2300 --step 100 --count 3")
    expect read_file("line1.csv") == sample_files.flank and read_file("plot.svg") is none
    expect run == rejected("line1.csv holds stations, so {option} can't replace it")
  })
}

table Heading | cell: Str       | is_gravity: Bool {
  distance    | "distance"      | false
  elevation   | "elevation"     | false
  empty       | ""              | false
  near_miss   | "gravity error" | false
  in_a_note   | `"a,gravity,b"` | false
  gravity     | "gravity"       | true
  capitals    | " GRAVITY\t"    | true
  quoted      | `"Gravity"`     | true
}

table EmptyLine | text: Str {
  blank         | ""
  spaces        | " \t"
  cells         | `"", ,`
}

// A file that's already where an output is to go. Its rows are any bytes at all.
data OldFile {
  has_bom: Bool,
  has_crlf: Bool,
  above: List<EmptyLine>,
  headings: List<Heading>,
  rows: List<u8>?,
}

// The last heading keeps the line from being empty.
fn OldFile.contents(self) -> List<u8> {
  ending = if @has_crlf { "\r\n" } else { "\n" }
  bom = if @has_bom { "\u{feff}" } else { "" }
  above = @above.map(line => "{line.text}{ending}").join("")
  headings = (@headings.map(heading => heading.cell) + ["note"]).join(",")
  rows = @rows else return concat([bom, above, headings])
  concat([bom, above, headings, ending, rows])
}

test "an old file is kept exactly when it has a gravity column, with a pick or without" (
  old_file: OldFile,
  is_for_plot: Bool,
  is_picked: Bool,
) with scenarios {
  (target, other) = if is_for_plot { ("plot.svg", "out.csv") } else { ("out.csv", "plot.svg") }
  tolerance = if is_picked { 200 } else { 20 }
  with_stations(sample_files.hill, () => {
    write_file(target, old_file.contents())
    run = run_command("{arguments()} --tolerance {tolerance} --anomalies out.csv")
    is_kept = scenarios.read_file_bytes(target) == old_file.contents()
    if old_file.headings.any(heading => heading.is_gravity) {
      expect is_kept and read_file(other) is none
      expect run.exit_code == 2 and run.stderr.contains("{target} holds stations")
    } else {
      expect is_kept == not (is_for_plot or is_picked)
      expect run.exit_code == if is_picked { 0 } else { 1 }
    }
  })
}

test "stations are kept even if their headings would be rejected" with scenarios {
  contents = each(
    concat(["gravity,dip ", [0xb0], "\n1,2\n"]),
    concat(["gravity,by the 6\" pipe\n1,2\n"]),
    concat(["distance, \"gravity\"\n1,2\n"]),
    concat(["gravity,\"a note\nof two lines\"\n1,2\n"]),
    concat(["distance,gravity\r1,2\r"]),
  )
  with_stations(sample_files.hill, () => {
    write_file("plot.svg", contents)
    expect run_command(arguments())
      == rejected("plot.svg holds stations, so --out can't replace it")
    expect scenarios.read_file_bytes("plot.svg") == contents
  })
}

test "a file that only mentions gravity is replaced" with scenarios {
  contents = each("", "\n,,\n", "notes\ngravity\n", "#gravity,a\n", "<svg id=\"gravity\"/>\n")
  with_stations(sample_files.hill, () => {
    write_file("plot.svg", contents)
    expect run_command(arguments()).exit_code == 0
    expect read_file("plot.svg") is some(picture) and picture.contains("Picked 2400")
  })
}

test "a file that can't be read might hold stations, so it isn't replaced" with scenarios {
  (file, output) = each(("plot.svg", "plot wasn't"), ("out.csv", "anomalies weren't"))
  with_stations(sample_files.hill, () => {
    write_file(file, sample_files.named_stations)
    scenarios.main_host().edit_disk(disk => disk.denied = [file])
    run = run_command("{arguments()} --anomalies out.csv")
    scenarios.main_host().edit_disk(disk => disk.denied = [])
    expect run.exit_code == 3 and run.stderr.contains("the {output} saved: {file}: ")
    expect read_file(file) == sample_files.named_stations
  })
}

test "whatever fails, another line's stations are kept" with scenarios {
  file = each("plot.svg", "out.csv")
  with_stations(sample_files.hill, () => {
    write_file(file, sample_files.named_stations)
    run = simulate(() => run_command("{arguments()} --anomalies out.csv"))
    expect run.exit_code != 0 and read_file(file) == sample_files.named_stations
  })
}

test "a rejected run leaves the last anomalies alone" with scenarios {
  command = each(
    arguments(stations: "none.csv"),
    arguments(out: "line.csv", start: 2400, step: 1, count: 1),
  )
  with_stations(sample_files.hill, () => {
    write_file("out.csv", "the last anomalies")
    expect run_command("{command} --anomalies out.csv").exit_code == 2
    expect read_file("out.csv") == "the last anomalies"
  })
}

test "whatever fails, each file is old or whole, and exit code 0 means both are new"
    with scenarios {
  command = "{arguments(start: 2300)} --trend fit"
  with_stations(sample_files.flank, () => {
    _ = run_command(command)
    whole_plot = read_file("plot.svg") else panic("there's no plot")
    write_file("plot.svg", "the last plot")
    write_file("out.csv", "the last anomalies")

    run = simulate(() => run_command("{command} --anomalies out.csv"))
    scenarios.power_loss()
    has_plot = read_file("plot.svg") == whole_plot
    has_anomalies = read_file("out.csv") == fitted_anomalies
    expect has_plot or read_file("plot.svg") == "the last plot"
    expect has_anomalies or read_file("out.csv") == "the last anomalies"
    expect has_plot or not has_anomalies
    if run.exit_code == 0 or run.stdout != "" { expect has_plot and has_anomalies }
  })
}

type Few = Int where 1 <= it <= 8

// Returns the numbers in a line of the report. Punctuation may follow one.
fn numbers_in(line: Str) -> List<F64> {
  line.words().filter_map(word => word.trim_chars(ascii_set(",.")).to_float())
}

fn to_three_places(value: F64) -> F64 { (value * 1000.0).round() / 1000.0 }

fn expect_textbook_report(
  line: survey.Survey,
  start: u16,
  step: u16,
  count: Few,
  tolerance: u16,
  trend: regional.Trend?,
) {
  // The file is in reverse order, and its columns aren't in the usual one.
  rows = line.stations.reversed().map(s => "{s.gravity},{s.distance},{s.elevation}\n")
  densities = List.filled_by(count, at => F64(start) + F64(at) * (F64(step) + 1.0))
  removed = trend else :given(0)
  correlations = densities.map(density => samples.model_correlation(line, density, removed))
  with_stations("gravity,distance,elevation\n{rows.join("")}", () => {
    range = "--start {start} --step {Int(step) + 1} --count {count}"
    option = if trend is none { "" } else { " --trend {removed}" }
    run = run_command("line.csv -o plot.svg {range} --tolerance {tolerance}{option}")
    printed = run.stdout.lines()
    trial_rows = printed[1..count + 1]
    for at, row in trial_rows {
      expect numbers_in(row)[0] == densities[at]
      expect (numbers_in(row)[1] - correlations[at]).abs() <= 0.00005 + 1e-9
    }

    // The plot's heading repeats the verdict.
    var closing = printed[count + 2..].map(text => "{text}")
    picture = read_file("plot.svg") else panic("there's no plot")
    expect reading.heading(picture)[1..].map(element => reading.words(element)) == closing

    if trend is some(:given(gradient)) {
      expect closing.remove(2) == "Trend removed: {F64(gradient)} mGal/km, as given."
    }

    marked = trial_rows.filter(row => row.ends_with("<- picked")).map(row => numbers_in(row))
    if trend is some(:fitted) {
      removal = closing.remove(2)
      if marked is [[density, _]] {
        expect (numbers_in(removal)[0] - samples.model_gradient(line, density)).abs()
          <= 0.0005 + 1e-9
      } else {
        expect removal == "Trend removed: fitted at each density."
      }
    }

    (minimum, flatness) = samples.model_minimum(line, removed) else {
      expect run.exit_code == 1 and marked.is_empty() and closing.size == 2
      return
    }

    // The reason ends with the figure that decided it, and then the tolerance.
    [.., figure, printed_tolerance] = numbers_in(closing[1]) else panic("there's a reason")
    expect printed_tolerance == F64(tolerance)

    nearest = densities.min_by(density => (density - minimum).abs()) else panic("there's a trial")
    is_flat = to_three_places(flatness) > F64(tolerance)
    is_far = (nearest - to_three_places(minimum)).abs() > F64(tolerance)
    if (trend is none or (trend is some(:given(gradient)) and gradient != 0))
        and samples.model_minimum(line, :fitted) is some((fit_minimum, fit_flatness))
        and to_three_places(fit_flatness) <= F64(tolerance) {
      gap = to_three_places((to_three_places(minimum) - to_three_places(fit_minimum)).abs())
      if is_flat {
        expect closing.pop() == "Try --trend fit."
      } else if gap > 50.0 and gap > to_three_places(fit_flatness) {
        warning = closing.pop() else panic("there's a verdict")
        expect warning.starts_with("Warning: with --trend fit, ")
        expect (numbers_in(warning)[0] - fit_minimum).abs() <= 0.0005 + 1e-6
      }
    } else if trend is none and not is_flat and not is_far {
      expect closing.pop() == unchecked
    }

    expect (figure - if is_far and not is_flat { minimum } else { flatness }).abs() <= 0.0005 + 1e-6
    if is_flat or is_far {
      expect run.exit_code == 1 and marked.is_empty() and closing.size == 2
      expect closing[0].ends_with(if is_flat { "shallow to trust" } else { "near the minimum" })
      return
    }

    expect run.exit_code == 0 and closing[0] == "Picked {nearest} kg/m³"
    expect marked == [[nearest, numbers_in(closing[1])[0]]]
    if densities[0] <= minimum <= densities[count - 1] {
      expect closing.size == 2
    } else {
      expect closing.size == 3 and (numbers_in(closing[2])[0] - minimum).abs() <= 0.0005 + 1e-6
    }
  })
}

test "all that's printed for any file agrees with the textbook model" (
  readings: Readings,
  start: u16,
  step: u16,
  count: Few,
  tolerance: u16,
  trend: regional.Trend?,
) with scenarios {
  expect_textbook_report(samples.small_survey(readings), start, step, count, tolerance, trend)
}

type Gentle = regional.AnyGradient where -3 <= it <= 3

// Random readings seldom have a minimum that's sharp enough to get advice.
test "so does all that's printed for a hill on any gentle trend" (
  added: Gentle,
  trend: regional.Trend?,
) with scenarios {
  expect_textbook_report(samples.tilted(samples.flank(), added), 1800, 199, 8, 200, trend)
}

test "and for that hill, with any gentle trend given, and trials that may stop short" (
  given: Gentle,
  count: Few,
) with scenarios {
  expect_textbook_report(samples.flank(), 1800, 199, count, 200, :given(given))
}

test "and for a pick that a fit can't check, for each of its reasons" with scenarios {
  line = survey.parse(
    each(sample_files.six_stations, sample_files.tilted_even_slope, sample_files.nearly_even_slope)
  )
  expect_textbook_report(line, 1800, 199, 8, 200, each(none, :given(0), :given(0.1)))
}
