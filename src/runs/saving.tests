// Saving the plot and the anomalies, and failing to.
import server/scenarios { CommandResult, check_all_or_nothing, read_file, run_command, write_file }
import ../main { arguments, fitted_anomalies, fitted_report, rejected, with_stations }
import ../sample_files

test "the plot is saved, whether or not a density is picked" with scenarios {
  (tolerance, headline) = each((200, "Picked 2400"), (20, "No density picked"))
  with_stations(sample_files.hill, () => {
    _ = run_command("{arguments()} --tolerance {tolerance}")
    picture = read_file("plot.svg") else panic("there's no plot")
    expect picture.starts_with("<svg") and picture.contains(headline)
  })
}

test "the picked profile is saved, and can't be taken for a file of stations" with scenarios {
  with_stations(sample_files.flank, () => {
    expect run_command("{arguments(start: 2300)} --trend fit --anomalies out.csv")
      == CommandResult { stdout: fitted_report }
    expect read_file("out.csv") == fitted_anomalies
    expect run_command(arguments(stations: "out.csv"))
      == rejected("out.csv: the first line must name a column \"gravity\"")
  })
}

test "the anomalies have a given trend removed" with scenarios {
  expected = """
    density  correlation
       2300       0.9941
       2400      -0.0114  <- picked
       2500      -0.9941
       2600      -0.9985

    Picked 2400 kg/m³
    Its correlation is -0.0114. The flatness, 10.884 kg/m³, is within the tolerance of 200 kg/m³.
    Trend removed: 0.8 mGal/km, as given.

    """
  with_stations(sample_files.flank, () => {
    expect run_command("{arguments(start: 2300)} --trend 0.8 --anomalies out.csv")
      == CommandResult { stdout: expected }
    expect read_file("out.csv") == """
      distance,elevation,anomaly
      0,100,0
      200,102,-0.024064
      400,108,0.013744
      600,121,-0.002672
      800,143,-0.017376
      1000,168,0.011824
      1200,180,-0.02256
      1400,171,0.005728

      """
  })
}

test "the first of two lowest stations is the base, and a negative half is rounded up"
    with scenarios {
  stations = """
    distance,elevation,gravity
    0,100,60
    100,110.1,57.94
    200,130.3,53.84
    300,150,49.8
    400,120.5,55.83
    500,104,59.17
    600,100,60.02
    """
  expected = """
    density  correlation
       2400       0.9864
       2500      -0.1955  <- picked
       2600      -0.9880

    Picked 2500 kg/m³
    Its correlation is -0.1955. The flatness, 16.145 kg/m³, is within the tolerance of 200 kg/m³.

    """
  with_stations(stations, () => {
    expect run_command("{arguments(start: 2400, count: 3)} --anomalies out.csv")
      == CommandResult { stdout: expected }

    // The second anomaly is exactly -0.0018725.
    expect read_file("out.csv") == """
      distance,elevation,anomaly
      0,100,0
      100,110.1,-0.001872
      200,130.3,0.014383
      300,150,-0.01125
      400,120.5,0.007388
      500,104,-0.0149
      600,100,0.02

      """
  })
}

test "--anomalies changes nothing in the report or the plot" with scenarios {
  command =
    "{arguments(start: 2300)} --tolerance {each(1, 200)}{each("", " --trend 0.8", " --trend fit")}"
  with_stations(sample_files.flank, () => {
    without = run_command(command)
    picture = read_file("plot.svg") else panic("there's no plot")
    expect without.stderr == ""

    write_file("plot.svg", "the last plot")
    run = run_command("{command} --anomalies out.csv")
    expect run.exit_code == without.exit_code and run.stdout == without.stdout
    expect read_file("plot.svg") == picture
  })
}

test "with no pick, the plot is saved, and the anomalies are neither made nor changed"
    with scenarios {
  file = each("out.csv", "last.csv", "missing/out.csv")
  with_stations(sample_files.tilted_hill, () => {
    write_file("last.csv", "the last anomalies")
    run = run_command("{arguments(start: 2300, count: 3)} --anomalies {file}")
    expect read_file("plot.svg") is some(picture) and picture.contains("No density picked")
    expect read_file("out.csv") is none and read_file("last.csv") == "the last anomalies"
    expect run == CommandResult {
      exit_code: 1,
      stdout: run_command(arguments(start: 2300, count: 3)).stdout,
      stderr: "nettleton: no anomalies saved, since no density was picked\n",
    }
  })
}

test "a plot that can't be saved is reported, with exit code 3" with scenarios {
  with_stations(sample_files.hill, () => {
    expect run_command(arguments(out: "none/plot.svg")) == CommandResult {
      exit_code: 3,
      stderr: "nettleton: the plot wasn't saved: none/plot.svg: no such file or folder\n",
    }
  })
}

test "anomalies that can't be saved get exit code 3 and no report, after the plot" with scenarios {
  (file, reason) = each(
    ("missing/out.csv", "no such file or folder"),
    ("line.csv/out.csv", "it isn't a folder"),
    ("results", "it's a folder"),
  )
  with_stations(sample_files.flank, () => {
    write_file("results/out.csv", "")
    expect run_command("{arguments(start: 2300)} --trend fit --anomalies {file}") == CommandResult {
      exit_code: 3,
      stderr: "nettleton: the anomalies weren't saved: {file}: {reason}\n",
    }

    expect read_file("plot.svg") is some(picture) and picture.contains("Picked 2400")
  })
}

test "if the plot can't be saved, the anomalies are left alone" with scenarios {
  with_stations(sample_files.hill, () => {
    write_file("out.csv", "the last anomalies")
    expect run_command(
      "{arguments(out: "none/plot.svg", start: 2400, step: 1, count: 1)} --anomalies out.csv"
    )
      == CommandResult {
        exit_code: 3,
        stderr: "nettleton: the plot wasn't saved: none/plot.svg: no such file or folder\n",
      }

    expect read_file("out.csv") == "the last anomalies"
  })
}

test "whatever fails, the plot is the old one or the new one" with scenarios {
  with_stations(sample_files.hill, () => {
    write_file("plot.svg", "the last plot")
    check_all_or_nothing(arguments())
  })
}

test "whatever fails, each file is old or whole, and exit code 0 means both are new"
    with scenarios {
  command = "{arguments(start: 2300)} --trend fit"
  with_stations(sample_files.flank, () => {
    _ = run_command(command)
    whole_plot = read_file("plot.svg") else panic("there's no plot")
    write_file("plot.svg", "the last plot")
    write_file("out.csv", "the last anomalies")

    run = simulate(() => run_command("{command} --anomalies out.csv"))
    scenarios.power_loss()
    has_plot = read_file("plot.svg") == whole_plot
    has_anomalies = read_file("out.csv") == fitted_anomalies
    expect has_plot or read_file("plot.svg") == "the last plot"
    expect has_anomalies or read_file("out.csv") == "the last anomalies"
    expect has_plot or not has_anomalies
    if run.exit_code == 0 or run.stdout != "" { expect has_plot and has_anomalies }
  })
}
