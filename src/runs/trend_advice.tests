// The advice about a trend, which ends a report.
import server/scenarios { CommandResult, run_command, write_file }
import ../main { arguments, unchecked, with_stations }
import ../sample_files

const fit_disagrees = "Warning: with --trend fit, the correlation is least at 2391.864 kg/m³."

test "a forgotten trend gets the report's last warning, but --trend 0 doesn't" with scenarios {
  answer = """
    density  correlation
       2300       0.9752
       2400       0.9549
       2500       0.8966
       2600       0.6404  <- picked

    Picked 2600 kg/m³
    Its correlation is 0.6404. The flatness, 83.951 kg/m³, is within the tolerance of 200 kg/m³.
    """
  outside = "Warning: the correlation is least at 2669.999 kg/m³, which is outside the trials."
  with_stations(sample_files.flank, () => {
    expect run_command(arguments(start: 2300))
      == CommandResult { stdout: "{answer}\n{outside}\n{fit_disagrees}\n" }
    expect run_command("{arguments(start: 2300)} --trend 0")
      == CommandResult { stdout: "{answer}\nTrend removed: 0 mGal/km, as given.\n{outside}\n" }
  })
}

test "a trend with the wrong sign gets the report's last warning" with scenarios {
  expected = """
    density  correlation
       2500       0.9367
       2600       0.9002
       2700       0.8250
       2800       0.6485  <- picked

    Picked 2800 kg/m³
    Its correlation is 0.6485. The flatness, 164.497 kg/m³, is within the tolerance of 200 kg/m³.
    Trend removed: -0.8 mGal/km, as given.
    Warning: the correlation is least at 2940.121 kg/m³, which is outside the trials.
    {fit_disagrees}

    """
  with_stations(sample_files.flank, () => {
    expect run_command("{arguments(start: 2500)} --trend -0.8")
      == CommandResult { stdout: expected }
  })
}

test "if a trend has moved the minimum away from the trials, the report says so" with scenarios {
  command = arguments(step: 50, count: 6)
  answer = """
    density  correlation
       2200       0.9844
       2250       0.9806
       2300       0.9752
       2350       0.9673
       2400       0.9549
       2450       0.9343

    No density picked: no trial is near the minimum
    The correlation is least at 2669.999 kg/m³, and no trial is within the tolerance of 200 kg/m³.
    """
  with_stations(sample_files.flank, () => {
    expect run_command(command)
      == CommandResult { exit_code: 1, stdout: "{answer}\n{fit_disagrees}\n" }
    expect run_command("{command} --trend 0")
      == CommandResult { exit_code: 1, stdout: "{answer}\nTrend removed: 0 mGal/km, as given.\n" }

    run = run_command("{command} --trend -0.8")
    expect run.exit_code == 1 and run.stdout.ends_with("-0.8 mGal/km, as given.\n{fit_disagrees}\n")
  })
}

test "a shallow minimum gets the advice to fit, if a fit's would be sharp enough" with scenarios {
  answer = """
    density  correlation
       2300       0.0840
       2400      -0.0299
       2500      -0.1427

    No density picked: the minimum is too shallow to trust
    The flatness, 875.254 kg/m³, exceeds the tolerance of 200 kg/m³.

    """
  with_stations(sample_files.tilted_hill, () => {
    expect run_command(arguments(start: 2300, count: 3))
      == CommandResult { exit_code: 1, stdout: "{answer}Try --trend fit.\n" }
    expect run_command("{arguments(start: 2300, count: 3)} --trend 0")
      == CommandResult { exit_code: 1, stdout: "{answer}Trend removed: 0 mGal/km, as given.\n" }
    expect run_command("{arguments(start: 2300, count: 3)} --tolerance 1").stdout
      .ends_with("of 1 kg/m³.\n")

    write_file("line.csv", sample_files.short_tilted_hill)
    expect run_command(arguments(start: 2300, count: 3)).stdout
      .ends_with("exceeds the tolerance of 200 kg/m³.\n")
  })
}

test "a given trend that leaves the minimum shallow gets the advice to fit" with scenarios {
  with_stations(sample_files.flank, () => {
    run = run_command("{arguments(start: 2300)} --trend -2")
    expect run.exit_code == 1 and run.stdout.contains("too shallow to trust")
    expect run.stdout.ends_with("Trend removed: -2 mGal/km, as given.\nTry --trend fit.\n")
  })
}

test "a report of a shallow minimum gives the trend, and then the advice" with scenarios {
  expected = """
    density  correlation
       2300       0.9646
       2400       0.9572
       2500       0.9474

    No density picked: the minimum is too shallow to trust
    The flatness, 285.668 kg/m³, exceeds the tolerance of 200 kg/m³.
    Trend removed: -2 mGal/km, as given.
    Try --trend fit.

    """
  with_stations(sample_files.flank, () => {
    expect run_command("{arguments(start: 2300, count: 3)} --trend -2")
      == CommandResult { exit_code: 1, stdout: expected }
  })
}

test "a pick that a fit can't check gets a warning, but not with any --trend" with scenarios {
  command = arguments(start: 2700)
  answer = """
    density  correlation
       2700       0.9983
       2800       0.9909
       2900      -0.9169  <- picked
       3000      -0.9965

    Picked 2900 kg/m³
    Its correlation is -0.9169. The flatness, 10.353 kg/m³, is within the tolerance of 200 kg/m³.
    """
  with_stations(sample_files.tilted_even_slope, () => {
    expect run_command(command) == CommandResult { stdout: "{answer}\n{unchecked}\n" }
    expect run_command("{command} --trend 0")
      == CommandResult { stdout: "{answer}\nTrend removed: 0 mGal/km, as given.\n" }

    run = run_command("{command} --trend 0.1")
    expect run.exit_code == 0 and run.stdout.ends_with("Trend removed: 0.1 mGal/km, as given.\n")
  })
}
