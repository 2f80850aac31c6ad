// What --trend removes, and how it's reported.
import server/scenarios { CommandResult, run_command }
import ../main { arguments, fitted_report, with_stations }
import ../sample_files

test "a given trend is removed, and six stations on an even slope are then enough" with scenarios {
  expected = """
    density  correlation
       2300       0.9810
       2400       0.1608  <- picked
       2500      -0.9784

    Picked 2400 kg/m³
    Its correlation is 0.1608. The flatness, 20.412 kg/m³, is within the tolerance of 200 kg/m³.
    Trend removed: -0.75 mGal/km, as given.

    """
  with_stations(sample_files.even_slope, () => {
    expect run_command("{arguments(start: 2300, count: 3)} --trend -0.75")
      == CommandResult { stdout: expected }
  })
}

test "a given trend is printed with no trailing zeros, and zero has no sign" with scenarios {
  (typed, printed) = each(
    ("100", "100"),
    ("-100.000", "-100"),
    ("+0.010", "0.01"),
    ("-.001", "-0.001"),
    ("-0.0", "0"),
  )
  with_stations(sample_files.hill, () => {
    expect run_command("{arguments()} --trend {typed}").stdout
      .contains("\nTrend removed: {printed} mGal/km, as given.\n")
  })
}

test "a fitted trend is removed, and is reported at the picked density" with scenarios {
  with_stations(sample_files.flank, () => {
    expect run_command("{arguments(start: 2300)} --trend fit")
      == CommandResult { stdout: fitted_report }
  })
}

test "a fit is declined on an even slope, a nearly even one, or six stations" with scenarios {
  (stations, correlations, headline, reason) = each(
    (
      "{sample_files.even_slope}\n1200,160,45.81",
      [" 0.0000", " 0.0000", " 0.0000"],
      "the ground is an even slope",
      "A fitted trend hides the density. Give the trend as a number.",
    ),
    (
      sample_files.nearly_even_slope,
      ["-0.5628", "-0.5866", "-0.6089"],
      "the minimum is too shallow to trust",
      "The flatness, 2306.033 kg/m³, exceeds the tolerance of 200 kg/m³.",
    ),
    (
      sample_files.short_tilted_hill,
      [" 0.9553", "-0.2972", "-0.9679"],
      "there are too few stations",
      "It takes at least seven to tell how sharp the minimum is.",
    ),
  )
  expected = """
    density  correlation
       2300      {correlations[0]}
       2400      {correlations[1]}
       2500      {correlations[2]}

    No density picked: {headline}
    {reason}
    Trend removed: fitted at each density.

    """
  with_stations(stations, () => {
    expect run_command("{arguments(start: 2300, count: 3)} --trend fit")
      == CommandResult { exit_code: 1, stdout: expected }
  })
}
