// Files and options that get a run rejected.
import server/scenarios { CommandResult, read_file, run_command, write_file }
import ../main { arguments, rejected, with_stations }
import ../sample_files

test "a bad file is rejected with the reason" with scenarios {
  (contents, reason) = each(
    ("{sample_files.hill}\n200,1,1", "two stations are at distance 200 m"),
    ("{sample_files.hill}\n600,1,x", "line 8: the gravity isn't a number"),
    ("{sample_files.hill}\n5e9,1,1", "line 8: the distance is beyond ±10,000,000"),
    (
      "{sample_files.hill}\n600,1",
      "a row has a different number of cells than the header, on line 8",
    ),
    ("0,1,2\n3,4,5", "the first line must name a column \"distance\""),
    ("gravity,{sample_files.hill}", "two columns are named \"gravity\""),
    ("", "there are no stations"),
  )
  with_stations(contents, () => {
    write_file("plot.svg", "the last plot")
    expect run_command(arguments()) == rejected("line.csv: {reason}")
    expect run_command(arguments(stations: "none.csv"))
      == rejected("none.csv: no such file or folder")
    expect read_file("plot.svg") == "the last plot"
  })
}

test "a distance that's repeated in another spelling gets the file rejected" with scenarios {
  with_stations("{sample_files.named_stations}S9,2e2,136,51.7\n", () => {
    expect run_command(arguments(start: 2300, count: 3))
      == rejected("line.csv: two stations are at distance 200 m")
    expect read_file("plot.svg") is none
  })
}

test "ditto marks get the file rejected, at the first of them" with scenarios {
  notes = """
    distance,elevation,gravity,note
    0,100,50.01,granite
    100,112,47.48,"
    200,135,42.74,"
    300,150,39.59,"
    400,128,44.20,"
    500,106,48.74,"
    600,101,49.80,"

    """
  with_stations(notes, () => {
    expect run_command(arguments(count: 5)) == rejected("line.csv: a quote isn't closed, on line 3")
  })
}

test "a row that's commented out gets the file rejected" with scenarios {
  with_stations(sample_files.hill, () => {
    write_file(
      "line.csv",
      sample_files.named_stations.replace("S3,200,135,51.94", "#S3,200,135,52.24"),
    )
    expect run_command(arguments(start: 2300, count: 3)) == rejected(
      "line.csv: line 4: it begins with #, so delete the row, or quote the name if it's a station's"
    )
    expect read_file("plot.svg") is none
  })
}

test "a # in the headings, or in a quoted name, is only text" with scenarios {
  expected = """
    density  correlation
       2300       0.9901
       2400       0.1095  <- picked
       2500      -0.9895

    Picked 2400 kg/m³
    Its correlation is 0.1095. The flatness, 14.397 kg/m³, is within the tolerance of 200 kg/m³.

    """
  with_stations("#" + sample_files.named_stations.replace("S3", `"#3"`), () => {
    expect run_command(arguments(start: 2300, count: 3)) == CommandResult { stdout: expected }
  })
}

test "a bad range is rejected with the reason" with scenarios {
  (options, reason) = each(
    ("--start -1 --step 100 --count 3", "--start"),
    ("--start 2000.0001 --step 100 --count 3", "--start"),
    ("--start 2000 --step 0 --count 3", "--step"),
    ("--start 2000 --step -100 --count 3", "--step"),
    ("--start 2000 --step 100 --count 0", "--count"),
    ("--start 2000 --step 100", "--count"),
    ("--start 2000 --step 100 --count 3 --tolerance -1", "--tolerance"),
    ("--start 2000 --step 1000 --count 10000", "the last trial density is above"),
  )
  with_stations(sample_files.hill, () => {
    run = run_command("line.csv -o plot.svg {options}")
    expect run.exit_code == 2 and run.stdout == ""
    expect run.stderr.lines()[0].contains(reason)
    expect read_file("plot.svg") is none
  })
}

test "a count above 10000 is rejected with the limit" with scenarios {
  count = each("10001", "9223372036854775807", "99999999999999999999")
  with_stations(sample_files.hill, () => {
    expect run_command("line.csv -o plot.svg --start 2000 --step 0.1 --count {count}")
      == rejected("--count must be 1 to 10000 (see --help)")
  })
}

test "a trend that's neither fit nor a valid gradient is rejected" with scenarios {
  trend = each("linear", "Fit", "fitted", "100.001", "-100.001", "0.0005", "1e30", "nan", "0,8", "")
  with_stations(sample_files.hill, () => {
    expect run_command("{arguments()} --trend={trend}") == rejected(
      "--trend has to be \"fit\", or a number from -100 to 100 with at most 3 decimal places (see --help)"
    )
    expect read_file("plot.svg") is none
  })
}
