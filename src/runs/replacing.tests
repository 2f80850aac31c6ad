// Which of the files that are already there a run may replace.
import file_details
import server/scenarios { read_file, run_command, write_file }
import ../main { arguments, rejected, with_stations }
import ../sample_files

test "anomalies that are already there are replaced" with scenarios {
  with_stations(sample_files.flank, () => {
    write_file("results/out.csv", "distance,elevation,anomaly\n0,100,0\n")
    expect run_command("{arguments(start: 2300)} --anomalies results/out.csv")
      == run_command(arguments(start: 2300))
    expect read_file("results/out.csv") == """
      distance,elevation,anomaly
      0,100,0
      200,102,0.119164
      400,108,0.266656
      600,121,0.301222
      800,143,0.262026
      1000,168,0.241576
      1200,180,0.26656
      1400,171,0.530322

      """
  })
}

test "a rejected run leaves the last anomalies alone" with scenarios {
  command = each(
    arguments(stations: "none.csv"),
    arguments(out: "line.csv", start: 2400, step: 1, count: 1),
  )
  with_stations(sample_files.hill, () => {
    write_file("out.csv", "the last anomalies")
    expect run_command("{command} --anomalies out.csv").exit_code == 2
    expect read_file("out.csv") == "the last anomalies"
  })
}

test "the plot never replaces the stations" with scenarios {
  with_stations(sample_files.hill, () => {
    expect run_command(arguments(out: "./line.csv"))
      == rejected("./line.csv holds stations, so --out can't replace it")
    expect read_file("line.csv") == sample_files.hill
  })
}

test "the anomalies never replace the stations or the plot, with a pick or without" with scenarios {
  (file, reason) = each(
    ("line.csv", "line.csv holds stations, so --anomalies can't replace it"),
    ("./line.csv", "./line.csv holds stations, so --anomalies can't replace it"),
    ("plot.svg", "--anomalies is the same file as --out"),
    ("./plot.svg", "--anomalies is the same file as --out"),
  )
  tolerance = each(200, 20)
  last_plot: Text? = each(none, "the last plot")
  with_stations(sample_files.hill, () => {
    if last_plot is some(picture) { write_file("plot.svg", picture) }
    expect run_command("{arguments()} --tolerance {tolerance} --anomalies {file}")
      == rejected(reason)
    expect read_file("line.csv") == sample_files.hill and read_file("plot.svg") == last_plot
  })
}

test "the anomalies can't be the plot, even one that can't be read" with scenarios {
  with_stations(sample_files.hill, () => {
    write_file("plot.svg", "the last plot")
    scenarios.main_host().edit_disk(disk => {
      with Fs, Disk, FileInfo, FileControl = edit disk {
        file_details.chmod("plot.svg", 0o200) catch _ { panic("the plot is there") }
      }
    })

    expect run_command(arguments()).stderr.ends_with("plot.svg: access is denied\n")
    expect run_command("{arguments()} --anomalies plot.svg")
      == rejected("--anomalies is the same file as --out")
  })
}

test "another line's stations aren't replaced, by the plot or the anomalies" with scenarios {
  (files, option) = each(
    ("-o line1.csv line2.csv", "--out"),
    ("line2.csv -o plot.svg --anomalies line1.csv", "--anomalies"),
  )
  with_stations(sample_files.hill, () => {
    write_file("line1.csv", sample_files.flank)
    write_file("line2.csv", sample_files.named_stations)
    run = run_command("{files} --start 2300 --step 100 --count 3")
    expect read_file("line1.csv") == sample_files.flank and read_file("plot.svg") is none
    expect run == rejected("line1.csv holds stations, so {option} can't replace it")
  })
}

test "stations are kept even if their headings would be rejected" with scenarios {
  contents = each(
    concat(["gravity,dip ", [0xb0], "\n1,2\n"]),
    concat(["gravity,by the 6\" pipe\n1,2\n"]),
    concat(["distance,elevation,gravity,by the 6\" pipe\n0,100,59.21,yes\n"]),
    concat(["distance, \"gravity\"\n1,2\n"]),
    concat(["gravity,\"a note\nof two lines\"\n1,2\n"]),
    concat(["distance,gravity\r1,2\r"]),
  )
  with_stations(sample_files.hill, () => {
    write_file("plot.svg", contents)
    expect run_command(arguments())
      == rejected("plot.svg holds stations, so --out can't replace it")
    expect scenarios.read_file_bytes("plot.svg") == contents
  })
}

test "a file that only mentions gravity is replaced" with scenarios {
  contents = each("", "\n,,\n", "notes\ngravity\n", "#gravity,a\n", "<svg id=\"gravity\"/>\n")
  with_stations(sample_files.hill, () => {
    write_file("plot.svg", contents)
    expect run_command(arguments()).exit_code == 0
    expect read_file("plot.svg") is some(picture) and picture.contains("Picked 2400")
  })
}

test "stations with a title, with semicolons or in UTF-16 aren't recognized" with scenarios {
  contents = each(
    concat(["Line 2\n", sample_files.hill]),
    concat([sample_files.hill.replace(",", ";")]),
    concat([[0xff, 0xfe], sample_files.hill.bytes.flat_map(byte => [byte, 0])]),
  )
  with_stations(sample_files.hill, () => {
    write_file("plot.svg", contents)
    expect run_command(arguments()).exit_code == 0
    expect read_file("plot.svg") is some(picture) and picture.contains("Picked 2400")
  })
}

test "a file that can't be read might hold stations, so it isn't replaced" with scenarios {
  (file, output) = each(("plot.svg", "plot wasn't"), ("out.csv", "anomalies weren't"))
  with_stations(sample_files.hill, () => {
    write_file(file, sample_files.named_stations)
    scenarios.main_host().edit_disk(disk => disk.denied = [file])
    run = run_command("{arguments()} --anomalies out.csv")
    scenarios.main_host().edit_disk(disk => disk.denied = [])
    expect run.exit_code == 3 and run.stderr.contains("the {output} saved: {file}: ")
    expect read_file(file) == sample_files.named_stations
  })
}

test "whatever fails, another line's stations are kept" with scenarios {
  file = each("plot.svg", "out.csv")
  with_stations(sample_files.hill, () => {
    write_file(file, sample_files.named_stations)
    run = simulate(() => run_command("{arguments()} --anomalies out.csv"))
    expect run.exit_code != 0 and read_file(file) == sample_files.named_stations
  })
}

table Heading | cell: Str       | is_gravity: Bool {
  distance    | "distance"      | false
  elevation   | "elevation"     | false
  empty       | ""              | false
  near_miss   | "gravity error" | false
  in_a_note   | `"a,gravity,b"` | false
  gravity     | "gravity"       | true
  capitals    | " GRAVITY\t"    | true
  quoted      | `"Gravity"`     | true
}

table EmptyLine | text: Str {
  blank         | ""
  spaces        | " \t"
  cells         | `"", ,`
}

// A file that's already where an output is to go. Its rows are any bytes at all.
data OldFile {
  has_bom: Bool,
  has_crlf: Bool,
  above: List<EmptyLine>,
  headings: List<Heading>,
  rows: List<u8>?,
}

// The last heading keeps the line from being empty.
fn OldFile.contents(self) -> List<u8> {
  ending = if @has_crlf { "\r\n" } else { "\n" }
  bom = if @has_bom { "\u{feff}" } else { "" }
  above = @above.map(line => "{line.text}{ending}").join("")
  headings = (@headings.map(heading => heading.cell) + ["note"]).join(",")
  rows = @rows else return concat([bom, above, headings])
  concat([bom, above, headings, ending, rows])
}

test "an old file is kept exactly when it has a gravity column, with a pick or without" (
  old_file: OldFile,
  is_for_plot: Bool,
  is_picked: Bool,
) with scenarios {
  (target, other) = if is_for_plot { ("plot.svg", "out.csv") } else { ("out.csv", "plot.svg") }
  tolerance = if is_picked { 200 } else { 20 }
  with_stations(sample_files.hill, () => {
    write_file(target, old_file.contents())
    run = run_command("{arguments()} --tolerance {tolerance} --anomalies out.csv")
    is_kept = scenarios.read_file_bytes(target) == old_file.contents()
    if old_file.headings.any(heading => heading.is_gravity) {
      expect is_kept and read_file(other) is none
      expect run.exit_code == 2 and run.stderr.contains("{target} holds stations")
    } else {
      expect is_kept == not (is_for_plot or is_picked)
      expect run.exit_code == if is_picked { 0 } else { 1 }
    }
  })
}
