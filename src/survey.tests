const header = "distance,elevation,gravity\n"

test "stations are put in order of distance" {
  expect parse("{header}50,12,3.5\n-25,10,4\n0,11,3.75\n").stations == [
    Station { distance: -25, elevation: 10, gravity: 4 },
    Station { distance: 0, elevation: 11, gravity: 3.75 },
    Station { distance: 50, elevation: 12, gravity: 3.5 },
  ]
}

test "a spreadsheet's export is read by its column names" {
  text = "\u{feff}Name, Gravity ,ELEVATION,Distance\r\n\"Hill, top\", 979812.345 ,1.2e2,7\r\n\r\n"
  expect parse(text).stations == [Station { distance: 7, elevation: 120, gravity: 979812.345 }]
}

test "digits beyond the sixth place are rounded" {
  expect parse("{header}0.30000000000000004,1.2345678,-1e-30").stations
    == [Station { distance: 0.3, elevation: 1.234568, gravity: 0 }]
}

test "the same distance is rejected, however it's written and wherever it is" {
  (first, second) = each(("100", "1e2"), ("100.0", "100.0000001"))
  expect parse("{header}{first},1,1\n5,2,2\n{second},3,3") fails Problem.same_distance(100)
  expect parse("{header}0,1,1\n-0,1,1") fails Problem.same_distance(0)
}

test "a bad cell is named" {
  expect parse("{header}0,1,1\n1,{each("", "high", "NaN", "inf")},1") fails Problem.not_a_number(
    3,
    :elevation,
  )
  expect parse("{header}0,1,{each("10000000.000001", "-1e300")}") fails Problem.out_of_range(
    2,
    :gravity,
  )
}

test "no row is dropped, whatever its values and whatever is around it" {
  text = "note,{header}\n\"#\",0,0,0\n\n\"a, b\",1,0,0\n,2,0,0\r\nlast,-1,0,0"
  expect parse(text).stations.map(station => station.distance) == [-1, 0, 1, 2]
}

test "a line below the headings can't begin with #, whatever follows it" {
  line = each("", " ", "\t \t") + each("#", "#a,1,1,1", "#,,,", "# by the 6\" pipe")
  expect parse("\nname,{header}a,0,0,0\n\n{line}\nb,2,0,0") fails Problem.commented_out(5)
  expect parse("{header}{line}") fails Problem.commented_out(2)
}

test "a # is only text in the headings, in quotes or later in a line" {
  text = " \n#name,note,{header}\"#3\",#,0,0,0\na#,# b,1,0,0\n,#,2,0,0"
  expect parse(text).stations.map(station => station.distance) == [0, 1, 2]
}

test "a note of two lines is rejected, in the headings too" {
  (text, line) =
    each(("note,{header}\n\"two\nlines\",1,0,0", 3), ("\"a\r\nnote\",{header}a,1,0,0", 1))
  expect parse(text) fails csv.ParseError { line, kind: :unclosed_quote }
}

test "a byte-order mark is only dropped from the start of the file" {
  expect parse("{header}\u{feff}0,1,2") fails Problem.not_a_number(2, :distance)
}

test "a line that has only spaces is skipped" {
  text = each("{header}0,1,2\n \n", "{header}\t\r\n0,1,2", "  \n{header}0,1,2", "{header}0,1,2\n ")
  expect parse(text).stations == [Station { distance: 0, elevation: 1, gravity: 2 }]
}

test "a row of empty cells is skipped, however many it has" {
  row = each(`""`, " ,", ",,", " ,\t, ", ",,,,,", `""," ",`)
  expect parse("{row}\n{header}{row}\n0,1,2\n{row}").stations
    == [Station { distance: 0, elevation: 1, gravity: 2 }]
  expect parse("{header}{row}") fails Problem.no_stations
}

test "a line with anything in a cell isn't skipped, and blank lines count toward its number" {
  expect parse("{header} \n,,\n{each("5", " ,5", ",,,x")}\n0,1,2") fails csv.ParseError {
    line: 4,
    kind: :wrong_cell_count,
  }

  cell = each("0", "x", `""""`, `","`, "\u{a0}", "\u{c}")
  expect parse("{header} \n\n , ,{cell}\n0,1,2") fails Problem.not_a_number(4, :distance)
}

test "a row that's repeated, or has only a note, is rejected and not skipped" {
  expect parse("{header}0,1,1\n0,1,1\n5,2,2") fails Problem.same_distance(0)
  expect parse("note,{header},0,1,1\nlunch,,,\n,5,2,2") fails Problem.not_a_number(3, :distance)
}

test "other columns are ignored, even if they share a name or have none" {
  text = each(
    "distance,elevation,error,gravity,error\n0,1,0.05,2,0.01",
    "distance, elevation, gravity, , \n0, 1, 2, , ",
  )
  expect parse(text).stations == [Station { distance: 0, elevation: 1, gravity: 2 }]
}

test "a column that's used can't be named twice" {
  column = each(Column.all)
  heading = each("{column.name}", " {column.name.upper_ascii()}")
  text = "note,distance,elevation,gravity,{heading}\na,0,1,2,3"
  expect parse(text) fails Problem.repeated_column(column)
}

expect parse(header) fails Problem.no_stations
expect parse("distance,height,gravity\n1,2,3") fails Problem.missing_column(:elevation)

expect parse("{header}{each("1,2", "1,2,3,4")}") fails csv.ParseError {
  line: 2,
  kind: :wrong_cell_count,
}

test "any stations read back as they were written" (stations: List<Station>) {
  text = header + stations.map(s => "{s.distance},{s.elevation},{s.gravity}\n").join("")
  if stations.is_empty() {
    expect parse(text) fails Problem.no_stations
  } else if Set.of(stations.map(station => station.distance)).size < stations.size {
    expect parse(text) fails Problem.same_distance(_)
  } else {
    expect parse(text).stations == stations.sorted_by(station => station.distance)
  }
}

table Padding | spaces: Str {
  bare        | ""
  spaced      | " "
  tabbed      | " \t"
}

// What's in a column that isn't used, either as its heading or below it.
table Filler | cell: Str {
  empty      | ""
  space      | " "
  word       | "error"
  capitals   | "ERROR"
  near_miss  | "gravity error"
  number     | "7"
  quoted     | "\"a, \"\"b\"\" c\""
}

data OtherColumn { position: u8, heading: Filler, below: Filler }

// With more than one cell, it's a spreadsheet's empty row.
data BlankLine { position: u8, cells: List<Padding> }

// All that may differ between two files of the same stations.
data Style {
  order: (u8, u8, u8),
  others: List<OtherColumn>,
  blank_lines: List<BlankLine>,
  padding: Padding,
  has_capitals: Bool,
  has_crlf: Bool,
  has_bom: Bool,
}

// Returns a line of the file, given its distance, elevation and gravity cells.
fn Style.line(self, cells: [Text], other_cell: fn(OtherColumn) -> Filler) -> Text {
  spaces = @padding.spaces
  var placed = @others.map(other => (other.position, "{other_cell(other).cell}"))
  for at, position in [@order.0, @order.1, @order.2] {
    placed.push((position, "{spaces}{cells[at]}{spaces}"))
  }

  placed.sorted_by(cell => cell.0).map(cell => cell.1).join(",")
}

fn Style.write(self, stations: [Station]) -> Text {
  names = Column.all.map(column => if @has_capitals {
    column.name.upper_ascii()
  } else {
    "{column.name}"
  })

  var lines: List<Text> = [@line(names, other => other.heading)]
  for Station { distance, elevation, gravity } in stations {
    lines.push(@line(["{distance}", "{elevation}", "{gravity}"], other => other.below))
  }

  for blank in @blank_lines {
    line = blank.cells.map(padding => padding.spaces).join(",")
    lines.insert(Int(blank.position) % (lines.size + 1), line)
  }

  bom = if @has_bom { "\u{feff}" } else { "" }
  bom + lines.join(if @has_crlf { "\r\n" } else { "\n" })
}

test "stations read back the same, however the file is laid out" (
  stations: List<Station>,
  style: Style,
) {
  expected = Survey.new(stations) catch _ { return }
  expect parse(style.write(stations)).stations == expected.stations
}

// What might be typed in a column of notes, and what's wrong with it.
table Note     | cell: Str | fault: csv.ErrorKind? {
  nothing      | ""        | none
  plain        | "granite" | none
  with_comma   | `"a, b"`  | none
  quoted_ditto | `""""`    | none
  ditto        | `"`       | :unclosed_quote
  opened       | `"a, b`   | :unclosed_quote
  ends_escaped | `"6""`    | :unclosed_quote
  closed_only  | `b"`      | :bare_quote
  closed_early | `"a"b`    | :text_after_quote
}

data NotedLine { note: Note, is_after_blank: Bool }

test "whatever the notes, each line is a station, or the first bad one is named" (
  first: NotedLine,
  rest: List<NotedLine>,
  are_notes_last: Bool,
  has_crlf: Bool,
  has_last_ending: Bool,
) {
  var lines = List<Text>(), faults = List<csv.ParseError>()
  for at, NotedLine { note, is_after_blank } in [first] + rest {
    if is_after_blank { lines.push("") }
    cells = if at == 0 { "distance,elevation,gravity" } else { "{at},1,2" }
    lines.push(if are_notes_last { "{cells},{note.cell}" } else { "{note.cell},{cells}" })
    if note.fault is some(kind) { faults.push(csv.ParseError { line: lines.size, kind }) }
  }

  if has_last_ending { lines.push("") }
  text = lines.join(if has_crlf { "\r\n" } else { "\n" })
  if faults.first() is some(fault) {
    expect read_stations(text) fails csv.ParseError { line: fault.line, kind: fault.kind }
  } else {
    expect read_stations(text).map(station => station.distance.units / 1_000_000)
      == List.filled_by(rest.size, at => at + 1)
  }
}

test "a damaged file is read or rejected, and never panics" (position: u16, new_byte: u8?) {
  var input = copy "name,{header}\"a\",0,1.5,-2e1\r\nb,10,2,3\n".bytes
  index = Int(position) % input.size
  if new_byte is some(byte) { input[index] = byte } else { input.truncate(index) }
  survey = parse(input.utf8_lossy()) catch _ { return }
  expect 1 <= survey.stations.size <= 2
}
