import ./units { TemperatureRange }

const header = "site,depth,time,temperature\n"
const leap_day = Date { year: 2024, month: 2, day: 29 }

fn read_file(contents: [u8]) -> Logbook {
  var logbook = Logbook(TemperatureRange { low: 20, high: 33 }), reader = Reader()
  for line in contents.split('\n') { reader.add_line(line, edit logbook) }
  reader.end()
  logbook
}

test "columns are found by name, and quotes, spaces and empty rows are understood" {
  logbook = read_file(
    "Time, Logger, Temperature, Site, Depth\n\n,,,,\n"
      + "2024-02-29 10:00,L1, 28 ,\"Heron, north\",2\n2024-02-29,L2,30,\"Heron, north\",2.0"
  )
  expect logbook.sites["Heron, north"].depths[2].temperature(leap_day.day_number()) == 29
}

test "a reading belongs to the day that is written, whatever its zone" {
  clock =
    each("", " 00:00", "T23:59:59", "T01:00:00.5Z", "T01:00+10:00", " 01:00:00 +0930", "T23:00-03")
  expect parse_day("2024-02-29{clock}") == leap_day
}

test "other times are refused" {
  text = each(
    "",
    "29/02/2024",
    "2023-02-29",
    "2024-02-299",
    "2024-02-29T",
    "2024-02-29 25:00",
    "2024-02-29 10:00+x",
    "2024-02-29 10:00+xx",
    "2024-02-29 10:00+10:xx",
    "2024-02-29110:00",
    "2024-02-2é",
  )
  expect parse_day(text) is none
}

test "extra places are rounded, and marks of a missing value are no temperature" {
  expect parse_temperature("28.1236") == 28.124
  expect parse_temperature("28.100000000000001") == 28.1
  expect parse_depth("2.2999999523") == 2.3
  expect parse_depth("2.3000000477") == 2.3
  expect parse_temperature(each("", "NA", "NaN", "-9999", "9.96921e36")) is none
}

test "a bad row is refused, with its line" {
  (row, problem) = each(
    (" ,2,2024-02-29,28", Problem.bad_site),
    ("a,-2,2024-02-29,28", Problem.bad_depth),
    ("a,,2024-02-29,28", Problem.bad_depth),
    ("a,2,today,28", Problem.bad_time),
    ("a,2,2024-02-29,28C", Problem.bad_temperature),
    ("a,2,2024-02-29,28,5", Problem.not_csv(:wrong_cell_count)),
    ("a,2,2024-02-29", Problem.not_csv(:wrong_cell_count)),
    ("\"a,2,2024-02-29,28", Problem.not_csv(:unclosed_quote)),
  )
  expect read_file("{header}\n{row}") fails Error { line: 3, problem }
}

fn message_for(contents: Str) -> Text {
  _ = read_file(contents) catch e { return "{e}" }
  "no mistake"
}

test "each mistake has its own words" {
  expect message_for("") == "line 1: there is no header row"
  expect message_for("site,depth,time")
    == "line 1: the header needs exactly one column named temperature"
  expect message_for("{header},2,2024-02-29,28") == "line 2: the site is blank"
  expect message_for("{header}a,deep,2024-02-29,28")
    == "line 2: the depth isn't a number of metres, 0 or more"
}

test "a row with no temperature is still counted, and sites differ by case but not by spaces" {
  logbook = read_file("{header}a,2,2024-02-29,\n a ,2,2024-02-29,-9999\nA,2,2024-02-28,28")
  expect logbook.sites.keys() == ["a", "A"]
  expect logbook.sites["a"].depths[2].days[leap_day.day_number()].set_aside == 2
  expect logbook.last_date == leap_day
}

test "a space of any kind around a cell changes nothing" {
  space = each(" ", "\t", "\u{a0}", "\u{202f}", "\u{3000}")
  row = ["Heron", "2", "2024-02-29", "30"].map(cell => "{space}{cell}{space}").join(",")
  expect read_file("{header}Heron,2,2024-02-29,28\nHeron{space},2,2024-02-29,30").sites.keys()
    == ["Heron"]
  logbook = read_file("site{space},depth,time,{space}temperature\n{row}")
  expect logbook.sites["Heron"].depths[2].temperature(leap_day.day_number()) == 30
  expect read_file("{header}{space},2,2024-02-29,28") fails Error { line: 2, problem: :bad_site }
}

test "a file needs a header with each column once" {
  expect read_file("") fails Error { line: 1, problem: :no_header }
  expect read_file(each("site,time,temperature", "site,depth,Depth,time,temperature")) fails Error {
    line: 1,
    problem: :needs_one_column("depth"),
  }
}

test "a damaged file is read or refused, and never panics" (position: u16, new_byte: u8?) {
  var file = copy "{header}\"a\",2.5,2024-02-29T10:00:00+10:00,28.1234\n".bytes
  at = Int(position) % file.size
  if new_byte is some(byte) { file[at] = byte } else { file.truncate(at) }
  _ = read_file(file) catch e {
    expect 1 <= e.line <= 3
    return
  }
}
