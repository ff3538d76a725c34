// Reads a logger file, a line at a time, into a Logbook. The file is CSV, and its header names the
// columns site, depth, time and temperature, in any order and among any others.
import csv
import time { Date, TimeOfDay }
import unicode
import ./logbook { Logbook, Reading }
import ./units { Celsius, Degrees, Depth, Metres }

pub data Error { line: Int, problem: Problem }

pub type Problem =
  | not_csv(csv.ErrorKind)
  | no_header
  | needs_one_column(name: Text)
  | bad_site
  | bad_depth
  | bad_time
  | bad_temperature

Error is Shown {
  fn text(self) -> Text {
    reason: Text = match @problem {
      :not_csv(kind) => "{kind.message()}"
      :no_header => "there is no header row"
      :needs_one_column(name) => "the header needs exactly one column named {name}"
      :bad_site => "the site is blank"
      :bad_depth => "the depth isn't a number of metres, 0 or more"
      :bad_time => "the time isn't like 2024-02-29 or 2024-02-29 13:30"
      :bad_temperature => "the temperature isn't a number, NA, NaN or blank"
    }

    "line {@line}: {reason}"
  }
}

data Columns { site: Size, depth: Size, time: Size, temperature: Size, count: Size }

// Use a new Reader for each file.
pub unique type Reader { rows: csv.LineReader, columns: Columns? = none }

pub fn Reader.new() -> Reader { Reader { rows: csv.line_reader(',') } }

pub fn Reader.add_line(edit self, line: [u8], edit logbook: Logbook) fails Error {
  match @rows.add_line(line) {
    :need_input => {}
    :invalid(kind) => fail Error { line: @rows.error_line(), problem: :not_csv(kind) }
    :row => @add_row(edit logbook) catch problem { fail Error { line: @rows.line, problem } }
  }
}

// Call this after the last line. It fails if the file was empty or stopped inside quotes.
pub fn Reader.end(edit self) fails Error {
  if @rows.end() is :invalid(kind) {
    fail Error { line: @rows.error_line(), problem: :not_csv(kind) }
  }

  if @columns is none { fail Error { line: 1, problem: :no_header } }
}

fn Reader.add_row(edit self, edit logbook: Logbook) {
  row = @rows.row

  // A spreadsheet writes an empty row as a line of commas.
  if row.all(cell => cell.is_blank()) { return }
  columns = @columns else {
    @columns = find_columns(row)
    return
  }

  if row.size != columns.count { fail Problem.not_csv(:wrong_cell_count) }
  site = unicode.trim(row[columns.site])
  if site.is_empty() { fail Problem.bad_site }
  depth = parse_depth(unicode.trim(row[columns.depth])) else fail Problem.bad_depth
  date = parse_day(unicode.trim(row[columns.time])) else fail Problem.bad_time
  temperature = parse_temperature(unicode.trim(row[columns.temperature]))
  logbook.add(Reading { site, depth, date, temperature })
}

fn find_columns(header: [Text]) -> Columns {
  names = header.map(name => unicode.trim(name).lower_ascii())
  Columns {
    site: find_column(names, "site"),
    depth: find_column(names, "depth"),
    time: find_column(names, "time"),
    temperature: find_column(names, "temperature"),
    count: names.size,
  }
}

fn find_column(names: [Text], name: Str) -> Size {
  if names.count(other => other == name) != 1 { fail Problem.needs_one_column(name) }
  names.find_where(other => other == name) else panic("it was just counted")
}

// Exports often have more places than the three that are kept, so those are rounded.
fn parse_depth(text: Str) -> Depth? {
  Depth.of(Metres.read(text) else try Metres.from_float(try text.to_float(), :half_even))
}

// Returns none for a logger's marks of a missing value, including numbers such as -9999.
fn parse_temperature(text: Str) -> Celsius? {
  if Degrees.read(text) is some(exact) { return Celsius.of(exact) }
  if text.lower_ascii() is "" | "na" | "nan" { return none }
  number = text.to_float() else fail Problem.bad_temperature
  Celsius.of(try Degrees.from_float(number, :half_even))
}

// Returns the day as it's written. Converting to UTC would move Australian mornings to the day
// before.
fn parse_day(text: Str) -> Date? {
  date = try Date.parse(try text.bytes.slice(0, 10))
  rest = text.bytes[10..]
  if rest.is_empty() or (rest[0] is 'T' | ' ' and is_time_of_day(rest[1..])) { date } else { none }
}

const zone_marks = ascii_set("Z+-")

fn is_time_of_day(text: [u8]) -> Bool {
  zone_at = text.find_in(zone_marks) else text.size
  TimeOfDay.parse(text[..zone_at].trim_end()) is not none and is_zone(text[zone_at..])
}

fn is_zone(text: [u8]) -> Bool {
  match text {
    [] | ['Z'] => true
    ['+' | '-', _, _, ':', _, _] => TimeOfDay.parse(text[1..]) is not none
    ['+' | '-', _, _] | ['+' | '-', _, _, _, _] => text[1..].all(byte => byte.is_digit())
    else => false
  }
}
