// Reads the list of stakes that are already in the ground, from CSV.
import csv
import json
import ./geometry { Coordinate, Point }
import ./layout { Number, Station }
import ./plan_file { Position }

pub data Invalid { message: Text }

// Where the three columns are, and how many the header has in all.
data Header { id: Size, easting: Size, northing: Size, size: Size }

// Returns where each staked station's stake is.
pub fn read(contents: [u8], stations: [Station]) -> Map<Number, Point> {
  // A spreadsheet may save the other columns in an older encoding.
  text = contents.utf8_lossy()
  var reader = csv.reader(text, ',')
  names: [Text] = if next_row(edit reader) { reader.row } else { [] }
  header = Header {
    id: find_column(names, "id"),
    easting: find_column(names, "easting"),
    northing: find_column(names, "northing"),
    size: names.size,
  }

  numbers = Map.of(stations, station => (station.number.text(), station.number))
  var listed = Set<Number>(), stakes = Map<Number, Point>()
  while next_row(edit reader) {
    row = reader.row
    id = cell(row, header.id)
    (easting, northing) = (cell(row, header.easting), cell(row, header.northing))
    is_blank = easting.is_empty() and northing.is_empty()
    if id.is_empty() and is_blank { continue }
    if id.is_empty() { fail Invalid { message: "line {reader.line} has no id" } }

    number = numbers.get(id) else fail Invalid { message: "the plan has no station \"{id}\"" }
    if listed.has(number) { fail Invalid { message: "{id} is listed more than once" } }
    listed.add(number)

    // Otherwise an easting with a decimal comma would be read as both coordinates.
    if row.find_last_where(each_cell => not each_cell.is_blank()) is some(last)
        and last >= header.size {
      fail Invalid { message: "{id} has more cells than the header" }
    }

    if is_blank { continue }
    stakes[number] = Point {
      x: coordinate(easting, id, "easting"),
      y: coordinate(northing, id, "northing"),
    }
  }

  stakes
}

// Moves to the next row that isn't empty, and returns false if there's none.
fn next_row(edit reader: csv.Reader) -> Bool {
  loop {
    is_read = reader.next() catch e { fail Invalid { message: "{e}" } }
    if not is_read or reader.row.any(each_cell => not each_cell.is_blank()) { return is_read }
  }
}

fn find_column(names: [Text], wanted: Str) -> Size {
  column = names.find_where(name => name.trim() == wanted)
    else fail Invalid { message: "the column \"{wanted}\" is missing" }
  if names.count(name => name.trim() == wanted) > 1 {
    fail Invalid { message: "the column \"{wanted}\" is repeated" }
  }

  column
}

// The cells that a short row lacks are blank.
fn cell(row: [Text], column: Size) -> Str {
  if column < row.size { row[column].trim() } else { "" }
}

// It's read as JSON, so that the list and the plan take just the same numbers.
fn coordinate(text: Str, id: Str, column: Str) -> Coordinate {
  if text.is_empty() {
    fail Invalid { message: "{id} has one coordinate, but no {column}" }
  }

  position = json.decode_strict<Position>(text) catch _ {
    fail Invalid {
      message: "{id}'s {column} must be -10000000 to 10000000, with up to two decimals, and not \"{text}\"",
    }
  }

  position.units
}
